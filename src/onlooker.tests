// A slow account of a day, written from the rules' words, to compare with the game's own story. It
// only looks at the herd from one tick to the next, and never at the entries that a step returns.
import ./animal { Animal }
import ./land { Tile }
import ./world { World }

// `member` is the animal as it stood on the bank. `seen` and `tipper` are positions in the list of
// dives, and `seen` is in the order that they went in.
pub data Dive {
  id: Size,
  tick: Size,
  member: Animal,
  current: Int,
  needed: Int,
  seen: List<Size>,
  tipper: Size?,
}

// `film` has the world at each tick.
pub data Account { film: List<World>, dives: List<Dive> }

// Watches from dawn to this tick, or to the end of the day if that comes first.
pub fn Account.new(take dawn: World, until: Size) -> Account {
  var world = dawn, account = Account { film: [], dives: [] }, in_water = List<Size>()
  account.film.push(world)
  while world.tick < until and not world.is_over() {
    before = copy world
    _ = world.step()
    first_new = account.dives.size
    for id, member in before.herd {
      if member.activity is :swimming(_) or world.herd[id].activity is not :swimming(_) { continue }
      seen = in_water.filter(dive => {
        before.site.land.can_see(member.tile(), before.herd[account.dives[dive].id].tile())
      })

      (current, needed) = (current_at(before, member), needed_by(before, member))
      tipper: Size? = if needed == 0 { none } else { seen[needed - 1] }
      account.dives.push(Dive { id, tick: before.tick, member, current, needed, seen, tipper })
    }

    in_water.retain(dive => world.herd[account.dives[dive].id].activity is :swimming(_))
    for dive in first_new..account.dives.size { in_water.push(dive) }
    account.film.push(world)
  }

  account
}

fn current_at(world: World, member: Animal) -> Int {
  world.site.land.flow(member.tile().column) + world.tick / 100
}

pub fn needed_by(world: World, member: Animal) -> Int {
  max(0, member.threshold + current_at(world, member) - member.hunger)
}

pub fn seen_by(world: World, member: Animal) -> Int {
  world.herd.count(
    other => other.activity is :swimming(_) and world.site.land.can_see(member.tile(), other.tile())
  )
}

pub fn Account.positions(self) -> List<Size> { List.filled_by(@dives.size, dive => dive) }

// The dives that this one tipped.
pub fn Account.followers(self, dive: Size) -> List<Size> {
  @positions().filter(other => @dives[other].tipper == dive)
}

// How many different animals made these dives.
pub fn Account.animals(self, dives: [Size]) -> Int { dives.group_by(dive => @dives[dive].id).size }

// How many other animals followed from this dive, directly or not.
pub fn Account.reach(self, dive: Size) -> Int {
  @animals(@behind(dive).filter(other => @dives[other].id != @dives[dive].id))
}

fn Account.behind(self, dive: Size) -> List<Size> {
  @followers(dive).flat_map(follower => [follower] + @behind(follower))
}

// True if the swim that began with this dive ended on the far side.
pub fn Account.got_across(self, dive: Dive) -> Bool {
  ashore =
    @film[dive.tick + 1..].first_where(world => world.herd[dive.id].activity is not :swimming(_))
  ashore is some(world) and world.herd[dive.id].activity is :across
}

// For each of these dives that ended by being swept out of a jam, the tick and the tile of the
// animal's last moment there.
pub fn Account.sweeps(self, dives: [Size]) -> List<(Size, Tile)> {
  dives.filter_map(position => {
    Dive { id, tick, .. } = @dives[position]
    out = try @film[tick + 1..].first_where(world => world.herd[id].activity is not :swimming(_))
    last = @film[out.tick - 1]
    tile = last.herd[id].tile()
    crowd = last.herd.count(other => other.activity is :swimming(_) and other.tile() == tile)
    if out.herd[id].activity is :swept(_) and crowd >= 15 { (last.tick, tile) } else { none }
  })
}

pub fn Account.is_past_crush_limit(self) -> Bool {
  20 * @sweeps(@positions()).size > @film[0].herd.size
}

// Each crossing's dives, in the order that they happened.
pub fn Account.crossings(self) -> List<List<Size>> {
  var crossings = List<List<Size>>()
  for dive in @positions() {
    joined = crossings.filter(members => members.any(earlier => @is_joined(earlier, dive)))
    crossings.retain(members => not joined.has(members))
    crossings.push((joined.flat_map(members => members) + [dive]).sorted())
  }

  crossings.sorted()
}

fn Account.is_joined(self, earlier: Size, later: Size) -> Bool {
  (here, there) = (@dives[earlier].member.tile(), @dives[later].member.tile())
  is_near = (here.column - there.column).pow(2) + (here.row - there.row).pow(2) <= 81
  @dives[later].seen.has(earlier) or (@dives[earlier].tick == @dives[later].tick and is_near)
}
