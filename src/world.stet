// Everything at one tick, and the step to the next. A world always has the same future, unless the
// land is changed, and the replay depends on that.
import random
import ./animal { Animal, Mood }
import ./entry { AnimalId, Entry, Sightings }
import ./land { Land, Tile, Tool }
import ./river { River }
import ./site { Site }
import ./swimming { Climbs, Jams }
import ./walking { Crowds }

// Where the herd is. `hesitating` counts those of the waiting who see nearly enough to go.
pub data Tally { waiting: Int, hesitating: Int, swimming: Int, swept: Int, across: Int }

pub type Outcome = carried | fizzled | crush

// An animal was swept out of a jam. `tick` and `tile` are those of its last moment there.
pub data Sweep { id: AnimalId, tick: Size, tile: Tile }

// What happened in one step.
pub data Events { entries: List<Entry>, sweeps: List<Sweep> }

// `crushed` counts the times that an animal has been swept out of a jam.
pub type World {
  pub readonly river: Frozen<River>,
  pub readonly site: Frozen<Site>,
  pub readonly herd: List<Animal>,
  pub readonly sightings: Sightings,
  pub readonly tick: Size = 0,
  pub readonly crushed: Size = 0,
}
  // The counts are never out of date, whether the herd has moved or the land has changed.
  claim @sightings.are_true(@herd, @site.land)

  // No animal is lost or added since dawn, and the work is what the river allows.
  claim @herd.size == @river.bands.sum(band => band.size)
  claim @site.land.budget == @river.budget

pub fn World.new(take source: River) -> World {
  claim result.tick == 0 and result.river.value == old source
  claim result.crushed == 0 and result.site.land.works.is_empty()

  site = Site.new(source.land(), source.homes())
  herd = source.herd()
  sightings = Sightings.new(herd, site.land)
  World { river: Frozen.of(source), site: Frozen.of(site), herd, sightings }
}

pub spec fn World.differs_only_in_land(self, other: World) -> Bool {
  @herd == other.herd
    and @tick == other.tick
    and @crushed == other.crushed
    and @river == other.river
}

pub fn World.shape(edit self, tool: Tool, tile: Tile) {
  claim @differs_only_in_land(old self)
  claim succeeds == (old @site.land).allows(tool, tile)
  claim if fails { identical(self, old self) }
  claim if succeeds { @site.land.is_shaped(old @site.land, tool, tile, @tick) }

  var ground = @site.land
  ground.shape(tool, tile, @tick)
  @replace_land(ground)
}

pub fn World.take_back(edit self, tile: Tile) {
  claim @differs_only_in_land(old self)
  claim succeeds == ((old @site.land).undoable(tile, @tick) is not none)
  claim if fails { identical(self, old self) }
  claim if (old @site.land).undoable(tile, @tick) is some(work) {
    @site.land.is_restored(old @site.land, work)
  }

  var ground = @site.land
  ground.take_back(tile, @tick)
  @replace_land(ground)
}

fn World.replace_land(edit self, take ground: Land) {
  proved require ground.budget == @site.land.budget

  @sightings = Sightings.new(@herd, ground)
  @site = Frozen.of(Site.new(ground, @river.homes()))
}

pub fn World.needs(self, member: Animal) -> Size { entry.needs(member, @site.land, @tick) }

// How many more swimmers a waiting animal has to see. It's 0 or less if it's willing to go.
pub fn World.shortfall(self, member: Animal) -> Int {
  @needs(member) - @sightings.at(member.tile())
}

// This isn't a method, since a step calls it while the herd is moving.
fn mood(member: Animal, sightings: Sightings, ground: Land, tick: Size) -> Mood {
  if tick >= river.flood_tick { return :calm }
  animal.mood(sightings.at(member.tile()), entry.needs(member, ground, tick))
}

pub fn World.is_hesitating(self, member: Animal) -> Bool {
  member.activity is :waiting and mood(member, @sightings, @site.land, @tick) is :hesitating
}

pub fn World.swimmer_count(self) -> Size { @herd.count(member => member.activity is :swimming(_)) }

pub fn World.tally(self) -> Tally {
  claim result.waiting + result.swimming + result.swept + result.across == @herd.size

  Tally {
    waiting: @herd.count(member => member.activity is :waiting),
    hesitating: @herd.count(member => @is_hesitating(member)),
    swimming: @swimmer_count(),
    swept: @herd.count(member => member.activity is :swept(_)),
    across: @herd.count(member => member.activity is :across),
  }
}

// The day ends when the herd is over or the river is in flood, but not before everyone who was
// swept away is back.
pub fn World.is_over(self) -> Bool {
  @herd.all(
    member => member.activity is :across
      or (member.activity is :waiting and @tick >= river.flood_tick)
  )
}

// Returns none until the day is over.
pub fn World.outcome(self) -> Outcome? {
  claim if result is not none {
    every member in @herd { member.activity is :waiting | :across }
  }

  claim (result is not none) == every member in @herd {
    member.activity is :across or (member.activity is :waiting and @tick >= 900)
  }

  // It's a crush past one in twenty, whoever got across. Otherwise nine in ten carry it.
  claim if result is some(verdict) {
    (verdict is :crush) == (20 * @crushed > @herd.size)
      and (verdict is :carried)
        == (20 * @crushed <= @herd.size
          and 10 * @herd.count(member => member.activity is :across) >= 9 * @herd.size)
  }

  if not @is_over() { return none }
  judge(@herd.count(member => member.activity is :across), @crushed, @herd.size)
}

pub fn World.is_past_crush_limit(self) -> Bool { @crushed > crush_limit(@herd.size) }

// How many have to get across.
pub fn goal(herd_size: Size) -> Size { (9 * herd_size).ceil_div(10) }

// How many may be swept out of jams before it's a crush.
pub fn crush_limit(herd_size: Size) -> Size { herd_size / 20 }

fn judge(across: Size, crushed: Size, herd_size: Size) -> Outcome {
  if crushed > crush_limit(herd_size) {
    :crush
  } else if across < goal(herd_size) {
    :fizzled
  } else {
    :carried
  }
}

test judge {
  1800, 100, 2000 => :carried
  1799, 100, 2000 => :fizzled
  2000, 101, 2000 => :crush
  6, 101, 2000    => :crush
}

// All that can become of an animal in one tick. Only an entry puts it in the water, it can't get
// across without swimming, and it can't swim for ever. Once it's swept away, it counts down six
// seconds, and rejoins at the bottom right.
//
// The time and the place are written out, so that changing a constant doesn't change the rule.
spec fn can_become(before: Animal, after: Animal, has_entry: Bool) -> Bool {
  hunger_gained = after.hunger - before.hunger
  after.threshold == before.threshold and 0 <= hunger_gained <= 1 and match before.activity {
    :waiting => if has_entry { after.activity is :swimming(_) } else { after.activity is :waiting }
    :swimming(strain) => after.activity is :across | :swept(60)
      or (after.activity is :swimming(more) and strain < more <= swimming.stamina)
    :swept(0) => after.activity is :waiting and after.tile() == Tile { column: 39, row: 17 }
    :swept(ticks) => after.activity is :swept(left) and left == ticks - 1
    :across => after.activity is :across
  }
}

// `life` is one animal at each tick, from its last in the water. It's swept for 61 ticks, and no
// longer.
pub proof fn the_swept_rejoin(life: [Animal]) {
  require life.size > 62, life[0].activity is :swimming(_), life[1].activity is :swept(_)
  require every at in 1..life.size {
    can_become(life[at - 1], life[at], false) or can_become(life[at - 1], life[at], true)
  }

  claim life[62].activity is :waiting and life[62].tile() == Tile { column: 39, row: 17 }

  prove every at in 1..=61 { life[at].activity is :swept(left) and left == 61 - at }
}

// Between these two herds, the animal was swept out of a jam.
spec fn is_crushed(id: Int, before: [Animal], after: [Animal]) -> Bool {
  before.get(id) is some(member)
    and member.activity is :swimming(_)
    and swimming.is_jammed(member.tile(), before)
    and after.get(id)?.activity is some(:swept(_))
}

// The sweep is true to the animal's last moment in a jam.
spec fn is_true_sweep(sweep: Sweep, before: World, after: [Animal]) -> Bool {
  is_crushed(sweep.id, before.herd, after)
    and sweep.tick == before.tick
    and before.herd.get(sweep.id)?.tile() == sweep.tile
}

// Each sweep is true, none is there twice, and there are as many as were swept out of jams.
pub spec fn are_sweeps_of(sweeps: [Sweep], before: World, after: [Animal]) -> Bool {
  (every sweep in sweeps { is_true_sweep(sweep, before, after) })
    and (every at in 1..sweeps.size { sweeps[at - 1].id < sweeps[at].id })
    and sweeps.size == range_list(0, after.size).count(id => is_crushed(id, before.herd, after))
}

// Beyond what the current takes, a swimmer tires a little in open water, and much more in a jam.
spec fn tires_fairly(before: Animal, after: Animal, world: World) -> Bool {
  :swimming(strain) = before.activity else return true
  gentle = strain + 2 + river.current(world.site.land, before.tile().column, world.tick)
  is_jammed = swimming.is_jammed(before.tile(), world.herd)
  match after.activity {
    :swimming(more) => if is_jammed { more > gentle + 20 } else { more == gentle }
    :swept(_) => is_jammed or gentle > swimming.stamina
    else => true
  }
}

// Moves on by one tick, and returns who went into the water, and who was swept out of a jam.
pub fn World.step(edit self) -> Events {
  claim @herd.size == (old @herd).size and @tick == old @tick + 1
  claim identical(@site, old @site) and identical(@river, old @river)
  claim every entered in result.entries {
    entry.is_justified(entered, old @herd, old @site.land, old @tick)
  }

  claim entry.none_holds_back(result.entries, old @herd, old @site.land, old @tick)
  claim entry.take_turns(result.entries)
  claim every id in 0..@herd.size {
    can_become((old @herd)[id], @herd[id], result.entries.any(entered => entered.id == id))
  }

  // Only a real jam wears a swimmer out, or counts toward a crush.
  claim every id in 0..@herd.size { tires_fairly((old @herd)[id], @herd[id], old self) }
  claim are_sweeps_of(result.sweeps, old self, @herd)
  claim @crushed == old @crushed + result.sweeps.size

  entries = entry.decide(@herd, @site.land, @tick, @sightings)
  jams = Jams.new(@herd)
  var rng = random.stream(@river.seed, @tick), crowds = Crowds.new(@herd), climbs = Climbs()
  var sweeps = List<Sweep>()
  for id in 0..@herd.size {
    invariant sweeps.size == range_list(0, id).count(other => is_crushed(other, old @herd, @herd))

    var member = @herd[id]
    match member.activity {
      :waiting if entries.any(entered => entered.id == id) => swimming.plunge(edit member)
      :waiting => {
        feeling = mood(member, @sightings, @site.land, @tick)
        walking.wander(edit member, feeling, @site, edit crowds, edit rng)
      }
      :swimming(strain) => {
        tile = member.tile()
        is_jammed = jams.has(tile)
        swimming.swim(
          edit member,
          strain,
          is_jammed,
          @site,
          @tick,
          edit crowds,
          edit climbs,
          edit rng,
        )
        if is_jammed and member.activity is :swept(_) {
          sweeps.push(Sweep { id, tick: @tick, tile })
        }
      }
      :swept(ticks_left) => swimming.drift(edit member, ticks_left, @site, edit rng)
      :across => swimming.walk_on(edit member, @site, edit rng)
    }

    @herd[id] = member
  }

  @tick += 1
  @crushed += sweeps.size
  @sightings = Sightings.new(@herd, @site.land)
  Events { entries, sweeps }
}
