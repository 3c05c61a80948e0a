// How animals move once they're in the river: across it, or down it and back to the herd.
import random { Rng }
import ./animal { Animal, Current, Spot, dots_per_tile }
import ./land { Tile, tile_count }
import ./river
import ./site { Site }
import ./walking { Crowds }

// A tile of water with more swimmers than this is a jam.
pub const jam_size = 14

// An animal is swept away when its strain passes `stamina`. Each tick adds the current, and more
// in a jam.
pub const stamina = 600
const strain_per_tick = 2
const strain_in_jam = 30

pub const ticks_to_rejoin = 60

// Swimmers make for a way out that's this many tiles away or nearer.
const landing_reach = 8

// A way out takes one animal a tick, and a steep bank takes one in this many.
const ticks_per_steep_climb = 8

pub spec fn is_jammed(tile: Tile, herd: [Animal]) -> Bool {
  herd.count(member => member.activity is :swimming(_) and member.tile() == tile) >= 15
}

// Where swimmers are jammed as a tick begins. That holds for the whole tick, whoever moves first.
pub type Jams { swimmers: List<Int> } where swimmers.size == tile_count

pub fn Jams.new(herd: [Animal]) -> Jams {
  claim every tile: Tile { result.has(tile) == is_jammed(tile, herd) }

  var swimmers = List.filled(tile_count, 0)
  for id, member in herd {
    invariant every tile: Tile {
      swimmers[tile.index()]
        == herd[..id].count(other => other.activity is :swimming(_) and other.tile() == tile)
    }

    if member.activity is :swimming(_) { swimmers[member.tile().index()] += 1 }
  }

  Jams { swimmers }
}

pub fn Jams.has(self, tile: Tile) -> Bool { @swimmers[tile.index()] > jam_size }

// The tiles of the far bank that someone has climbed during this tick.
pub type Climbs = List<Tile>

// Puts an animal in the water, just off the bank where it stood.
pub fn plunge(edit member: Animal) {
  y = member.tile().row * dots_per_tile - 1
  member.spot = Spot { x: member.spot.x, y }
  member.activity = :swimming(0)
}

// Moves a swimmer for one tick, after which it may be across or swept away.
pub fn swim(
  edit swimmer: Animal,
  strain: Size,
  is_in_jam: Bool,
  site: Site,
  tick: Size,
  edit crowds: Crowds,
  edit climbs: Climbs,
  edit rng: Rng,
) {
  tile = swimmer.tile()
  current = river.current(site.land, tile.column, tick)
  total = strain + strain_per_tick + current + if is_in_jam { strain_in_jam } else { 0 }
  if total > stamina {
    swimmer.activity = :swept(ticks_to_rejoin)
  } else if climb(swimmer.spot, site, tick, edit climbs) is some(ashore) {
    (swimmer.spot, swimmer.activity) = (ashore, :across)
  } else {
    swimmer.spot = stroke(swimmer.spot, current, site, crowds, edit rng)
    swimmer.activity = :swimming(total)
    crowds.record_move(tile, swimmer.tile())
  }
}

// Returns where a swimmer comes ashore, if it's at the far bank and has its turn there.
fn climb(from: Spot, site: Site, tick: Size, edit climbs: Climbs) -> Spot? {
  ahead = try from.offset(0, -1)
  bank = ahead.tile()
  has_foothold = match site.land.at(bank) {
    :landing => true
    :far_bank => (tick + bank.column) % ticks_per_steep_climb == 0
    else => false
  }

  if not has_foothold or climbs.has(bank) { return none }
  climbs.push(bank)
  ahead
}

fn stroke(from: Spot, current: Current, site: Site, crowds: Crowds, edit rng: Rng) -> Spot {
  var spot = from
  if rng.below(3) > 0 { spot = in_water(spot, 0, -1, site) }
  if rng.below(24) < current { spot = in_water(spot, 1, 0, site) }
  side = if rng.below(2) == 0 { -1 } else { 1 }
  if is_better_beside(spot.tile(), side, site, crowds) { spot = in_water(spot, side, 0, site) }
  spot
}

// Swimmers edge toward a way out, and away from a much thicker crowd.
fn is_better_beside(tile: Tile, side: Int, site: Site, crowds: Crowds) -> Bool {
  beside = tile.offset(side, 0) else return false
  var gain = crowds.at(tile) - crowds.at(beside)
  if site.to_landing.is_within(tile, landing_reach)
      and site.to_landing.distance(tile) is some(here)
      and site.to_landing.distance(beside) is some(there) {
    gain += 10 * (here - there)
  }

  gain > 3
}

// Moves by so many dots if that's still in the river, and otherwise stays put.
fn in_water(from: Spot, right: Int, down: Int, site: Site) -> Spot {
  if from.offset(right, down) is some(to) and site.land.at(to.tile()) is :water { to } else { from }
}

// Carries a swept animal down the river for one tick, or returns it to the herd.
pub fn drift(edit member: Animal, ticks_left: Size, site: Site, edit rng: Rng) {
  if ticks_left == 0 {
    member.activity = :waiting
    member.spot = Spot {
      x: river.rejoining_tile.column * dots_per_tile + rng.below(dots_per_tile),
      y: river.rejoining_tile.row * dots_per_tile + rng.below(dots_per_tile),
    }
  } else {
    member.activity = :swept(ticks_left - 1)
    member.spot = in_water(in_water(member.spot, 0, rng.between(-1, 1), site), 3, 0, site)
  }
}

// An animal that's across walks on to the top of the map. Where the bank bends, there's water
// beside it.
pub fn walk_on(edit member: Animal, site: Site, edit rng: Rng) {
  if rng.below(2) == 0
      and member.spot.offset(rng.between(-1, 1), -1) is some(to)
      and site.land.at(to.tile()) is not :water {
    member.spot = to
  }
}
