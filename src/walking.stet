// How the animals on the near side move: to their band, to grazing, or down to the water.
import random { Rng }
import ./animal { Animal, Mood, Spot, max_hunger }
import ./land { Tile, tile_count }
import ./routes { Route }
import ./site { Site }

// Grazing draws every animal that's within this many tiles' walk.
pub const grazing_reach = 12

// The average time for hunger to rise by one. It's twice as long beside grazing.
const ticks_per_hunger = 25

const directions = [(0, -1), (0, 1), (-1, 0), (1, 0)]

// `pull` is how many more neighbors an animal will put up with to get half a tile closer to its
// goal, and `max_crowd` is the fullest tile that it will push into.
//
// The willing push harder than the hesitating, who would otherwise block every way down.
table Gait | pull: Int | max_crowd: Int | tries: Int {
  ambling  | 2         | 24             | 1
  edging   | 4         | 28             | 2
  pressing | 8         | 40             | 3
}

// How many animals are on each tile, for choosing where to move. One that dives in, climbs out or
// is swept away stays in its tile's count until the next tick.
pub type Crowds { counts: List<Int> } where counts.size == tile_count

pub fn Crowds.new(herd: [Animal]) -> Crowds {
  var counts = List.filled(tile_count, 0)
  for member in herd {
    if member.activity is :waiting | :swimming(_) { counts[member.tile().index()] += 1 }
  }

  Crowds { counts }
}

pub fn Crowds.at(self, tile: Tile) -> Int { @counts[tile.index()] }

pub fn Crowds.record_move(edit self, from: Tile, to: Tile) {
  @counts[from.index()] -= 1
  @counts[to.index()] += 1
}

// Moves a waiting animal for one tick, and may make it hungrier.
pub fn wander(edit walker: Animal, mood: Mood, site: Site, edit crowds: Crowds, edit rng: Rng) {
  tile = walker.tile()
  walker.spot = if mood is not :calm and site.to_slope.distance(tile) is not none {
    gait: Gait = if mood is :willing { :pressing } else { :edging }
    walk(walker.spot, site.to_slope, gait, edit crowds, edit rng)
  } else if site.to_grazing.is_within(tile, grazing_reach) {
    walk(walker.spot, site.to_grazing, :ambling, edit crowds, edit rng)
  } else {
    walk(walker.spot, site.to_homes[walker.band], :ambling, edit crowds, edit rng)
  }

  period = if site.to_grazing.is_within(tile, 1) { 2 * ticks_per_hunger } else { ticks_per_hunger }
  if walker.hunger < max_hunger and rng.below(period) == 0 { walker.hunger += 1 }
}

// Tries random directions, and takes the first that leads somewhere better.
fn walk(from: Spot, route: Route, gait: Gait, edit crowds: Crowds, edit rng: Rng) -> Spot {
  tile = from.tile()
  distance = route.distance(tile) else panic("an animal is cut off from its band")
  for _ in 0..gait.tries {
    (right, down) = directions[rng.below(directions.size)]
    next = tile.offset(right, down) else continue
    next_distance = route.distance(next) else continue
    gain = (distance - next_distance) * gait.pull + crowds.at(tile) - crowds.at(next)
    if gain > 1 and crowds.at(next) < gait.max_crowd {
      stride = 1 + rng.below(3)
      to = from.offset(right * stride, down * stride) else panic("a stride is less than a tile")
      crowds.record_move(tile, to.tile())
      return to
    }
  }

  fidget(from, edit rng)
}

// An animal with nowhere better to go sometimes shifts about on its tile.
fn fidget(from: Spot, edit rng: Rng) -> Spot {
  (right, down) = directions.get(rng.below(6 * directions.size)) else return from
  if from.offset(right, down) is some(to) and to.tile() == from.tile() { to } else { from }
}
