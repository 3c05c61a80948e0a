// A river to be crossed: its bank, the herd that comes to it, and how its water rises.
import random
import ./animal { Animal, Current, Spot, Threshold, dots_per_tile }
import ./land { Land, Tile, all_tiles }
import ./routes { Route }

// The water rises at an even pace from tick 0, and nobody enters once it's in flood.
pub const flood_tick = 900
pub const ticks_per_rise = 100
const flood_current = 60

// Animals that are swept away come back here. Every plan has open ground that leads from it.
pub const rejoining_tile = Tile { column: land.columns - 1, row: land.rows - 1 }

const arrivals_per_tile = 14

// Animals that arrive together, with thresholds from `boldest` to `most_timid`.
pub data Band { size: Size, boldest: Threshold, most_timid: Threshold, home: Tile }

// `plan` is in the form that `Land.new` reads.
pub data River { name: Text, advice: Text, plan: Text, budget: Size, bands: List<Band>, seed: Int }

pub fn current(land: Land, column: land.Column, tick: Size) -> Current {
  // It rises by one every ten seconds, until the flood at 90.
  claim if tick < 900 { result == land.flow(column) + tick / 100 }

  if tick >= flood_tick { flood_current } else { land.flow(column) + tick / ticks_per_rise }
}

pub fn River.land(self) -> Land { Land.new(@plan, @budget) }

pub fn River.homes(self) -> List<Tile> { @bands.map(band => band.home) }

pub fn River.herd_size(self) -> Int { @bands.sum(band => band.size) }

// The herd at dawn. Each band is at the back of the plain, on its way to its home.
pub fn River.herd(self) -> List<Animal> {
  claim result.size == @bands.sum(band => band.size)

  var rng = random.new(@seed), herd = List<Animal>()
  for position, band in @bands {
    invariant herd.size == @bands[..position].sum(earlier => earlier.size)

    tiles = arrival_tiles(@land(), band)
    for arrived in 0..band.size {
      invariant herd.size == @bands[..position].sum(earlier => earlier.size) + arrived

      tile = rng.choice(tiles) else panic("a band has nowhere to arrive")
      spot = Spot {
        x: tile.column * dots_per_tile + rng.below(dots_per_tile),
        y: tile.row * dots_per_tile + rng.below(dots_per_tile),
      }

      herd.push(Animal {
        threshold: rng.between(band.boldest, band.most_timid),
        band: position,
        spot,
      })
    }
  }

  // Lower numbers act first and higher ones are drawn on top, so no band should have all of either.
  rng.shuffle(edit herd)
  herd
}

fn arrival_tiles(ground: Land, band: Band) -> List<Tile> {
  route = Route.new(ground, :on_foot, [band.home])
  nearest_first = all_tiles
    .filter_map(tile => (try route.distance(tile) - 3 * tile.row, tile))
    .sorted_by(((remoteness, _)) => remoteness)
  nearest_first.first_items(band.size / arrivals_per_tile + 1).map(((_, tile)) => tile)
}
