// Sums up what jams did to a crossing, and finds where they were worst.
import ./world { Sweep }

// `first` and `last` are ticks. `worst` is the first sweep from the tile that had the most, and
// `at_worst` is how many that had.
pub data Toll { sweeps: Size, first: Size, last: Size, worst: Sweep, at_worst: Size }

// `sweeps` are in the order that they happened. Returns none if there aren't any.
pub fn of(sweeps: [Sweep]) -> Toll? {
  tiles = sweeps.group_by(sweep => sweep.tile).values()
  worst =
    try tiles.min_by(here => (-here.size, here[0].tick, here[0].tile.column, here[0].tile.row))
  Toll {
    sweeps: sweeps.size,
    first: sweeps[0].tick,
    last: sweeps[sweeps.size - 1].tick,
    worst: worst[0],
    at_worst: worst.size,
  }
}
