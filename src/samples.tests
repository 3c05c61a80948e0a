// A small riverbank that the tests share.
import ./animal { Activity, Animal, Spot, Threshold }
import ./land { Column, Land, Row, Tile }
import ./river { Band, River }

// A wall of brush hides the river from the left half of the plain.
pub const sample_plan = """
  2222222222222222222222222222225555555555
  ,,,,,,,,,,,,,,,,,,,,,,,,,,,,,,,,,,,,,,,,
  ,,,,,,,,,,,,,,,,,,,,,,,,,,,,,,,,,,,,,,,,
  ________________________^^^_____________
  ~~~~~~~~~~~~~~~~~~~~~~~~~~~~~~~~~~~~~~~~
  ~~~~~~~~~~~~~~~~~~~~~~~~~~~~~~~~~~~~~~~~
  ~~~~~~~~~~~~~~~~~~~~~~~~~~~~~~~~~~~~~~~~
  ~~~~~~~~~~~~~~~~~~~~~~~~~~~~~~~~~~~~~~~~
  ========================//==============
  ........................................
  ######################..................
  ........................................
  ..............................O.........
  ........................................
  ........................................
  ........................................
  ........................................
  ........................................
  ........................................
  """

// The plan with its whole far bank turned to rock, so that nobody can climb out.
pub fn with_no_way_out(plan: Str) -> Text { plan.replace("^", "O").replace("_", "O") }

pub fn sample_land(budget: Size = 10) -> Land { Land.new(sample_plan, budget) }

// A herd that's small enough to run many times.
pub fn sample_river(seed: Int = 1) -> River {
  River {
    name: "Sample",
    advice: "Watch.",
    plan: sample_plan,
    budget: 10,
    bands: [
      Band { size: 60, boldest: 0, most_timid: 14, home: Tile { column: 25, row: 10 } },
      Band { size: 40, boldest: 6, most_timid: 40, home: Tile { column: 8, row: 12 } },
    ],
    seed,
  }
}

// Three ways down, far apart. The widest is at the rapids and has no way out, so animals jam there,
// are swept away and go in again.
pub fn rough_river(seed: Int = 1) -> River {
  River {
    ..sample_river(seed),
    plan: sample_plan.replace("==//==============", "==//========//////").replace("\n===", "\n=//"),
    bands: [
      Band { size: 80, boldest: 0, most_timid: 9, home: Tile { column: 37, row: 10 } },
      Band { size: 12, boldest: 0, most_timid: 8, home: Tile { column: 2, row: 8 } },
      Band { size: 8, boldest: 10, most_timid: 50, home: Tile { column: 22, row: 11 } },
    ],
  }
}

pub fn animal_at(
  column: Column,
  row: Row,
  threshold: Threshold = 0,
  activity: Activity = :waiting,
) -> Animal {
  Animal { threshold, band: 0, spot: Spot { x: column * 4, y: row * 4 }, activity }
}

pub fn swimmer_at(column: Column, row: Row) -> Animal {
  animal_at(column, row, activity: :swimming(0))
}

// Two fearless bands in slack water, out of each other's sight. One has a narrow way down. The
// other has a wide one and a single way out, so it jams, and those who are swept away try again.
pub fn two_fords(at_narrow: Size, at_wide: Size, seed: Int = 1) -> River {
  River {
    ..sample_river(seed),
    plan: sample_plan
      .replace("2", "0")
      .replace("5", "0")
      .replace("\n___", "\n_^^")
      .replace("^^^_____________", "__________^_____")
      .replace("\n===", "\n=/=")
      .replace("//==============", "======//////////"),
    bands: [
      Band { size: at_narrow, boldest: 0, most_timid: 0, home: Tile { column: 1, row: 8 } },
      Band { size: at_wide, boldest: 0, most_timid: 0, home: Tile { column: 35, row: 9 } },
    ],
  }
}

// The wide ford has no way out, so its band goes in again and again, often within one crossing.
pub fn dead_end(at_narrow: Size, at_wide: Size, seed: Int = 1) -> River {
  fords = two_fords(at_narrow, at_wide, seed)
  River {
    ..fords,
    plan: fords.plan.replace("_^_", "___").replace("_", "O"),
    bands: [fords.bands[0], Band { ..fords.bands[1], most_timid: 8 }],
  }
}
