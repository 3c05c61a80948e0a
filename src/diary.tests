import ./land { Tile }
import ./samples { sample_river }

const brush = Tile { column: 8, row: 9 }

test "a diary that says what couldn't have happened isn't believed" {
  var history = History.new(sample_river())
  history.seek(1000)
  truth = Diary.new(history).branches[0]
  late = Work { tool: :open_path, tile: brush, tick: truth.end, replaced: :brush }
  lie = each(
    SavedBranch { ..truth, outcome: :carried },
    SavedBranch { ..truth, outcome: none },
    SavedBranch { ..truth, end: 1 << 50 },
    SavedBranch { ..truth, works: [late] },
  )

  expect Diary { branches: [lie], position: 0, tick: 0 }.relive(
    sample_river()
  ) fails CameOutDifferently {}
}

// A branch that opens a path at each of these ticks, from left to right.
fn paths_at(ticks: [Size], end: Size) -> SavedBranch {
  works = List.filled_by(ticks.size, column => Work {
    tool: :open_path,
    tile: Tile { ..brush, column },
    tick: ticks[column],
    replaced: :brush,
  })

  SavedBranch { fork: none, works, end, outcome: none }
}

test "two branches part at the first work that just one of them did, or else at the earlier end" {
  one = paths_at([5, 20], end: 50)
  (other, tick) = each(
    (paths_at([], end: 50), 5),
    (paths_at([0, 20], end: 50), 0),
    (paths_at([5, 30], end: 50), 20),
    (paths_at([5], end: 10), 10),
    (paths_at([5, 20, 40], end: 90), 40),
    (paths_at([5, 20, 60], end: 90), 50),
    (one, 50),
  )

  expect one.parting_tick(other) == tick and other.parting_tick(one) == tick
}
