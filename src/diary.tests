import ./land { Tile }
import ./samples { sample_river }

const brush = Tile { column: 8, row: 9 }

test "a diary that says what couldn't have happened isn't believed" {
  var day = History.new(sample_river())
  day.seek(1000)
  truth = Diary.new(day).tries[0]
  late = Work { tool: :open_path, tile: brush, tick: truth.end, replaced: :brush }
  lie = each(
    Try { ..truth, outcome: :carried },
    Try { ..truth, outcome: none },
    Try { ..truth, end: 1 << 50 },
    Try { ..truth, works: [late] },
  )

  expect Diary { tries: [lie], position: 0, tick: 0 }.relive(
    sample_river()
  ) fails CameOutDifferently {}
}
