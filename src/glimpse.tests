import ./diary { Diary, SavedBranch }
import ./playing { Player, cells, down, up }
import ./samples { rough_river, sample_river }

// Plays the first of two rivers, and goes back to the menu.
fn at_menu_after(keys: Str) -> Player {
  var player = Player.new([rough_river(), sample_river()])
  player.press("\r{keys}m")
  player
}

test "behind the menu, a saved river soon looks just as it did" {
  var player = at_menu_after(each("g", "n", "]g]]lg]][", "gn[[lgnr]", "]]g]][[[x]", "]g]][[["))
  before = cells(player.frame)
  player.restart()
  expect not player.sees("hesitate")
  player.wait(3s)
  expect cells(player.frame) == before and player.state.day() is :shelved(_)
}

test "a river that's passed over in the menu isn't run any further, or kept" {
  var player = at_menu_after("n")
  player.restart()
  player.wait(each(100ms, 3s))
  player.press(down)
  player.wait(1s)
  expect player.state.glimpse is :not_begun and player.sees("0.0s")
  player.press(up + "\r")
  expect player.state.glimpse is :not_begun and player.sees("A crush")
}

test "a glimpse of a day that runs on past its end gives up" {
  endless = SavedBranch { fork: none, works: [], end: 1 << 50, outcome: none }
  kept = Shelved {
    source: sample_river(),
    diary: Diary { branches: [endless], position: 0, tick: 0 },
  }

  var glimpse = Glimpse.not_begun
  for _ in 0..50 { glimpse.step(kept) }
  expect glimpse is :impossible
}
