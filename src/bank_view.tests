import ./land { Tile }
import ./playing { Player, at_sample_bank, up }
import ./rivers

test "the day waits for Space, runs at ten ticks a second, and pauses again" {
  var player = at_sample_bank()
  player.wait(1s)
  expect player.tick() == 0 and player.sees("paused")
  player.press(" ")
  player.wait(1s)
  expect player.tick() == 10 and player.sees("1.0s ▶ 1×")
  player.press("f")
  player.wait(1s)
  expect player.tick() == 50
  player.press(" ")
  player.wait(1s)
  expect player.tick() == 50
}

test "rewinding shows the same herd as before, and stops at dawn" {
  var player = at_sample_bank()
  player.press("]]].")
  map_then = player.screen.lines()[1..19].join("\n")
  player.press("]]][[[.,")
  expect player.tick() == 61 and player.screen.lines()[1..19].join("\n") == map_then
  player.press(each("r", "[[[["))
  expect player.tick() == 0
}

test "the day stops at its end, with a verdict" {
  var player = at_sample_bank()
  player.press("n[ f")
  player.wait(1s)
  expect player.sees("Fizzled: 60 of 100 got across") and not player.state.is_running
}

// The cursor starts at column 19 of row 10, just behind the sample's brush.
test "the three tools change the map and spend work, and x gives it back" {
  var player = at_sample_bank()
  player.press("g" + up + "pkke")
  expect player.sees("work left 4") and player.sees("[//]") and player.sees("Way down, current 2.")
  player.press("x")
  expect player.sees("work left 6") and player.sees("[▀▀]")
}

test "a refusal is explained until the next key" {
  (keys, reason) = each(
    ("p", "only be opened through brush"),
    ("e", "Only a steep bank"),
    ("kg", "only be laid on open ground"),
    ("glglglg", "That takes 3 work"),
    ("x", "haven't done any work"),
    (".g.x", "done at 0.1s"),
    ("ng", "Press r or [ to rewind"),
  )

  var player = at_sample_bank()
  player.press(keys)
  expect player.sees(reason)
  player.press("l")
  expect not player.sees(reason)
}

test "work after a rewind says that it starts a branch" {
  var player = at_sample_bank()
  player.press("]rg")
  expect player.sees("new branch") and player.state.day().branches.size == 2
}

test "the cursor leaps, and stops at the edge" {
  var player = at_sample_bank()
  player.press("L\x1b[1;2A")
  expect player.state.cursor == Tile { column: 24, row: 5 }
  player.press("KKLLLL")
  expect player.state.cursor == Tile { column: 39, row: 0 }
}

test "the cursor's line says what the animals there see and need" {
  var player = at_sample_bank()
  player.press("]]")
  now = player.state.day().now
  watcher = now.herd.first_where(member => member.band == 1) else panic("there's a second band")
  player.state.cursor = watcher.tile()
  player.look()
  expect player.sees("waiting. They see 0 crossing, and need ")
}

test "the player is told as soon as a crossing has stopped" {
  var player = Player.new(rivers.all)
  player.press("\r]]]]")
  expect player.sees("6 swim") and not player.sees("The water is empty")
  player.press("]]")
  expect player.sees("The water is empty after 6 went in")
}
