import ./playing { at_sample_bank }

test "the day waits for Space, runs at ten ticks a second, and pauses again" {
  var player = at_sample_bank()
  player.wait(1s)
  expect player.tick() == 0 and player.sees("paused")
  player.press(" ")
  player.wait(1s)
  expect player.tick() == 10 and player.sees("1.0s ▶ 1×")
  player.press("f")
  player.wait(1s)
  expect player.tick() == 50
  player.press(" ")
  player.wait(1s)
  expect player.tick() == 50
}

test "rewinding shows the same herd as before, and stops at dawn" {
  var player = at_sample_bank()
  player.press("]]].")
  map_then = player.screen.lines()[1..19].join("\n")
  player.press("]]][[[.,")
  expect player.tick() == 61 and player.screen.lines()[1..19].join("\n") == map_then
  player.press(each("r", "[[[["))
  expect player.tick() == 0
}

test "the day stops at its end, with a verdict" {
  var player = at_sample_bank()
  player.press("n[ f")
  player.wait(1s)
  expect player.sees("Fizzled: 60 of 100 got across") and not player.state.is_running
}
