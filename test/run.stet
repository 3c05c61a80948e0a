// Plays the built program, and checks what it draws.
//
// Whole screens are tested with a ui.Session, beside each view.
import io
import ./game { Game }

fn play_a_crush() {
  var game = Game.start()
  game.press("\r f", "6/1800 across")

  // The Chute has the largest herd, and its crush makes the longest replay.
  game.press("m\x1b[B\x1b[B\rn", "A crush:")
  game.press("w", "when the flood came")
  game.wait_for("Jams: 5,173 sweeps")
  game.press("c", "6.5s paused")
  game.quit()
}

fn play_thirty_days() {
  var game = Game.start()
  game.press("\x1b[B\x1b[B\rKkkk", "Steep far bank")
  for round in 1..=15 {
    game.press("renrxn", "branch {2 * round}")
    game.wait_for("A crush: 5,173")
  }

  game.quit()
  if io.read(".who-crosses-first").size >= 100_000 { panic("the file is too large") }
}

fn come_back_to_thirty_days() {
  began = Clock.monotonic()
  var game = Game.start()
  if Clock.monotonic() - began > 1s { panic("the menu took over a second") }
  game.press("\r", "Opening…")
  game.wait_for("A crush: 5,173 sweeps out of jams.", patience: 120s)
  game.wait_for("branch 30")
  game.wait_for("97.1s paused")
  game.send("b")
  game.wait_for("Branch 29, from 28 at 0.0s: 0 paths, 1 eased bank, 0 patches", patience: 60s)
  game.wait_for("2,047 across and 4,097 sweeps out of jams by 97.1s.")
  game.quit()
}

// The file that's left is the very one that two days make, so it opens just as fast.
fn forget_all_but_two_days() {
  var game = Game.start()
  game.press("\rb", "Branch 30,")
  game.send("dy".repeat(28))
  game.quit()
  left = io.read(".who-crosses-first")

  game = Game.start()
  game.press("\r", "A crush: 5,173 sweeps out of jams.")
  game.wait_for("branch 2 ")
  game.wait_for("97.1s paused")
  game.quit()

  io.remove(".who-crosses-first")
  game = Game.start()
  game.press("\x1b[B\x1b[B\rKkkkrenrxn", "A crush: 5,173")
  game.quit()
  if io.read(".who-crosses-first") != left { panic("the forgotten days left something behind") }
}

// Thirty branches leave the first at 88.0s. Without it, they mustn't each be run from dawn.
fn forget_a_parent_of_thirty() {
  var game = Game.start()
  game.press("\rJJHHHHn", "Fizzled:")
  for number in 2..=31 { game.press("b\x1b[H\r[gl", "branch {number}") }
  game.quit()

  game = Game.start()
  with_parent = game.time_opening()
  game.press("b\x1b[Hdy", "Branch 2: 0 paths, 0 eased banks, 1 patch")
  game.quit()

  game = Game.start()
  if game.time_opening() > with_parent * 3 + 1s { panic("forgetting made it slower to open") }
  game.wait_for("branch 30")
  game.wait_for("88.0s paused")
  game.quit()
}

// Twenty branches leave the second at 86.0s. They mustn't be run from the first, which is longer.
fn come_back_to_twenty_with_one_past() {
  var game = Game.start()
  game.press("\x1b[B\x1b[B\rJJHHHHn", "A crush:")
  game.press("rgl" + "]".repeat(44), "88.0s paused")
  game.wait_for("branch 2 ")
  game.quit()

  game = Game.start()
  with_two = game.time_opening()
  for number in 3..=22 { game.press("b\x1b[H\x1b[B\r[gl", "branch {number}") }
  game.quit()

  game = Game.start()
  if game.time_opening() > with_two * 3 + 1s { panic("their shared past was run again") }
  for text in ["branch 22", "86.0s paused", "work left 10"] { game.wait_for(text) }
  game.quit()
}

fn main() {
  play_a_crush()
  io.remove(".who-crosses-first")
  play_thirty_days()
  come_back_to_thirty_days()
  forget_all_but_two_days()
  io.remove(".who-crosses-first")
  forget_a_parent_of_thirty()
  io.remove(".who-crosses-first")
  come_back_to_twenty_with_one_past()
}
