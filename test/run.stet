// Plays the built program, and checks what it draws and saves.
//
// Whole screens are tested with a ui.Session, beside each view.
import ./game { Game, Save, to_the_chute }

fn play_a_crush() {
  var game = Game.start()
  game.press("\r f", "6/1800 across")

  // The Chute has the largest herd, and its crush makes the longest replay.
  game.press("m{to_the_chute}n", "A crush:")
  game.press("w", "when the flood came")
  game.wait_for("Jams: 5,173 sweeps")
  game.press("c", "6.5s paused")
  _ = game.quit()
}

// The thirty branches take turns to ease one bank and to take that back, so there are only two
// different days among them. heavy_save.stet has thirty that all differ.
fn play_two_days_fifteen_times() -> Save {
  var game = Game.start()
  game.press("{to_the_chute}Kkkk", "Steep far bank")
  for round in 1..=15 {
    game.press("renrxn", "branch {2 * round}")
    game.wait_for("A crush: 5,173")
  }

  saved = game.quit()
  if saved.size >= 100_000 { panic("the file is too large") }
  saved
}

fn come_back_to_all(thirty_branches: Save) {
  var game = Game.resume_within_a_second(thirty_branches)
  game.press("\r", "Opening…")
  game.wait_for("A crush: 5,173 sweeps out of jams.", patience: 120s)
  game.wait_for("branch 30")
  game.wait_for("97.1s paused")
  game.send("b")
  game.wait_for("Branch 29, from 28 at 0.0s: 0 paths, 1 eased bank, 0 patches", patience: 60s)
  game.wait_for("2,047 across and 4,097 sweeps out of jams by 97.1s.")
  _ = game.quit()
}

// The file that's left is the very one that two days make, so it opens just as fast.
fn forget_all_but_two(thirty_branches: Save) {
  var game = Game.resume(thirty_branches)
  game.press("\rb", "Branch 30,")
  game.send("dy".repeat(28))
  left = game.quit()

  game = Game.resume(left)
  game.press("\r", "A crush: 5,173 sweeps out of jams.")
  game.wait_for("branch 2 ")
  game.wait_for("97.1s paused")
  _ = game.quit()

  game = Game.start()
  game.press("{to_the_chute}Kkkkrenrxn", "A crush: 5,173")
  if game.quit() != left { panic("the forgotten days left something behind") }
}

fn main() {
  play_a_crush()
  thirty_branches = play_two_days_fifteen_times()
  come_back_to_all(thirty_branches)
  forget_all_but_two(thirty_branches)
}
