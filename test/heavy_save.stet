// Comes back to thirty whole days at the largest herd. No two have any past in common, so each has
// to be run again from dawn.
import ./game { Game, Save, home, to_the_chute }

const verdict = "A crush: 3,300 sweeps out of jams."

fn play_thirty_different_days() -> Save {
  var game = Game.start()
  game.press("{to_the_chute}JJHHHHn", "A crush:")
  for number in 2..=30 { game.press("b{home}\rrgln", "branch {number}") }
  game.wait_for(verdict)
  game.quit()
}

fn main() {
  var game = Game.resume_within_a_second(play_thirty_different_days())
  game.press("\r", "Opening…")
  game.wait_for(verdict, patience: 120s)
  for text in ["branch 30", "97.1s paused", "work left 13"] { game.wait_for(text) }

  // Comparing these takes over a second, and the keys that follow wait their turn.
  game.type_slowly(["b", "\x1b", "["])
  game.wait_for("95.1s paused")
  _ = game.quit()
}
