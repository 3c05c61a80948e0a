// Times the opening of branches that have most of their past in common, which is run only once.
import ./game { Game, down, home, to_the_chute }

// Thirty branches leave the first at 88.0s. Without it, they mustn't each be run from dawn.
fn forget_a_parent_of_thirty() {
  var game = Game.start()
  game.press("\rJJHHHHn", "Fizzled:")
  for number in 2..=31 { game.press("b{home}\r[gl", "branch {number}") }

  game = Game.resume(game.quit())
  with_parent = game.time_opening()
  game.press("b{home}dy", "Branch 2: 0 paths, 0 eased banks, 1 patch")

  game = Game.resume(game.quit())
  if game.time_opening() > with_parent * 3 + 1s { panic("forgetting made it slower to open") }
  game.wait_for("branch 30")
  game.wait_for("88.0s paused")
  _ = game.quit()
}

// Twenty branches leave the second at 86.0s. They mustn't be run from the first, which is longer.
fn come_back_to_twenty_with_one_past() {
  var game = Game.start()
  game.press("{to_the_chute}JJHHHHn", "A crush:")
  game.press("rgl" + "]".repeat(44), "88.0s paused")
  game.wait_for("branch 2 ")

  game = Game.resume(game.quit())
  with_two = game.time_opening()
  for number in 3..=22 { game.press("b{home}{down}\r[gl", "branch {number}") }

  game = Game.resume(game.quit())
  if game.time_opening() > with_two * 3 + 1s { panic("their shared past was run again") }
  for text in ["branch 22", "86.0s paused", "work left 10"] { game.wait_for(text) }
  _ = game.quit()
}

fn main() {
  forget_a_parent_of_thirty()
  come_back_to_twenty_with_one_past()
}
