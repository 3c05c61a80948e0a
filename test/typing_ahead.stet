// Types while a river opens, which takes no time on a simulated machine.
import ./game { Game, Save, to_the_chute }

// These take some seconds to open.
fn play_twelve_days() -> Save {
  var game = Game.start()
  game.press("{to_the_chute}Kkkk", "Steep far bank")
  game.send("renrxl".repeat(12))
  game.wait_for("branch 13", patience: 60s)
  game.quit()
}

fn quit_while_opening(saved: Save) {
  var game = Game.resume(saved)
  game.press("\r", "Opening…")
  game.type_slowly(["b", "\x1b", "["])
  _ = game.quit(patience: 30s)
}

// Each piece but the last ends in Esc. Had the next come with it, the two would have been one of
// the sequences that terminals send. Every piece changes the moment or the cursor.
const pieces: List<Str> = [
  "]]\x1b", "[l\x1b", "Ol\x1b", "]1;l\x1b", "P1l\x1b", "\x1b[A\x1b", "[200~l\x1b",
  "\x1b[200~j\x1b[201~h",
]

// Returns the game that they leave saved.
fn play_pieces(saved: Save, waits_for_river: Bool) -> Save {
  var game = Game.resume(saved)
  if waits_for_river { _ = game.time_opening() } else { game.send("\r") }
  game.type_slowly(pieces)
  game.quit(patience: 30s)
}

fn keys_act_as_with_the_river_open(saved: Save) {
  usual = play_pieces(saved, waits_for_river: true)
  if usual == saved { panic("the keys did nothing") }
  if play_pieces(saved, waits_for_river: false) != usual { panic("the keys acted differently") }
}

fn main() {
  saved = play_twelve_days()
  keys_act_as_with_the_river_open(saved)
  quit_while_opening(saved)
}
