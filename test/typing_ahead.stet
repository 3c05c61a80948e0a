// Types while a river opens, which takes no time on a simulated machine.
import io
import ./game { Game }

// These take some seconds to open.
fn play_twelve_days() {
  var game = Game.start()
  game.press("\x1b[B\x1b[B\rKkkk", "Steep far bank")
  game.send("renrxl".repeat(12))
  game.wait_for("branch 13", patience: 60s)
  game.quit()
}

fn quit_while_opening() {
  var game = Game.start()
  game.press("\r", "Opening…")
  game.type_slowly(["b", "\x1b", "["])
  game.quit(patience: 30s)
}

// Each piece but the last ends in Esc. Had the next come with it, the two would have been one of
// the sequences that terminals send. Every piece changes the moment or the cursor.
const pieces: List<Str> = [
  "]]\x1b", "[l\x1b", "Ol\x1b", "]1;l\x1b", "P1l\x1b", "\x1b[A\x1b", "[200~l\x1b",
  "\x1b[200~j\x1b[201~h",
]

// Returns the game that they leave saved.
fn play_pieces(saved: [u8], waits_for_river: Bool) -> List<u8> {
  io.save(".who-crosses-first", saved)
  var game = Game.start()
  if waits_for_river { _ = game.time_opening() } else { game.send("\r") }
  game.type_slowly(pieces)
  game.quit(patience: 30s)
  io.read(".who-crosses-first")
}

fn keys_act_as_with_the_river_open() {
  saved = io.read(".who-crosses-first")
  usual = play_pieces(saved, waits_for_river: true)
  if usual == saved { panic("the keys did nothing") }
  if play_pieces(saved, waits_for_river: false) != usual { panic("the keys acted differently") }
}

fn main() {
  play_twelve_days()
  keys_act_as_with_the_river_open()
  quit_while_opening()
}
