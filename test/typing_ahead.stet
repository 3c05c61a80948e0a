// Types while a river opens, which takes no time on a simulated machine.
import tasks
import ./game { Game }

const gap = 500ms

fn type_slowly(game: Game, keys: [Str]) {
  for key in keys {
    game.send(key)
    _ = tasks.sleep(gap)
  }
}

// These take some seconds to open.
fn play_twelve_days() {
  var game = Game.start()
  game.press("\x1b[B\x1b[B\rKkkk", "Steep far bank")
  game.send("renrxl".repeat(12))
  game.wait_for("branch 13", patience: 60s)
  game.quit()
}

fn quit_while_opening() {
  var game = Game.start()
  game.press("\r", "Opening…")
  type_slowly(game, ["b", "\x1b", "["])
  game.quit(patience: 30s)
}

fn main() {
  play_twelve_days()
  quit_while_opening()
}
