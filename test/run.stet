// Types into the built program, PROGRAM, on a terminal of its own, and checks what it draws.
//
// Whole screens are tested with a ui.Session, beside each view.
import exec
import io
import settings
import tasks
import extra/tui

// `screen` is a terminal emulator, which plays the program's output.
type Game { child: exec.Child, screen: tui.Pane }

fn Game.start() -> Game {
  program = settings.program("PROGRAM") else panic("PROGRAM isn't set")
  options = exec.Start {
    input: :terminal,
    output: :terminal,
    rows: 24,
    columns: 80,
    input_permit: exec.any_input(),
    // It saves in the script's empty folder.
    settings: [exec.EnvVar { name: "HOME", value: "." }],
  }

  :started(child) = exec.start(program, options) else panic("it didn't start")
  var game = Game { child, screen: tui.Pane.new(80, 24, 0) }
  game.wait_for("Who Crosses First")
  game
}

fn Game.send(self, keys: Str) {
  terminal = Exec.stream(@child, :input) else panic("it has no terminal")
  terminal.add(keys.bytes)
}

// Returns none once the program has ended, or if it's silent for this long.
fn Game.output(self, patience: Duration = 10s) -> List<u8>? {
  terminal = Exec.stream(@child, :input) else panic("it has no terminal")
  tasks.limit_waits(patience, () => terminal.next()) catch _ { none }
}

fn Game.wait_for(edit self, text: Str, patience: Duration = 10s) {
  while not @screen.frame(0).text().contains(text) {
    output = @output(patience)
    _ = @screen.push(output else panic("it didn't show {text}, but {@screen.frame(0).text()}"))
  }
}

fn Game.press(edit self, keys: Str, text: Str) {
  @send(keys)
  @wait_for(text)
}

fn Game.quit(self) {
  @send("q")

  // Read to the end, since it can't end while the terminal's buffer is full.
  while @output() is not none {}
  if not exec.wait_for_end(@child) is :exited(0) { panic("it didn't end cleanly") }
}

fn play_a_crush() {
  var game = Game.start()
  game.press("\r f", "6/1800 across")

  // The Chute has the largest herd, and its crush makes the longest replay.
  game.press("m\x1b[B\x1b[B\rn", "A crush:")
  game.press("w", "when the flood came")
  game.wait_for("Jams: 5,173 sweeps")
  game.press("c", "6.5s paused")
  game.quit()
}

fn play_thirty_days() {
  var game = Game.start()
  game.press("\x1b[B\x1b[B\rKkkk", "Steep far bank")
  for round in 1..=15 {
    game.press("renrxn", "branch {2 * round}")
    game.wait_for("A crush: 5,173")
  }

  game.quit()
  if io.read(".who-crosses-first").size >= 100_000 { panic("the file is too large") }
}

fn come_back_to_thirty_days() {
  began = Clock.monotonic()
  var game = Game.start()
  if Clock.monotonic() - began > 1s { panic("the menu took over a second") }
  game.press("\r", "Opening…")
  game.wait_for("A crush: 5,173 sweeps out of jams.", patience: 120s)
  game.wait_for("branch 30")
  game.wait_for("97.1s paused")
  game.send("b")
  game.wait_for("Branch 29, from 28 at 0.0s: 0 paths, 1 eased bank, 0 patches", patience: 60s)
  game.wait_for("2,047 across and 4,097 sweeps out of jams by 97.1s.")
  game.quit()
}

// The file that's left is the very one that two days make, so it opens just as fast.
fn forget_all_but_two_days() {
  var game = Game.start()
  game.press("\rb", "Branch 30,")
  game.send("dy".repeat(28))
  game.quit()
  left = io.read(".who-crosses-first")

  game = Game.start()
  game.press("\r", "A crush: 5,173 sweeps out of jams.")
  game.wait_for("branch 2 ")
  game.wait_for("97.1s paused")
  game.quit()

  io.remove(".who-crosses-first")
  game = Game.start()
  game.press("\x1b[B\x1b[B\rKkkkrenrxn", "A crush: 5,173")
  game.quit()
  if io.read(".who-crosses-first") != left { panic("the forgotten days left something behind") }
}

// Goes from the menu to the bank. The help shows only once the river is open.
fn Game.time_opening(edit self) -> Duration {
  began = Clock.monotonic()
  @send("\r?")
  @wait_for("Each dot is one animal", patience: 120s)
  taken = Clock.monotonic() - began
  @press("?", "work left")
  taken
}

// Thirty branches leave the first at 88.0s. Without it, they mustn't each be run from dawn.
fn forget_a_parent_of_thirty() {
  var game = Game.start()
  game.press("\rJJHHHHn", "Fizzled:")
  for number in 2..=31 { game.press("b\x1b[H\r[gl", "branch {number}") }
  game.quit()

  game = Game.start()
  with_parent = game.time_opening()
  game.press("b\x1b[Hdy", "Branch 2: 0 paths, 0 eased banks, 1 patch")
  game.quit()

  game = Game.start()
  if game.time_opening() > with_parent * 3 + 1s { panic("forgetting made it slower to open") }
  game.wait_for("branch 30")
  game.wait_for("88.0s paused")
  game.quit()
}

fn main() {
  play_a_crush()
  io.remove(".who-crosses-first")
  play_thirty_days()
  come_back_to_thirty_days()
  forget_all_but_two_days()
  io.remove(".who-crosses-first")
  forget_a_parent_of_thirty()
}
