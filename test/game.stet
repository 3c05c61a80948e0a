// Types into the built program, PROGRAM, on a terminal of its own. The scripts share this.
import exec
import io
import settings
import tasks
import extra/tui

pub const down = "\x1b[B"
pub const home = "\x1b[H"

// From the menu of a new game, these go to The Chute, which has the largest herd.
pub const to_the_chute = "{down}{down}\r"

// The bytes of the game's file.
pub type Save = List<u8>

const save_path = ".who-crosses-first"

// `screen` is a terminal emulator, which plays the program's output.
pub type Game { child: exec.Child, screen: tui.Pane }

// Starts with no saved game, whatever an earlier one has left.
pub fn Game.start() -> Game {
  io.remove(save_path)
  launch()
}

pub fn Game.resume(saved: Save) -> Game {
  io.save(save_path, saved)
  launch()
}

// However much is saved, the menu has to come at once.
pub fn Game.resume_within_a_second(saved: Save) -> Game {
  io.save(save_path, saved)
  began = Clock.monotonic()
  game = launch()
  if Clock.monotonic() - began > 1s { panic("the menu took over a second") }
  game
}

fn launch() -> Game {
  program = settings.program("PROGRAM") else panic("PROGRAM isn't set")
  options = exec.Start {
    input: :terminal,
    output: :terminal,
    rows: 24,
    columns: 80,
    input_permit: exec.any_input(),
    // It saves in the script's empty folder.
    settings: [exec.EnvVar { name: "HOME", value: "." }],
  }

  :started(child) = exec.start(program, options) else panic("it didn't start")
  var game = Game { child, screen: tui.Pane.new(80, 24, 0) }
  game.wait_for("Who Crosses First")
  game
}

pub fn Game.send(self, keys: Str) {
  terminal = Exec.stream(@child, :input) else panic("it has no terminal")
  terminal.add(keys.bytes)
}

// Returns none once the program has ended, or if it's silent for this long.
fn Game.output(self, patience: Duration = 10s) -> List<u8>? {
  terminal = Exec.stream(@child, :input) else panic("it has no terminal")
  tasks.limit_waits(patience, () => terminal.next()) catch _ { none }
}

pub fn Game.wait_for(edit self, text: Str, patience: Duration = 10s) {
  while not @screen.frame(0).text().contains(text) {
    output = @output(patience)
    _ = @screen.push(output else panic("it didn't show {text}, but {@screen.frame(0).text()}"))
  }
}

// Waits half a second after each key. It goes on reading, so that a full terminal never holds the
// program up.
pub fn Game.type_slowly(edit self, keys: [Str]) {
  for key in keys {
    @send(key)
    end = Clock.monotonic() + 500ms
    while Clock.monotonic() < end and @output(end - Clock.monotonic()) is some(output) {
      _ = @screen.push(output)
    }
  }
}

pub fn Game.press(edit self, keys: Str, text: Str) {
  @send(keys)
  @wait_for(text)
}

// Returns what the game has saved.
pub fn Game.quit(self, patience: Duration = 10s) -> Save {
  @send("q")

  // Read to the end, since it can't end while the terminal's buffer is full.
  while @output(patience) is not none {}
  ending = tasks.limit_waits(10s, () => exec.wait_for_end(@child))
  if ending is not :exited(0) { panic("it didn't end cleanly") }
  io.read(save_path)
}

// Goes from the menu to the bank. The help shows only once the river is open.
pub fn Game.time_opening(edit self) -> Duration {
  began = Clock.monotonic()
  @send("\r?")
  @wait_for("Each dot is one animal", patience: 120s)
  taken = Clock.monotonic() - began
  @press("?", "work left")
  taken
}
