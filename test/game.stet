// Types into the built program, PROGRAM, on a terminal of its own. The scripts share this.
import exec
import settings
import tasks
import extra/tui

// `screen` is a terminal emulator, which plays the program's output.
pub type Game { child: exec.Child, screen: tui.Pane }

pub fn Game.start() -> Game {
  program = settings.program("PROGRAM") else panic("PROGRAM isn't set")
  options = exec.Start {
    input: :terminal,
    output: :terminal,
    rows: 24,
    columns: 80,
    input_permit: exec.any_input(),
    // It saves in the script's empty folder.
    settings: [exec.EnvVar { name: "HOME", value: "." }],
  }

  :started(child) = exec.start(program, options) else panic("it didn't start")
  var game = Game { child, screen: tui.Pane.new(80, 24, 0) }
  game.wait_for("Who Crosses First")
  game
}

pub fn Game.send(self, keys: Str) {
  terminal = Exec.stream(@child, :input) else panic("it has no terminal")
  terminal.add(keys.bytes)
}

// Returns none once the program has ended, or if it's silent for this long.
fn Game.output(self, patience: Duration = 10s) -> List<u8>? {
  terminal = Exec.stream(@child, :input) else panic("it has no terminal")
  tasks.limit_waits(patience, () => terminal.next()) catch _ { none }
}

pub fn Game.wait_for(edit self, text: Str, patience: Duration = 10s) {
  while not @screen.frame(0).text().contains(text) {
    output = @output(patience)
    _ = @screen.push(output else panic("it didn't show {text}, but {@screen.frame(0).text()}"))
  }
}

// Waits half a second after each key. It goes on reading, so that a full terminal never holds the
// program up.
pub fn Game.type_slowly(edit self, keys: [Str]) {
  for key in keys {
    @send(key)
    end = Clock.monotonic() + 500ms
    while Clock.monotonic() < end and @output(end - Clock.monotonic()) is some(output) {
      _ = @screen.push(output)
    }
  }
}

pub fn Game.press(edit self, keys: Str, text: Str) {
  @send(keys)
  @wait_for(text)
}

pub fn Game.quit(self, patience: Duration = 10s) {
  @send("q")

  // Read to the end, since it can't end while the terminal's buffer is full.
  while @output(patience) is not none {}
  ending = tasks.limit_waits(10s, () => exec.wait_for_end(@child))
  if ending is not :exited(0) { panic("it didn't end cleanly") }
}

// Goes from the menu to the bank. The help shows only once the river is open.
pub fn Game.time_opening(edit self) -> Duration {
  began = Clock.monotonic()
  @send("\r?")
  @wait_for("Each dot is one animal", patience: 120s)
  taken = Clock.monotonic() - began
  @press("?", "work left")
  taken
}
