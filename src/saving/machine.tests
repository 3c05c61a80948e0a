// Runs main as processes of a simulated machine, which share its disk. The tests in this folder do
// all their playing that way.
import io
import extra/tui
import server/scenarios { HostProcess, becomes_true, main_host, start_command }
import /src/main

pub const home_file = "/here/.who-crosses-first"

pub fn at_home(scene: fn()) {
  scenarios.run(main.main, autostart: false, settings: ["HOME=/here"], scene)
}

pub fn screen(game: HostProcess) -> Text {
  var pane = tui.Pane.new(80, 24, 0)
  _ = pane.push(game.terminal_output().bytes)
  pane.frame(0).text()
}

// Types the keys, and waits for the screen to show the text.
pub fn press(game: HostProcess, keys: Str, expected: Str) {
  game.type_text(keys)
  _ = becomes_true(2s, () => screen(game).contains(expected))
  expect screen(game).contains(expected)
}

pub fn start(arguments: Str = "") -> HostProcess {
  game = start_command(arguments, has_terminal: true)
  press(game, "", "Who Crosses First")
  game
}

pub fn quit(game: HostProcess) {
  game.type_text("q")
  expect game.wait_for_exit(2s) == 0
}

// It says just this, and never takes the screen.
pub fn expect_refusal(arguments: Str, line: Str) {
  game = start_command(arguments, has_terminal: true)
  expect game.wait_for_exit(2s) == 1
  expect game.terminal_output().trim() == "who-crosses-first: {line}"
}

pub fn make_folder() { main_host().run_function(() => io.make_folders("d")) }

pub fn remove_folder() { main_host().run_function(() => io.remove_tree("d")) }
