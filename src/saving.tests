// These tests run main as processes of a simulated machine, which share its disk.
import extra/tui
import server/scenarios {
  HostProcess, becomes_true, main_host, read_file_bytes, run_command, start_command, write_file,
}
import ./app { App }
import ./diary { Try }
import ./main
import ./rivers
import ./saved_game

const home_file = "/here/.who-crosses-first"

fn at_home(scene: fn()) {
  scenarios.run(main.main, autostart: false, settings: ["HOME=/here"], scene)
}

fn screen(game: HostProcess) -> Text {
  var pane = tui.Pane.new(80, 24, 0)
  _ = pane.push(game.terminal_output().bytes)
  pane.frame(0).text()
}

// Types the keys, and waits for the screen to show the text.
fn press(game: HostProcess, keys: Str, expected: Str) {
  game.type_text(keys)
  _ = becomes_true(2s, () => screen(game).contains(expected))
  expect screen(game).contains(expected)
}

fn start(arguments: Str = "") -> HostProcess {
  game = start_command(arguments, has_terminal: true)
  press(game, "", "Who Crosses First")
  game
}

fn quit(game: HostProcess) {
  game.type_text("q")
  expect game.wait_for_exit(2s) == 0
}

// It says just this, and never takes the screen.
fn expect_refusal(arguments: Str, line: Str) {
  game = start_command(arguments, has_terminal: true)
  expect game.wait_for_exit(2s) == 1
  expect game.terminal_output().trim() == "who-crosses-first: {line}"
}

type Exit = q | ctrl_c | sigterm | hangup | end_of_input

test "however I leave, I come back to the same moment and the same tile" with scenarios {
  exit = each(Exit.all)
  at_home(() => {
    game = start()
    press(game, "\r]]][kk", "4.0s")
    match exit {
      :q => game.type_text("q")
      :ctrl_c => game.type_text("\x03")
      :sigterm => game.signal(:term)
      :hangup => game.signal(:hup)
      :end_of_input => game.close_input()
    }

    expect game.wait_for_exit(2s) is not none and read_file_bytes(home_file) is not none
    again = start()
    press(again, "\r", "4.0s")
    press(again, "b", "by 6.0s")
    press(again, "bhhe", "This starts a new branch")
  })
}

test "keys that are typed while a river opens reach its bank" with scenarios {
  at_home(() => {
    game = start("--save game")
    press(game, "\r]]]p", "work left 9")
    quit(game)
    expect read_file_bytes(home_file) is none
    again = start("--save game")
    press(again, "\rlp", "work left 8")
    expect again.terminal_output().contains("Opening…") and not screen(again).contains("Opening")
  })
}

test "a file that isn't a whole saved game is refused, and left as it was" with scenarios {
  at_home(() => {
    game = start()
    press(game, "\rplp", "work left 8")
    quit(game)
    whole = read_file_bytes(home_file) else panic("it was saved")
    var changed = copy whole
    changed[whole.size - 9] ^= 1
    other = App.new(rivers.all[..3]).saved().encode(saved_game.fingerprint(rivers.all[..3]))
    bad: List<(List<u8>, Str)> = [
      (copy whole[..whole.size / 2], "it's been cut short or changed"),
      (changed, "it's been cut short or changed"),
      ([], "it's empty"),
      (copy "hello".bytes, "it isn't a saved game"),
      (other, "it was saved by a version whose rivers or herds differ"),
    ]

    for (contents, reason) in bad {
      write_file(home_file, contents)
      expect_refusal("", "can't use {home_file}: {reason}")
      expect read_file_bytes(home_file) == contents
    }
  })
}

test "--no-save starts anew, and leaves the home folder's file alone" with scenarios {
  at_home(() => {
    write_file(home_file, "hello")
    game = start("--no-save")
    press(game, "\rp", "work left 9")
    quit(game)
    expect read_file_bytes(home_file) == "hello".bytes
    expect run_command("--no-save --save game").exit_code == 2
  })
}

test "it doesn't start without a folder for the file" with scenarios {
  scenarios.run(main.main, autostart: false, () => {
    expect_refusal("--save d/game", "can't use d/game: its folder is missing")
    expect_refusal("", "there's no home folder for .who-crosses-first, so name a file with --save")
    quit(start("--no-save"))
  })
}

test "of several games that start at once on one file, just one runs" with scenarios {
  at_home(() => simulate(only: [], () => {
    games = List.filled_by(3, _ => start_command("", has_terminal: true))
    expect becomes_true(60s, () => games.count(game => game.exit_code() == 1) == 2)
    expect games.count(game => game.terminal_output().contains("it's in use by another game")) == 2
    expect becomes_true(60s, () => games.any(game => screen(game).contains("Who Crosses First")))
  }))
}

test "a forged win ends the game when it's opened, and the file is left alone" with scenarios {
  at_home(() => {
    var forged = App.new(rivers.all).saved()
    forged.days[0].tries[0] = Try { fork: none, works: [], end: 5, outcome: :carried }
    contents = forged.encode(saved_game.fingerprint(rivers.all))
    write_file(home_file, contents)
    game = start()
    game.type_text("\rlp")
    expect game.wait_for_exit(2s) == 1 and read_file_bytes(home_file) == contents
    expect game.terminal_output().contains("its days don't come out as it says they did")
  })
}
