// These tests run main as processes of a simulated machine, which share its disk.
import io
import extra/tui
import server/scenarios {
  HostProcess, becomes_true, main_host, read_file_bytes, run_command, start_command, write_file,
  set_disk_fault, wait,
}
import ./app { App }
import ./diary { SavedBranch }
import ./main
import ./playing {
  dearer_win, down, escape, fizzle_then_win, message_row, second_row, up, winning_work,
}
import ./rivers
import ./saved_game

const home_file = "/here/.who-crosses-first"

fn at_home(scene: fn()) {
  scenarios.run(main.main, autostart: false, settings: ["HOME=/here"], scene)
}

fn screen(game: HostProcess) -> Text {
  var pane = tui.Pane.new(80, 24, 0)
  _ = pane.push(game.terminal_output().bytes)
  pane.frame(0).text()
}

// Types the keys, and waits for the screen to show the text.
fn press(game: HostProcess, keys: Str, expected: Str) {
  game.type_text(keys)
  _ = becomes_true(2s, () => screen(game).contains(expected))
  expect screen(game).contains(expected)
}

fn start(arguments: Str = "") -> HostProcess {
  game = start_command(arguments, has_terminal: true)
  press(game, "", "Who Crosses First")
  game
}

fn quit(game: HostProcess) {
  game.type_text("q")
  expect game.wait_for_exit(2s) == 0
}

// It says just this, and never takes the screen.
fn expect_refusal(arguments: Str, line: Str) {
  game = start_command(arguments, has_terminal: true)
  expect game.wait_for_exit(2s) == 1
  expect game.terminal_output().trim() == "who-crosses-first: {line}"
}

type Exit = q | ctrl_c | sigterm | hangup | end_of_input

test "however I leave, I come back to the same moment and the same tile" with scenarios {
  exit = each(Exit.all)
  at_home(() => {
    game = start()
    press(game, "\r]]][kk", "4.0s")
    match exit {
      :q => game.type_text("q")
      :ctrl_c => game.type_text("\x03")
      :sigterm => game.signal(:term)
      :hangup => game.signal(:hup)
      :end_of_input => game.close_input()
    }

    expect game.wait_for_exit(2s) is not none and read_file_bytes(home_file) is not none
    again = start()
    press(again, "\r", "4.0s")
    press(again, "b", "by 6.0s")
    press(again, "bhhe", "This starts a new branch")
  })
}

test "keys that are typed while a river opens reach its bank" with scenarios {
  at_home(() => {
    game = start("--save game")
    press(game, "\r]]]p", "work left 9")
    quit(game)
    expect read_file_bytes(home_file) is none
    again = start("--save game")
    press(again, "\rlp", "work left 8")
    expect again.terminal_output().contains("Opening…") and not screen(again).contains("Opening")
  })
}

test "a file that isn't a whole saved game is refused, and left as it was" with scenarios {
  at_home(() => {
    game = start()
    press(game, "\rplp", "work left 8")
    quit(game)
    whole = read_file_bytes(home_file) else panic("it was saved")
    var changed = copy whole
    changed[whole.size - 9] ^= 1
    other = App.new(rivers.all[..3]).saved().encode(saved_game.fingerprint(rivers.all[..3]))
    bad: List<(List<u8>, Str)> = [
      (copy whole[..whole.size / 2], "it's been cut short or changed"),
      (changed, "it's been cut short or changed"),
      ([], "it's empty"),
      (copy "hello".bytes, "it isn't a saved game"),
      (other, "it was saved by a version whose rivers or herds differ"),
    ]

    for (contents, reason) in bad {
      write_file(home_file, contents)
      expect_refusal("", "can't use {home_file}: {reason}")
      expect read_file_bytes(home_file) == contents
    }
  })
}

test "--no-save starts anew, and leaves the home folder's file alone" with scenarios {
  at_home(() => {
    write_file(home_file, "hello")
    game = start("--no-save")
    press(game, "\rp", "work left 9")
    quit(game)
    expect read_file_bytes(home_file) == "hello".bytes
    expect run_command("--no-save --save game").exit_code == 2
  })
}

test "it doesn't start without a folder for the file" with scenarios {
  scenarios.run(main.main, autostart: false, () => {
    expect_refusal("--save d/game", "can't use d/game: its folder is missing")
    expect_refusal("", "there's no home folder for .who-crosses-first, so name a file with --save")
    quit(start("--no-save"))
  })
}

test "of several games that start at once on one file, just one runs" with scenarios {
  at_home(() => simulate(only: [], () => {
    games = List.filled_by(3, _ => start_command("", has_terminal: true))
    expect becomes_true(60s, () => games.count(game => game.exit_code() == 1) == 2)
    expect games.count(game => game.terminal_output().contains("it's in use by another game")) == 2
    expect becomes_true(60s, () => games.any(game => screen(game).contains("Who Crosses First")))
  }))
}

test "a forged win ends the game when it's opened, and the file is left alone" with scenarios {
  at_home(() => {
    var forged = App.new(rivers.all).saved()
    forged.diaries[0].branches[0] = SavedBranch { fork: none, works: [], end: 5, outcome: :carried }
    contents = forged.encode(saved_game.fingerprint(rivers.all))
    write_file(home_file, contents)
    game = start()
    game.type_text("\rlp")
    expect game.wait_for_exit(2s) == 1 and read_file_bytes(home_file) == contents
    expect game.terminal_output().contains("its days don't come out as it says they did")
  })
}

test "a second game is refused, but a killed one has saved its work and doesn't hold the file"
    with scenarios {
  at_home(() => {
    first = start()
    press(first, "\rplp", "work left 8")
    expect_refusal("", "can't use {home_file}: it's in use by another game")
    first.signal(:kill)
    press(start(), "\r", "work left 8")
  })
}

test "a killed game has saved the verdict that it showed" with scenarios {
  set_time_limit(120s)
  at_home(() => {
    first = start()
    press(first, "\r{winning_work}n", "Carried!")
    first.signal(:kill)
    press(start(), "", "Carried with 4 work")
  })
}

// How much work the screen says has been spent at The First Six.
fn spent(game: HostProcess) -> Int {
  (_, some(rest)) = screen(game).cut_text("work left ") else panic("it has a header")
  10 - (rest.words().first()?.to_int() else panic("it's a number"))
}

test "wherever a kill or a power cut falls in a save, the file has all the work that was shown"
    with scenarios {
  (pause, is_power_cut) = (each(0..12), each(false, true))
  at_home(() => {
    first = start()
    press(first, "\rp", "work left 9")
    set_disk_fault(:slow(10ms))
    first.type_text("lp")
    wait(5ms + 10ms * pause)
    shown = spent(first)
    if is_power_cut { scenarios.power_loss() } else { first.signal(:kill) }
    set_disk_fault(:ok)
    expect shown <= spent(start()) <= 2
  })
}

fn make_folder() { main_host().run_function(() => io.make_folders("d")) }

fn remove_folder() { main_host().run_function(() => io.remove_tree("d")) }

// A game that has done one piece of work with its folder there, and one with it gone.
fn start_and_lose_folder() -> HostProcess {
  make_folder()
  game = start("--save d/game")
  press(game, "\rp", "work left 9")
  remove_folder()
  press(game, "lp", "work left 8")
  expect message_row(screen(game)) == "Not saved: its folder is missing."
  game
}

test "a save that fails says so, and the next that works has everything" with scenarios {
  at_home(() => {
    game = start_and_lose_folder()
    make_folder()
    press(game, "kkhhe", "work left 6")
    expect not screen(game).contains("Not saved")
    expect_refusal("--save d/game", "can't use d/game: it's in use by another game")
    if each(true, false) { quit(game) } else { game.signal(:kill) }
    press(start("--save d/game"), "\r", "work left 6")
  })
}

test "a failed save comes before a new branch or a verdict, until the next key" with scenarios {
  set_time_limit(120s)
  at_home(() => {
    game = start_and_lose_folder()
    press(game, "]rx", "branch 2")
    expect message_row(screen(game)).starts_with("Not saved:")
    press(game, "n", "in flood")
    expect message_row(screen(game)).starts_with("Not saved:")
    press(game, "l", "Fizzled:")
  })
}

test "if the save on leaving fails, it says so once the screen is put back" with scenarios {
  (key, code) = each(("q", 1), ("\x03", 130))
  at_home(() => {
    game = start_and_lose_folder()
    game.type_text(key)
    expect game.wait_for_exit(2s) == code
    (_, some(after)) =
      game.terminal_output().cut_text("\x1b[?1049l") else panic("it left the screen")
    expect after.contains("who-crosses-first: not saved to d/game: its folder is missing")
  })
}

test "a signal doesn't wait behind keys that were typed ahead" with scenarios {
  at_home(() => {
    game = start()
    press(game, "\r]]", "4.0s")
    set_disk_fault(:slow(10ms))
    game.type_text("px".repeat(200))
    wait(1s)
    game.signal(:term)
    expect game.wait_for_exit(2s) is not none and read_file_bytes("{home_file}.lock") is none
    set_disk_fault(:ok)
    press(start(), "\r", "4.0s")
  })
}

fn branch_count(game: HostProcess) -> Int { screen(game).count("Branch ") }

test "a forgotten branch doesn't come back after a kill" with scenarios {
  set_time_limit(120s)
  at_home(() => {
    first = start()
    press(first, "\r{fizzle_then_win}{dearer_win}bd", "Forget branch 3?")
    press(first, "yb", "76.2s paused")
    first.signal(:kill)
    again = start()
    press(again, "\rb", "Branches of the day")
    expect branch_count(again) == 2
  })
}

test "wherever a kill or a power cut falls, a branch that was shown to be gone stays gone"
    with scenarios {
  (pause, is_power_cut) = (each(0..12), each(false, true))
  at_home(() => {
    first = start()
    press(first, "\r.,pbd", "Forget branch 2?")
    set_disk_fault(:slow(10ms))
    first.type_text("y")
    wait(5ms + 10ms * pause)
    shown = branch_count(first)
    if pause == 11 { expect shown == 1 }  // The last pause outlasts the save.
    if is_power_cut { scenarios.power_loss() } else { first.signal(:kill) }
    set_disk_fault(:ok)
    again = start()
    press(again, "\rb", "Branch 1: 0 paths")
    expect branch_count(again) <= shown
  })
}

test "a branch is forgotten even if the save fails, and the second row says so" with scenarios {
  set_time_limit(120s)
  at_home(() => {
    make_folder()
    game = start("--save d/game")
    press(game, "\r{fizzle_then_win}", "Carried!")
    remove_folder()
    press(game, "bdy", "Not saved:")
    expect second_row(screen(game)) == "Not saved: its folder is missing."
    expect branch_count(game) == 1
    press(game, "z", "Rewind and change the bank")
    make_folder()
    quit(game)
    again = start("--save d/game")
    press(again, "\r", "Fizzled: 6 of 2,000 got across.")
    expect not screen(again).lines()[0].contains("branch")
  })
}

fn saved_bytes() -> List<u8> { read_file_bytes("s") else panic("it was saved") }

test "a backup that's put back during play is left alone" with scenarios {
  set_time_limit(120s)
  is_from_this_run = each(false, true)
  at_home(() => {
    var game = start("--save s")
    press(game, "\r{fizzle_then_win}", "Carried!")
    if not is_from_this_run {
      quit(game)
      game = start("--save s")
      press(game, "\r", "Carried!")
    }

    backup = saved_bytes()
    press(game, "bd", "Forget branch 2?")
    press(game, "y", "Rewind and change the bank")
    if is_from_this_run {
      write_file("s", backup)
    } else {
      write_file("bak", backup)
      main_host().run_function(() => io.rename("bak", "s"))
    }

    game.type_text("q")
    expect game.wait_for_exit(2s) == 1 and saved_bytes() == backup
    expect game.terminal_output().contains("not saved to s: something else has changed it")
    press(start("--save s"), "", "Carried with 4 work")
  })
}

test "an identical copy of the file is no change, and a missing one is made again" with scenarios {
  at_home(() => {
    game = start("--save s")
    press(game, "\rp", "work left 9")
    write_file("copy", saved_bytes())
    main_host().run_function(() => io.rename("copy", "s"))
    press(game, "lp", "work left 8")
    main_host().run_function(() => io.remove("s"))
    press(game, "lp", "work left 7")
    quit(game)
    expect not game.terminal_output().lower_ascii().contains("not saved")
    press(start("--save s"), "\r", "work left 7")
  })
}

test "wherever in a save a backup is put back, it's left alone" with scenarios {
  pause = each(0..12)
  at_home(() => {
    game = start("--save s")
    press(game, "\rp", "work left 9")
    backup = saved_bytes()
    press(game, "lp", "work left 8")
    set_disk_fault(:slow(10ms))
    game.type_text("lp")
    wait(5ms + 10ms * pause)
    write_file("s", backup)
    game.type_text("q")
    expect game.wait_for_exit(2s) == 1 and saved_bytes() == backup
  })
}

test "NOT SAVED stays on every screen until a save works" with scenarios {
  set_time_limit(120s)
  at_home(() => {
    make_folder()
    game = start("--save d/game")
    main_host().run_function(() => io.rename("d", "away"))
    press(game, "\rp", "Not saved: its folder is missing.")
    expect screen(game).contains("NOT SAVED")
    game.type_text(" ")
    wait(2s)
    expect screen(game).contains("NOT SAVED") and not screen(game).contains("Not saved:")
    for (keys, text) in [
      ("nl", "Fizzled: 1,391 of 2,000 got across."),
      ("w", "Crossing "),
      ("wb", "Branches of the day"),
      ("bm", "Who Crosses First"),
    ] {
      press(game, keys, text)
      expect screen(game).contains("NOT SAVED")
    }

    main_host().run_function(() => io.rename("away", "d"))
    press(game, "\rrp", "branch 2")
    expect screen(game).contains("work left 8") and not screen(game).contains("NOT SAVED")
    quit(game)
  })
}

// Between them, these reach every screen, and none of them makes the game save.
const idle_keys: List<Text> = ["\r", escape, up, "?", "b", "d", "m", "w", "v", "[", "z"]
type IdleKey = Int where 0 <= it < 11

fn is_row_of_keys(line: Str) -> Bool {
  ["p path  e ease", "esc back", "enter play"].any(hint => line.contains(hint))
}

// The twin is given the same keys, and has no save to fail.
test "whatever is pressed, the screen says if the last save failed, and hides only keys for it" (
  is_mended: Bool,
  keys: List<IdleKey>,
) with scenarios {
  set_time_limit(120s)
  at_home(() => {
    (game, twin) = (start_and_lose_folder(), start("--no-save"))
    press(twin, "\rplp", "work left 8")
    if is_mended { make_folder() }
    for player in [game, twin] { press(player, "lp]]]z", "6.0s") }
    for key in keys.first_items(12) {
      for player in [game, twin] { player.type_text(idle_keys[key]) }
      wait(200ms)
      (shown, usual) = (screen(game), screen(twin))
      expect shown.contains("NOT SAVED") == not is_mended
      for row, line in usual.lines() {
        expect shown.lines()[row] == line or (not is_mended and is_row_of_keys(line))
      }
    }
  })
}

test "a failed save is shown while a river opens, and on a terminal that's too small"
    with scenarios {
  at_home(() => {
    make_folder()
    first = start("--save d/game")
    press(first, "\r]m{down}\r", "2200 wait")
    quit(first)
    game = start("--save d/game")
    remove_folder()
    press(game, "\rjg", "Not saved:")
    press(game, "m{up}\r", "2.0s paused")
    (_, some(after)) = game.terminal_output().cut_text("Opening…") else panic("it was shelved")
    expect after.cut_text("The First Six").0.contains("NOT SAVED")
    game.resize(60, 20)
    press(game, "", "needs a terminal")
    expect screen(game).contains("NOT SAVED")
  })
}
