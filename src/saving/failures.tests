// What the game does and shows when a save fails.
import io
import server/scenarios { HostProcess, main_host, wait }
import /src/playing { down, escape, message_row, up }
import ./machine { at_home, expect_refusal, make_folder, press, quit, remove_folder, screen, start }

// A game that has done one piece of work with its folder there, and one with it gone.
fn start_and_lose_folder() -> HostProcess {
  make_folder()
  game = start("--save d/game")
  press(game, "\rp", "work left 9")
  remove_folder()
  press(game, "lp", "work left 8")
  expect message_row(screen(game)) == "Not saved: its folder is missing."
  game
}

// Between them, these reach every screen, and none of them makes the game save.
const idle_keys: List<Text> = ["\r", escape, up, "?", "b", "d", "m", "w", "v", "[", "z"]
type IdleKey = Int where 0 <= it < 11

fn is_row_of_keys(line: Str) -> Bool {
  ["p path  e ease", "esc back", "enter play"].any(hint => line.contains(hint))
}

test "a save that fails says so, and the next that works has everything" with scenarios {
  at_home(() => {
    game = start_and_lose_folder()
    make_folder()
    press(game, "kkhhe", "work left 6")
    expect not screen(game).contains("Not saved")
    expect_refusal("--save d/game", "can't use d/game: it's in use by another game")
    if each(true, false) { quit(game) } else { game.signal(:kill) }
    press(start("--save d/game"), "\r", "work left 6")
  })
}

test "a failed save comes before a new branch or a verdict, until the next key" with scenarios {
  set_time_limit(120s)
  at_home(() => {
    game = start_and_lose_folder()
    press(game, "]rx", "branch 2")
    expect message_row(screen(game)).starts_with("Not saved:")
    press(game, "n", "in flood")
    expect message_row(screen(game)).starts_with("Not saved:")
    press(game, "l", "Fizzled:")
  })
}

test "if the save on leaving fails, it says so once the screen is put back" with scenarios {
  (key, code) = each(("q", 1), ("\x03", 130))
  at_home(() => {
    game = start_and_lose_folder()
    game.type_text(key)
    expect game.wait_for_exit(2s) == code
    (_, some(after)) =
      game.terminal_output().cut_text("\x1b[?1049l") else panic("it left the screen")
    expect after.contains("who-crosses-first: not saved to d/game: its folder is missing")
  })
}

test "NOT SAVED stays on every screen until a save works" with scenarios {
  set_time_limit(120s)
  at_home(() => {
    make_folder()
    game = start("--save d/game")
    main_host().run_function(() => io.rename("d", "away"))
    press(game, "\rp", "Not saved: its folder is missing.")
    expect screen(game).contains("NOT SAVED")
    game.type_text(" ")
    wait(2s)
    expect screen(game).contains("NOT SAVED") and not screen(game).contains("Not saved:")
    for (keys, text) in [
      ("nl", "Fizzled: 1,391 of 2,000 got across."),
      ("w", "Crossing "),
      ("wb", "Branches of the day"),
      ("bm", "Who Crosses First"),
    ] {
      press(game, keys, text)
      expect screen(game).contains("NOT SAVED")
    }

    main_host().run_function(() => io.rename("away", "d"))
    press(game, "\rrp", "branch 2")
    expect screen(game).contains("work left 8") and not screen(game).contains("NOT SAVED")
    quit(game)
  })
}

// The twin is given the same keys, and has no save to fail.
test "whatever is pressed, the screen says if the last save failed, and hides only keys for it" (
  is_mended: Bool,
  keys: List<IdleKey>,
) with scenarios {
  set_time_limit(120s)
  at_home(() => {
    (game, twin) = (start_and_lose_folder(), start("--no-save"))
    press(twin, "\rplp", "work left 8")
    if is_mended { make_folder() }
    for player in [game, twin] { press(player, "lp]]]z", "6.0s") }
    for key in keys.first_items(12) {
      for player in [game, twin] { player.type_text(idle_keys[key]) }
      wait(200ms)
      (shown, usual) = (screen(game), screen(twin))
      expect shown.contains("NOT SAVED") == not is_mended
      for row, line in usual.lines() {
        expect shown.lines()[row] == line or (not is_mended and is_row_of_keys(line))
      }
    }
  })
}

test "a failed save is shown while a river opens, and on a terminal that's too small"
    with scenarios {
  at_home(() => {
    make_folder()
    first = start("--save d/game")
    press(first, "\r]m{down}\r", "2200 wait")
    quit(first)
    game = start("--save d/game")
    remove_folder()
    press(game, "\rjg", "Not saved:")
    press(game, "m{up}\r", "2.0s paused")
    (_, some(after)) = game.terminal_output().cut_text("Opening…") else panic("it was shelved")
    expect after.cut_text("The First Six").0.contains("NOT SAVED")
    game.resize(60, 20)
    press(game, "", "needs a terminal")
    expect screen(game).contains("NOT SAVED")
  })
}
