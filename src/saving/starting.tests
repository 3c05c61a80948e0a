// Which file the game starts on, and when it refuses one.
import server/scenarios { becomes_true, read_file_bytes, run_command, start_command, write_file }
import /src/app { App }
import /src/diary { SavedBranch }
import /src/main
import /src/rivers
import /src/saved_game
import ./machine { at_home, expect_refusal, home_file, press, quit, screen, start }

test "--no-save starts anew, and leaves the home folder's file alone" with scenarios {
  at_home(() => {
    write_file(home_file, "hello")
    game = start("--no-save")
    press(game, "\rp", "work left 9")
    quit(game)
    expect read_file_bytes(home_file) == "hello".bytes
    expect run_command("--no-save --save game").exit_code == 2
  })
}

test "it doesn't start without a folder for the file" with scenarios {
  scenarios.run(main.main, autostart: false, () => {
    expect_refusal("--save d/game", "can't use d/game: its folder is missing")
    expect_refusal("", "there's no home folder for .who-crosses-first, so name a file with --save")
    quit(start("--no-save"))
  })
}

test "a file that isn't a whole saved game is refused, and left as it was" with scenarios {
  at_home(() => {
    game = start()
    press(game, "\rplp", "work left 8")
    quit(game)
    whole = read_file_bytes(home_file) else panic("it was saved")
    var changed = copy whole
    changed[whole.size - 9] ^= 1
    other = App.new(rivers.all[..3]).saved().encode(saved_game.fingerprint(rivers.all[..3]))
    bad: List<(List<u8>, Str)> = [
      (copy whole[..whole.size / 2], "it's been cut short or changed"),
      (changed, "it's been cut short or changed"),
      ([], "it's empty"),
      (copy "hello".bytes, "it isn't a saved game"),
      (other, "it was saved by a version whose rivers or herds differ"),
    ]

    for (contents, reason) in bad {
      write_file(home_file, contents)
      expect_refusal("", "can't use {home_file}: {reason}")
      expect read_file_bytes(home_file) == contents
    }
  })
}

test "a forged win ends the game when it's opened, and the file is left alone" with scenarios {
  at_home(() => {
    var forged = App.new(rivers.all).saved()
    forged.diaries[0].branches[0] = SavedBranch { fork: none, works: [], end: 5, outcome: :carried }
    contents = forged.encode(saved_game.fingerprint(rivers.all))
    write_file(home_file, contents)
    game = start()
    game.type_text("\rlp")
    expect game.wait_for_exit(2s) == 1 and read_file_bytes(home_file) == contents
    expect game.terminal_output().contains("its days don't come out as it says they did")
  })
}

test "of several games that start at once on one file, just one runs" with scenarios {
  at_home(() => simulate(only: [], () => {
    games = List.filled_by(3, _ => start_command("", has_terminal: true))
    expect becomes_true(60s, () => games.count(game => game.exit_code() == 1) == 2)
    expect games.count(game => game.terminal_output().contains("it's in use by another game")) == 2
    expect becomes_true(60s, () => games.any(game => screen(game).contains("Who Crosses First")))
  }))
}

test "keys that are typed while a river opens reach its bank" with scenarios {
  at_home(() => {
    game = start("--save game")
    press(game, "\r]]]p", "work left 9")
    quit(game)
    expect read_file_bytes(home_file) is none
    again = start("--save game")
    press(again, "\rlp", "work left 8")
    expect again.terminal_output().contains("Opening…") and not screen(again).contains("Opening")
  })
}
