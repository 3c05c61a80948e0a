// The game never writes over what something else has put in its file.
import io
import server/scenarios { main_host, read_file_bytes, set_disk_fault, wait, write_file }
import /src/playing { fizzle_then_win }
import ./machine { at_home, press, quit, start }

fn saved_bytes() -> List<u8> { read_file_bytes("s") else panic("it was saved") }

test "a backup that's put back during play is left alone" with scenarios {
  set_time_limit(120s)
  is_from_this_run = each(false, true)
  at_home(() => {
    var game = start("--save s")
    press(game, "\r{fizzle_then_win}", "Carried!")
    if not is_from_this_run {
      quit(game)
      game = start("--save s")
      press(game, "\r", "Carried!")
    }

    backup = saved_bytes()
    press(game, "bd", "Forget branch 2?")
    press(game, "y", "Rewind and change the bank")
    if is_from_this_run {
      write_file("s", backup)
    } else {
      write_file("bak", backup)
      main_host().run_function(() => io.rename("bak", "s"))
    }

    game.type_text("q")
    expect game.wait_for_exit(2s) == 1 and saved_bytes() == backup
    expect game.terminal_output().contains("not saved to s: something else has changed it")
    press(start("--save s"), "", "Carried with 4 work")
  })
}

test "wherever in a save a backup is put back, it's left alone" with scenarios {
  pause = each(0..12)
  at_home(() => {
    game = start("--save s")
    press(game, "\rp", "work left 9")
    backup = saved_bytes()
    press(game, "lp", "work left 8")
    set_disk_fault(:slow(10ms))
    game.type_text("lp")
    wait(5ms + 10ms * pause)
    write_file("s", backup)
    game.type_text("q")
    expect game.wait_for_exit(2s) == 1 and saved_bytes() == backup
  })
}

test "an identical copy of the file is no change, and a missing one is made again" with scenarios {
  at_home(() => {
    game = start("--save s")
    press(game, "\rp", "work left 9")
    write_file("copy", saved_bytes())
    main_host().run_function(() => io.rename("copy", "s"))
    press(game, "lp", "work left 8")
    main_host().run_function(() => io.remove("s"))
    press(game, "lp", "work left 7")
    quit(game)
    expect not game.terminal_output().lower_ascii().contains("not saved")
    press(start("--save s"), "\r", "work left 7")
  })
}
