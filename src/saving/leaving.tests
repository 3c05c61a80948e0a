// What's saved when the game ends: by a key, a signal, a kill or a power cut.
import server/scenarios { HostProcess, read_file_bytes, set_disk_fault, wait }
import /src/playing { winning_work }
import ./machine { at_home, expect_refusal, home_file, press, screen, start }

type Exit = q | ctrl_c | sigterm | hangup | end_of_input

// How much work the screen says has been spent at The First Six.
fn spent(game: HostProcess) -> Int {
  (_, some(rest)) = screen(game).cut_text("work left ") else panic("it has a header")
  10 - (rest.words().first()?.to_int() else panic("it's a number"))
}

test "however I leave, I come back to the same moment and the same tile" with scenarios {
  exit = each(Exit.all)
  at_home(() => {
    game = start()
    press(game, "\r]]][kk", "4.0s")
    match exit {
      :q => game.type_text("q")
      :ctrl_c => game.type_text("\x03")
      :sigterm => game.signal(:term)
      :hangup => game.signal(:hup)
      :end_of_input => game.close_input()
    }

    expect game.wait_for_exit(2s) is not none and read_file_bytes(home_file) is not none
    again = start()
    press(again, "\r", "4.0s")
    press(again, "b", "by 6.0s")
    press(again, "bhhe", "This starts a new branch")
  })
}

test "a signal doesn't wait behind keys that were typed ahead" with scenarios {
  at_home(() => {
    game = start()
    press(game, "\r]]", "4.0s")
    set_disk_fault(:slow(10ms))
    game.type_text("px".repeat(200))
    wait(1s)
    game.signal(:term)
    expect game.wait_for_exit(2s) is not none and read_file_bytes("{home_file}.lock") is none
    set_disk_fault(:ok)
    press(start(), "\r", "4.0s")
  })
}

test "a second game is refused, but a killed one has saved its work and doesn't hold the file"
    with scenarios {
  at_home(() => {
    first = start()
    press(first, "\rplp", "work left 8")
    expect_refusal("", "can't use {home_file}: it's in use by another game")
    first.signal(:kill)
    press(start(), "\r", "work left 8")
  })
}

test "a killed game has saved the verdict that it showed" with scenarios {
  set_time_limit(120s)
  at_home(() => {
    first = start()
    press(first, "\r{winning_work}n", "Carried!")
    first.signal(:kill)
    press(start(), "", "Carried with 4 work")
  })
}

test "wherever a kill or a power cut falls in a save, the file has all the work that was shown"
    with scenarios {
  (pause, is_power_cut) = (each(0..12), each(false, true))
  at_home(() => {
    first = start()
    press(first, "\rp", "work left 9")
    set_disk_fault(:slow(10ms))
    first.type_text("lp")
    wait(5ms + 10ms * pause)
    shown = spent(first)
    if is_power_cut { scenarios.power_loss() } else { first.signal(:kill) }
    set_disk_fault(:ok)
    expect shown <= spent(start()) <= 2
  })
}
