// A forgotten branch stays gone, whatever comes of the save.
import server/scenarios { HostProcess, set_disk_fault, wait }
import /src/playing { dearer_win, fizzle_then_win, second_row }
import ./machine { at_home, make_folder, press, quit, remove_folder, screen, start }

fn branch_count(game: HostProcess) -> Int { screen(game).count("Branch ") }

test "a forgotten branch doesn't come back after a kill" with scenarios {
  set_time_limit(120s)
  at_home(() => {
    first = start()
    press(first, "\r{fizzle_then_win}{dearer_win}bd", "Forget branch 3?")
    press(first, "yb", "76.2s paused")
    first.signal(:kill)
    again = start()
    press(again, "\rb", "Branches of the day")
    expect branch_count(again) == 2
  })
}

test "wherever a kill or a power cut falls, a branch that was shown to be gone stays gone"
    with scenarios {
  (pause, is_power_cut) = (each(0..12), each(false, true))
  at_home(() => {
    first = start()
    press(first, "\r.,pbd", "Forget branch 2?")
    set_disk_fault(:slow(10ms))
    first.type_text("y")
    wait(5ms + 10ms * pause)
    shown = branch_count(first)
    if pause == 11 { expect shown == 1 }  // The last pause outlasts the save.
    if is_power_cut { scenarios.power_loss() } else { first.signal(:kill) }
    set_disk_fault(:ok)
    again = start()
    press(again, "\rb", "Branch 1: 0 paths")
    expect branch_count(again) <= shown
  })
}

test "a branch is forgotten even if the save fails, and the second row says so" with scenarios {
  set_time_limit(120s)
  at_home(() => {
    make_folder()
    game = start("--save d/game")
    press(game, "\r{fizzle_then_win}", "Carried!")
    remove_folder()
    press(game, "bdy", "Not saved:")
    expect second_row(screen(game)) == "Not saved: its folder is missing."
    expect branch_count(game) == 1
    press(game, "z", "Rewind and change the bank")
    make_folder()
    quit(game)
    again = start("--save d/game")
    press(again, "\r", "Fizzled: 6 of 2,000 got across.")
    expect not screen(again).lines()[0].contains("branch")
  })
}
