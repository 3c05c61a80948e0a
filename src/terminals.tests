// What can be seen is lit up on every kind of terminal. These tests look at what a terminal is
// sent, since it has fewer colors than a frame has.
import server/scenarios { start_command, wait }
import ./land { Tile, all_tiles }
import ./main
import ./playing { on_terminal }
import ./rivers

test "v at the first river's way down marks the same 155 tiles on any terminal" with scenarios {
  terminal = each(
    "TERM=xterm",
    "TERM=screen",
    "TERM=xterm-256color",
    "TERM=xterm COLORTERM=truecolor",
    "TERM=xterm-256color NO_COLOR=1",
    "TERM=dumb",
  )

  scenarios.run(main.main, autostart: false, settings: terminal.words().list(), () => {
    game = start_command("--no-save", has_terminal: true)
    screens = ["\rkk"[..], "v", "v"].map(keys => {
      wait(1s)
      game.type_text(keys)
      wait(1s)
      on_terminal(game.terminal_output(), 80, 24)
    })

    marked = all_tiles.filter(tile => {
      (row, left) = (tile.row + 1, 2 * tile.column)
      screens[0][row][left..left + 2] != screens[1][row][left..left + 2]
    })

    ground = rivers.all[0].land()
    expect marked.size == 155 and marked.count(tile => ground.at(tile) is :water) == 68
    expect marked == all_tiles.filter(tile => ground.can_see(Tile { column: 19, row: 8 }, tile))
    expect screens[2] == screens[0]
  })
}
