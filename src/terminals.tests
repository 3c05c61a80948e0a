// What can be seen is lit up on every kind of terminal. These tests look at what a terminal is
// sent, since it has fewer colors than a frame has.
import colors { ColorSupport }
import extra/tui
import server/scenarios { start_command, wait }
import ./land { Terrain, Tile, all_tiles }
import ./main
import ./map { Zoom }
import ./playing { Player, Seen, at_bank, on_terminal }
import ./rivers
import ./samples { rough_river }
import ./swimming { Jams }

test "v at the first river's way down marks the same 155 tiles on any terminal" with scenarios {
  terminal = each(
    "TERM=xterm",
    "TERM=screen",
    "TERM=xterm-256color",
    "TERM=xterm COLORTERM=truecolor",
    "TERM=xterm-256color NO_COLOR=1",
    "TERM=dumb",
  )

  scenarios.run(main.main, autostart: false, settings: terminal.words().list(), () => {
    game = start_command("--no-save", has_terminal: true)
    screens = ["\rkk"[..], "v", "v"].map(keys => {
      wait(1s)
      game.type_text(keys)
      wait(1s)
      on_terminal(game.terminal_output(), 80, 24)
    })

    marked = all_tiles.filter(tile => {
      (row, left) = (tile.row + 1, 2 * tile.column)
      screens[0][row][left..left + 2] != screens[1][row][left..left + 2]
    })

    ground = rivers.all[0].land()
    expect marked.size == 155 and marked.count(tile => ground.at(tile) is :water) == 68
    expect marked == all_tiles.filter(tile => ground.can_see(Tile { column: 19, row: 8 }, tile))
    expect screens[2] == screens[0]
  })
}

const palettes: List<ColorSupport> = [:no_color, :ansi16, :ansi256, :true_color]

// A player at a river that has every kind of ground, and a jam.
fn at_bank_on(palette: ColorSupport, zoom: Zoom) -> Player {
  var player = at_bank(rough_river(), "kkgjllp", if zoom == 1 { (80, 24) } else { (160, 42) })
  player.state.color_support = palette
  player
}

fn shown(player: Player, palette: ColorSupport) -> List<List<Seen>> {
  var display = tui.Display.new(tui.Modes { palette })
  on_terminal(display.draw(player.frame), player.frame.columns, player.frame.rows)
}

// Each character in sight changes its background, and can still be read. No other changes at all.
fn expect_true_sight(edit player: Player, palette: ColorSupport, zoom: Zoom) {
  player.look()
  dark = shown(player, palette)
  player.press("v")
  bright = shown(player, palette)
  player.press("v")
  (ground, cursor) = (player.state.history().now.site.land, player.state.cursor)
  var animals = Set<(Seen, Seen)>()
  for tile in all_tiles {
    is_in_sight = ground.can_see(cursor, tile)
    for row in 1 + tile.row * zoom..1 + (tile.row + 1) * zoom {
      for column in tile.column * 2 * zoom..(tile.column + 1) * 2 * zoom {
        (before, after) = (dark[row][column], bright[row][column])
        if is_in_sight and before.glyph is not '[' | ']' {
          expect after.paper != before.paper
          expect after.glyph == before.glyph and after.ink != after.paper
          if before.glyph is '⠁'..='⣿' {
            animals.add((Seen { ..before, glyph: '⣿' }, Seen { ..after, glyph: '⣿' }))
          }
        } else {
          expect after == before
        }
      }
    }
  }

  // Animals that differed in color still look different.
  for (before, after) in animals {
    expect animals.all(other => other.0.ink == before.ink or other.1 != after)
  }
}

type Tick = Int where 0 <= it < 1000

test "v marks just what's in sight and leaves it readable, from anywhere and at any time" (
  cursor: Tile,
  tick: Tick,
  zoom: Zoom,
) {
  set_time_limit(120s)
  for palette in palettes {
    var player = at_bank_on(palette, zoom)
    player.state.skip(tick)
    player.state.cursor = cursor
    expect_true_sight(edit player, palette, zoom)
  }
}

test "v marks every kind of ground, a jam, and water of any speed" {
  set_time_limit(120s)
  palette = palettes[each(0..4)]
  var player = at_bank_on(palette, 1), kinds = Set<Terrain>(), has_seen_jam = false
  while not player.state.history().now.is_over() {
    now = player.state.history().now
    jams = Jams.new(now.herd)
    for viewer in [Tile { column: 27, row: 7 }, Tile { column: 35, row: 7 }] {
      player.state.cursor = viewer
      expect_true_sight(edit player, palette, 1)
      for tile in all_tiles.filter(other => now.site.land.can_see(viewer, other)) {
        kinds.add(now.site.land.at(tile))
        if jams.has(tile) { has_seen_jam = true }
      }
    }

    player.state.skip(if has_seen_jam { 50 } else { 10 })
  }

  expect kinds.size == Terrain.all.size and has_seen_jam
}

test "the replay marks what the animal could see, even with no color" {
  var player = at_bank_on(:no_color, 1)
  player.press("]]]w")
  :replay(place) = player.state.screen else panic("somebody has gone in")
  viewer = place.link().entry.spot.tile()
  (left, top) = ((viewer.column - 10).clamp(0, 19), if place.toll is none { 3 } else { 4 })
  scene = shown(player, :no_color)
  for tile in all_tiles.filter(near => near.row < 12 and left <= near.column < left + 21) {
    cell = scene[top + tile.row][2 * (tile.column - left) + Int(tile.column > viewer.column)]
    expect (cell.paper == "light") == player.state.history().now.site.land.can_see(viewer, tile)
  }
}
