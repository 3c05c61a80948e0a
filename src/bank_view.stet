// The main screen: the map of the riverbank, and the keys that shape it and run the day.
import extra/term_ui as ui
import extra/tui { Key, Style }
import ./app { App, ticks_per_second }
import ./gauges
import ./history { History }
import ./map { Picture, Viewport, Zoom }
import ./palette
import ./words

// The rows that aren't map.
pub const text_rows = 6

// A capital letter moves the cursor this many tiles.
const leap = 5

data Direction { arrow: Key, letter: Char, capital: Char, right: Int, down: Int }

const directions = [
  Direction { arrow: :left, letter: 'h', capital: 'H', right: -1, down: 0 },
  Direction { arrow: :down, letter: 'j', capital: 'J', right: 0, down: 1 },
  Direction { arrow: :up, letter: 'k', capital: 'K', right: 0, down: -1 },
  Direction { arrow: :right, letter: 'l', capital: 'L', right: 1, down: 0 },
]

// `history` is the selected river's, or a glimpse of it.
pub fn show(state: App, history: History, zoom: Zoom) {
  now = history.now
  gauges.header(state)
  ui.canvas(height: :fixed(map.height(zoom)), (edit frame) => {
    var picture = Picture.new(now, Viewport { zoom }, (_, member) => map.usual_ink(now, member))
    if state.shows_sight {
      picture.light(state.color_support, tile => now.site.land.can_see(state.cursor, tile))
    }

    picture.draw(edit frame)
    picture.draw_cursor(edit frame, state.cursor)
  })

  gauges.timeline(history.branch(), now.tick)
  gauges.tally(now)
  ui.label(words.tile_report(now, state.cursor))
  message(state, history)
  gauges.keys(state, [
    ("p", "path"),
    ("e", "ease"),
    ("g", "graze"),
    ("x", "undo"),
    ("space", "run"),
    ("[]", "time"),
    ("w", "why"),
    ("b", "branches"),
    ("?", "help"),
  ])
}

fn message(state: App, history: History) {
  now = history.now
  if state.notice is some(news) {
    ui.label(words.notice(news), style: Style { color: palette.accent })
  } else if now.outcome() is some(outcome) {
    ui.label(words.verdict(now, outcome), style: Style {
      color: gauges.outcome_color(outcome),
      bold: true,
    })
  } else if history.stopped_wave() is some(wave) {
    ui.label(words.lull(wave.size), style: Style { color: palette.accent })
  } else {
    ui.label(now.river.advice)
  }
}

pub fn handle_keys(edit state: App) {
  // Any key clears a notice.
  ui.intercept_keys(_ => {
    state.notice = none
    false
  })

  handle_shaping_keys(edit state)
  handle_time_keys(edit state)
  if ui.is_pressed(:char('v')) { state.shows_sight = not state.shows_sight }
  if ui.is_pressed(:char('w')) { state.open_replay(state.history().stopped_wave()) }
  if ui.is_pressed(:char('b')) { state.open_branches() }
  if ui.is_pressed(:char('m')) { state.open(:choosing_river) }
  if ui.is_pressed(:char('?')) { state.open(:help) }
}

fn handle_shaping_keys(edit state: App) {
  for way in directions {
    if ui.is_pressed(way.arrow) or ui.is_pressed(:char(way.letter)) {
      state.move_cursor(way.right, way.down)
    }

    if ui.is_pressed(way.arrow, mods: :shift) or ui.is_pressed(:char(way.capital)) {
      state.move_cursor(leap * way.right, leap * way.down)
    }
  }

  if ui.is_pressed(:char('p')) { state.shape(:open_path) }
  if ui.is_pressed(:char('e')) { state.shape(:ease_bank) }
  if ui.is_pressed(:char('g')) { state.shape(:lay_grazing) }
  if ui.is_pressed(:char('x')) { state.take_back() }
}

fn handle_time_keys(edit state: App) {
  if ui.is_pressed(:char(' ')) { state.toggle_running() }
  if ui.is_pressed(:char('f')) { state.change_speed() }
  if ui.is_pressed(:char(',')) { state.skip(-1) }
  if ui.is_pressed(:char('.')) { state.skip(1) }
  if ui.is_pressed(:char('[')) { state.skip(-2 * ticks_per_second) }
  if ui.is_pressed(:char(']')) { state.skip(2 * ticks_per_second) }
  if ui.is_pressed(:char('r')) { state.skip_to_dawn() }
  if ui.is_pressed(:char('n')) { state.skip_to_end() }
  if state.is_running and ui.every("frame", state.speed.period) { state.play_frame() }
}
