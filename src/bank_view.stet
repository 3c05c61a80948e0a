// The main screen: the map of the riverbank, and the keys that run the day.
import extra/term_ui as ui
import extra/tui { Style }
import ./app { App, ticks_per_second }
import ./gauges
import ./map { Viewport, Zoom }
import ./words

// The rows that aren't map.
pub const text_rows = 6

pub fn show(state: App, zoom: Zoom) {
  now = state.day().now
  gauges.header(state)
  ui.canvas(height: :fixed(map.height(zoom)), (edit frame) => {
    map.draw(
      edit frame,
      now,
      Viewport { zoom },
      _ => false,
      (_, member) => map.usual_ink(now, member),
    )
  })

  gauges.timeline(state.day().branch(), now.tick)
  gauges.tally(now)
  message(state)
}

fn message(state: App) {
  now = state.day().now
  if now.outcome() is some(outcome) {
    ui.label(words.verdict(now, outcome), style: Style {
      color: gauges.outcome_color(outcome),
      bold: true,
    })
  } else {
    ui.label(now.river.advice)
  }
}

pub fn handle_keys(edit state: App) {
  if ui.is_pressed(:char(' ')) { state.toggle_running() }
  if ui.is_pressed(:char('f')) { state.change_speed() }
  if ui.is_pressed(:char(',')) { state.skip(-1) }
  if ui.is_pressed(:char('.')) { state.skip(1) }
  if ui.is_pressed(:char('[')) { state.skip(-2 * ticks_per_second) }
  if ui.is_pressed(:char(']')) { state.skip(2 * ticks_per_second) }
  if ui.is_pressed(:char('r')) { state.skip_to_dawn() }
  if ui.is_pressed(:char('n')) { state.skip_to_end() }
  if ui.is_pressed(:char('m')) { state.open(:choosing_river) }
  if state.is_running and ui.every("frame", state.speed.period) { state.play_frame() }
}
