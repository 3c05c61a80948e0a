// Going back to a saved river, which may be a long wait.
import cores
import screen_io { ScreenIo }
import extra/term_ui as ui
import extra/tui { Run }
import ./app { App }
import ./gauges
import ./palette

const message = "Opening…"

// If the player is waiting for a saved day, runs its branches again. The view waits here, so that
// keys which were typed ahead reach that day's bank. A signal cuts the wait short, and leaves the
// day on the shelf.
pub fn open_if_due(edit state: App, before_waiting: fn(App)) {
  if not state.is_opening() { return }
  before_waiting(state)
  day = state.day()
  opened = cores.compute(() => day.opened()) catch _ {
    state.is_forged = true
    return
  }

  if opened is some(history) { state.days[state.river] = :open(history) }
}

// No frame is painted while the view waits, so this goes straight to the terminal.
pub fn announce(state: App) {
  (columns, rows) = ScreenIo.size()
  var drawing = ""
  for row in 0..rows {
    line = if row == rows / 2 {
      message.pad_start((columns + message.char_count()) / 2)
    } else {
      ""
    }

    run = Run { text: line.pad_end(columns), style: palette.page }
    drawing.add("\x1b[{row + 1};1H{tui.format_runs([run], ScreenIo.palette())}")
  }

  warning = tui.format_runs(gauges.save_warning(state), ScreenIo.palette())
  ScreenIo.write("{drawing}\x1b[{rows};1H{warning}")
  ui.repaint()
}
