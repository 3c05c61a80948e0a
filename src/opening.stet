// Going back to a saved river, which may be a long wait.
import cores
import screen_io { ScreenIo }
import extra/term_ui as ui
import extra/tui { Run }
import ./app { App }
import ./gauges
import ./palette

const message = "Opening…"

// Runs the selected river's days again, and goes to its bank. The view waits here, so that keys
// which were typed ahead reach that bank. A signal cuts the wait short, and leaves the day on the
// shelf.
pub fn open_selected(edit state: App) {
  announce(state)
  selected = state.day()
  opened = cores.compute(() => selected.opened()) catch _ { return state.open(:cannot_open) }
  if opened is some(history) { state.resume(history) }
}

// No frame is painted while the view waits, so this goes straight to the terminal.
fn announce(state: App) {
  (columns, rows) = ScreenIo.size()
  var drawing = ""
  for row in 0..rows {
    line = if row == rows / 2 {
      message.pad_start((columns + message.char_count()) / 2)
    } else {
      ""
    }

    run = Run { text: line.pad_end(columns), style: palette.page }
    drawing.add("\x1b[{row + 1};1H{tui.format_runs([run], ScreenIo.palette())}")
  }

  warning = tui.format_runs(gauges.save_warning(state), ScreenIo.palette())
  ScreenIo.write("{drawing}\x1b[{rows};1H{warning}")
  ui.repaint()
}
