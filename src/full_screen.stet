// Runs the game on the terminal, until the player quits or a signal stops it.
import screen_io { ScreenIo }
import tasks
import terminal
import extra/term_ui as ui
import ./app { App }
import ./autosave
import ./keyboard
import ./opening
import ./palette
import ./save_file { SaveFile }
import ./view

// How long the program has to finish after a signal such as SIGTERM.
const time_to_stop = 5s

const ui_options = ui.Options { theme: palette.theme, uses_mouse: false }

// Takes over the terminal, runs the view until it ends, saves, and puts the terminal back.
pub fn run(edit state: App, file: SaveFile?) -> ui.Ending {
  (ending, received) = terminal.full_screen(time_to_stop, screen => {
    reason = run_view(edit state, file, screen)

    // Signals are still caught here, so a second one can't cut this short.
    autosave.save(edit state, file)
    reason
  })

  // If a signal stopped the program, it exits by that signal once main has returned.
  if received is some(signal) { Signals.exit_with_signal(signal) }
  ending
}

// One task listens to the keyboard, and the view gets its keys from that one's backlog.
fn run_view(edit state: App, file: SaveFile?, screen: terminal.Screen) -> ui.Ending {
  with keyboard.Backlog = keyboard.new_backlog() {
    tasks.cancel_when(
      () => with Stdin = keyboard.Relay {} { draw_until_ended(edit state, file, screen) },
      () => keyboard.listen(ui_options.max_paste_bytes),
    )
  }
}

fn draw_until_ended(edit state: App, file: SaveFile?, screen: terminal.Screen) -> ui.Ending {
  with ScreenIo = screen.io() {
    state.color_support = ScreenIo.palette()
    ui.run(edit state, ui_options, (edit draft, edit provider) => with ui.View = edit provider {
      catch_up_and_show(edit draft, file)
    })
  }
}

// Does what the last key has left to do, before anything more is drawn. So the screen never shows
// work or a verdict that a kill would lose, unless it also says that it's not saved.
fn catch_up_and_show(edit state: App, file: SaveFile?) {
  opening.open_if_due(edit state, before_waiting: opening.announce)
  if state.is_forged { return ui.quit() }
  if state.is_save_due { autosave.save(edit state, file) }

  // After a signal, keys that were typed ahead mustn't use up the time that there is to save, and a
  // day whose opening was cut short has no bank to show.
  if tasks.yield_now() { view.show(edit state) }
}
