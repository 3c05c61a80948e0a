// Saves the game, and leaves what came of that in the game's state for the screen and main to tell.
import ./app { App }
import ./save_file { SaveFile }

// There's no file under --no-save, and a forged one is left as it is. This works even after a
// signal.
pub fn save(edit state: App, file: SaveFile?) {
  state.is_save_due = false
  if state.is_forged { return }
  kept = file else return
  as_cleanup(() => kept.save(state.saved())) catch trouble {
    return state.report_failed_save(trouble.reason())
  }

  state.save_failure = none
}
