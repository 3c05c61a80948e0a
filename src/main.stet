// who-crosses-first
//
// Plays the game on the terminal until the player quits, and saves it for the next time.
import cli
import io
import screen_io { ScreenIo }
import settings
import system { unquoted_line }
import tasks
import terminal
import extra/term_ui as ui
import ./app { App }
import ./autosave
import ./keyboard
import ./opening
import ./palette
import ./rivers
import ./save_file { SaveFile, Tenancy, Tenant }
import ./view

// Shape a riverbank so that a herd of wildebeest dares to cross. Press ? in the game for its keys.
// The game saves by itself, to .who-crosses-first in your home folder.
data Options {
  save: cli.File?,  // keep the game in this file instead
  no_save: Bool,    // start a new game, and read and write no file
} where save is none or not no_save, "--save and --no-save can't both be given"

Options is cli.Cli { save as "--save FILE" }

// How long the program has to finish after a signal such as SIGTERM.
const time_to_stop = 5s

// Without `uses_alt: false`, Esc and a quick second key would be read as one key.
const ui_options = ui.Options { theme: palette.theme, uses_mouse: false, uses_alt: false }

fn complain(file: SaveFile, what: Str, reason: Str) -> u8 {
  io.report(1, "who-crosses-first: {unquoted_line("{what} {file.path.display()}: {reason}")}")
}

// Does what the last key has left to do, before anything more is drawn. So the screen never shows
// work or a verdict that a kill would lose, unless it also says that it's not saved.
fn catch_up(edit app: App, file: SaveFile?) {
  opening.open_if_due(edit app, before_waiting: opening.announce)
  if app.is_save_due { autosave.save(edit app, file) }
}

fn run_view(edit app: App, file: SaveFile?, screen: terminal.Screen) -> ui.Ending {
  with Stdin = keyboard.Relay {} {
    with ScreenIo = screen.io() {
      app.color_support = ScreenIo.palette()
      ui.run(edit app, ui_options, (edit draft, edit provider) => with ui.View = edit provider {
        catch_up(edit draft, file)
        if draft.is_forged { return ui.quit() }

        // After a signal, keys that were typed ahead mustn't use up the time that there is to save.
        if tasks.yield_now() { view.show(edit draft) }
      })
    }
  }
}

// Takes over the terminal, runs the view until it ends, saves, and puts the terminal back.
fn run_on_screen(edit app: App, file: SaveFile?) -> ui.Ending {
  (ending, received) = terminal.full_screen(time_to_stop, screen => {
    reason = with keyboard.Backlog = keyboard.new_backlog() {
      tasks.cancel_when(
        () => run_view(edit app, file, screen),
        () => keyboard.listen(ui_options.max_paste_bytes),
      )
    }

    // Signals are still caught here, so a second one can't cut this short.
    autosave.save(edit app, file)
    reason
  })

  // If a signal stopped the program, it exits by that signal once main has returned.
  if received is some(signal) { Signals.exit_with_signal(signal) }
  ending
}

// Returns the exit code.
fn play(take start: App, file: SaveFile?) -> u8 {
  var app = start
  code = match run_on_screen(edit app, file) {
    :quit => u8(0)
    :interrupted => 130  // as a shell reports Ctrl-C
  } catch e {
    io.report(1, "who-crosses-first: can't use the terminal: {e}")
  }

  kept = file else return code
  if app.is_forged {
    return complain(kept, "can't use", "its days don't come out as it says they did")
  }

  reason = app.save_failure else return code
  max(code, complain(kept, "not saved to", reason))
}

fn load_and_play(file: SaveFile) -> u8 {
  saved = file.load(rivers.all) catch trouble {
    return complain(file, "can't use", trouble.reason())
  }

  play(if saved is some(game) { App.restore(rivers.all, game) } else { App.new(rivers.all) }, file)
}

fn main() -> u8 {
  options = cli.read<Options>("who-crosses-first") catch e { return cli.report(e) }
  with Tenancy = Tenant.new() {
    if options.no_save { return play(App.new(rivers.all), none) }
    path = options.save?.path()
      else (settings.path("HOME/.who-crosses-first") catch _ { none })
      else return io.report(
        1,
        "who-crosses-first: there's no home folder for .who-crosses-first, so name a file with --save",
      )

    file = SaveFile.new(path, rivers.all)
    code = load_and_play(file)
    file.leave()
    code
  }
}
