// who-crosses-first
//
// Reads the options, loads the saved game, plays it, and says what went wrong, if anything did.
import cli
import io
import settings
import system { unquoted_line }
import ./app { App }
import ./full_screen
import ./rivers
import ./save_file { SaveFile, Tenancy, Tenant }

// Shape a riverbank so that a herd of wildebeest dares to cross. Press ? in the game for its keys.
// The game saves by itself, to .who-crosses-first in your home folder.
data Options {
  save: cli.File?,  // keep the game in this file instead
  no_save: Bool,    // start a new game, and read and write no file
} where save is none or not no_save, "--save and --no-save can't both be given"

Options is cli.Cli { save as "--save FILE" }

// Returns none if no file is named and there's no home folder.
fn Options.save_path(self) -> Path? {
  @save?.path() else (settings.path("HOME/.who-crosses-first") catch _ { none })
}

// This and the next three functions return the exit code.
fn main() -> u8 {
  options = cli.read<Options>("who-crosses-first") catch e { return cli.report(e) }
  with Tenancy = Tenant.new() {
    if options.no_save {
      var state = App.new(rivers.all)
      return play(edit state, none)
    }

    path = options.save_path() else return io.report(
      1,
      "who-crosses-first: there's no home folder for .who-crosses-first, so name a file with --save",
    )

    file = SaveFile.new(path, rivers.all)
    code = load_and_play(file)
    file.leave()
    code
  }
}

fn load_and_play(file: SaveFile) -> u8 {
  saved = file.load(rivers.all) catch trouble {
    return complain(file, "can't use", trouble.reason())
  }

  var state = if saved is some(game) { App.restore(rivers.all, game) } else { App.new(rivers.all) }
  code = play(edit state, file)
  if state.is_forged {
    return complain(file, "can't use", "its days don't come out as it says they did")
  }

  reason = state.save_failure else return code
  max(code, complain(file, "not saved to", reason))
}

fn play(edit state: App, file: SaveFile?) -> u8 {
  ending = full_screen.run(edit state, file) catch e {
    return io.report(1, "who-crosses-first: can't use the terminal: {e}")
  }

  match ending {
    :quit => 0
    :interrupted => 130  // as a shell reports Ctrl-C
  }
}

fn complain(file: SaveFile, what: Str, reason: Str) -> u8 {
  io.report(1, "who-crosses-first: {unquoted_line("{what} {file.path.display()}: {reason}")}")
}
