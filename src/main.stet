// fieldkey SPECIES KEY
//
// Edits the identification key in KEY, checking it against the species file as it's typed.
import cli
import io
import screen_io { ScreenIo }
import system
import terminal
import extra/term_ui as ui
import ./app { App }
import ./key_file { KeyFile }
import ./species { Species }
import ./species_file
import ./view

// Edits an identification key, and checks it against a species file.
data Options {
  species: cli.File,  // a CSV file with a row for each plant, and a column for each trait
  key: cli.File,      // where the key is saved. It's created if it's missing
}

Options is cli.Cli { species as "SPECIES", key as "KEY" }

// How long the program has to finish after a signal such as SIGTERM.
const time_to_stop = 5s
const save_interval = 500ms

type Failure { message: Text }

type Session { app: App, file: Frozen<KeyFile>, save_error: Text = "" }

fn load_species(path: Path) -> Species {
  text = io.read_text(path) catch e { fail Failure { message: "can't read the species file: {e}" } }
  species_file.parse(text) catch e {
    fail Failure { message: "line {e.line} of the species file: {e.message}" }
  }
}

fn load_key(path: Path) -> KeyFile {
  key_file.load(path) catch e {
    fail Failure {
      message: match e {
        io.Error(reason) => "can't read the key: {reason}"
        key_file.NotAKey(refusal) => "{path.display()} doesn't hold a key: {refusal.why}"
      },
    }
  }
}

fn Session.is_saved(self) -> Bool { @file.holds(@app.draft.key) }

fn Session.save(edit self, path: Path) {
  var file = @file.value
  @save_error.clear()
  file.save(path, @app.draft.key) catch e {
    @save_error = match e {
      io.Error(reason) => "{reason}"
      key_file.ChangedElsewhere(_) => "another program has changed the key's file"
    }
  }

  @file = Frozen.of(file)
}

// Runs the editor until the user quits, saving as the key changes.
fn edit_key(take flora: Species, take file: KeyFile, path: Path) -> ui.Ending {
  var session = Session { app: App.new(file.key, flora), file: Frozen.of(file) }
  (ending, received) = terminal.full_screen(time_to_stop, screen => with ScreenIo = screen.io() {
    ui.run(
      edit session,
      ui.Options { uses_mouse: false },
      (edit next, edit provider) => with ui.View = edit provider {
        view.show(edit next.app, next.save_error)
        if not next.is_saved() and ui.every("save", save_interval) { next.save(path) }
      },
    )
  }) catch e {
    fail Failure { message: "can't use the terminal: {e}" }
  }

  // If a signal stopped the program, it exits by that signal once main has returned.
  if received is some(signal) { Signals.exit_with_signal(signal) }

  if not session.is_saved() { session.save(path) }
  if not session.is_saved() {
    Console.print(key_file.encode(session.app.draft.key))
    fail Failure { message: "can't save the key, so it's printed above: {session.save_error}" }
  }

  ending
}

fn run(options: Options) -> u8 {
  flora = load_species(options.species.path())
  file = load_key(options.key.path())
  match edit_key(flora, file, options.key.path()) {
    :quit => 0
    :interrupted => 130  // as a shell reports Ctrl-C
  }
}

fn main() -> u8 {
  options = cli.read<Options>("fieldkey") catch e { return cli.report(e) }
  run(options) catch failure {
    io.report(2, "fieldkey: {system.unquoted_line(failure.message)}")
  }
}
