// fieldkey SPECIES KEY [--print | --check]
//
// Edits the identification key in KEY, checking it against the species file as it's typed.
import cli
import io
import screen_io { ScreenIo }
import system
import terminal
import extra/term_ui as ui
import ./app { App }
import ./draft { Draft }
import ./key_file { KeyFile }
import ./messages
import ./printing
import ./rescue { Rescue }
import ./species { Species }
import ./species_file
import ./unsaved { Rescued, Unsaved }
import ./view
import ./words

// Edits an identification key, and checks it against a species file.
data Options {
  species: cli.File,  // a CSV file with a row for each plant, and a column for each trait
  key: cli.File,      // where the key is saved. It's created if it's missing
  print: Bool,        // write the numbered key to standard output, and don't open the editor
  check: Bool,        // list the key's flags, and exit with 1 if there are any
} where not (print and check), "choose either --print or --check"

Options is cli.Cli { species as "SPECIES", key as "KEY" }

// A file is changed only after checking who wrote it, and made only where there's none.
claim never uses files except [files.read, key_file.KeyFile.save, key_file.KeyFile.create]

// How long the program has to finish after a signal such as SIGTERM.
const time_to_stop = 5s
const save_interval = 500ms

type Failure { message: Text }

type Session {
  app: App,
  file: Frozen<KeyFile>,
  rescue_file: Frozen<Rescue>,
  // This is none unless the last save failed.
  unsaved: Unsaved? = none,
}

fn load_species(path: Path) -> Species {
  text = io.read_text(path) catch e { fail Failure { message: "can't read the species file: {e}" } }
  species_file.parse(text) catch e {
    fail Failure { message: "line {e.line} of the species file: {e.message}" }
  }
}

fn load_key(path: Path) -> KeyFile {
  key_file.load(path) catch e {
    fail Failure {
      message: match e {
        io.Error(reason) => "can't read the key: {reason}"
        key_file.NotAKey(refusal) => "{path.display()} doesn't hold a key: {refusal.why}"
      },
    }
  }
}

fn Session.is_saved(self) -> Bool { @unsaved is none and @file.holds(@app.draft.key) }

// Could another program have changed or removed the key's file since the last edit was saved?
fn Session.may_have_lost_edits(self, path: Path) -> Bool {
  @app.was_edited() and (@file.is_changed(path) catch _ { true })
}

fn Session.save(edit self, path: Path) {
  claim key_file.KeyFile.save returned _ or rescue.Rescue.save called

  var file = @file.value
  failure = try_saving("the key's file", () => file.save(path, @app.draft.key))
  @unsaved = if failure is some(why) { Unsaved { why, rescue: @save_rescue() } } else { none }
  @file = Frozen.of(file)
}

fn Session.save_rescue(edit self) -> Rescued {
  var file = @rescue_file.value
  failure = try_saving(@rescue_file.name(), () => file.save(@app.draft.key))
  @rescue_file = Frozen.of(file)
  if failure is some(why) { :failed(why) } else { :in_file(@rescue_file.name()) }
}

// Says why a save to this file failed, unless it worked.
fn try_saving(file_name: Str, save: fn() fails io.Error | key_file.ChangedElsewhere) -> Text? {
  save() catch e {
    return match e {
      io.Error(reason) => "{reason}"
      key_file.ChangedElsewhere(_) => "another program has changed {file_name}"
    }
  }

  none
}

// Runs the editor until the user quits, saving as the key changes.
fn edit_key(take flora: Species, take file: KeyFile, path: Path) -> ui.Ending {
  var session = Session {
    app: App.new(file.key, flora),
    file: Frozen.of(file),
    rescue_file: Frozen.of(Rescue.new()),
  }

  (ending, received) = terminal.full_screen(time_to_stop, screen => with ScreenIo = screen.io() {
    ui.run(
      edit session,
      ui.Options { uses_mouse: false },
      (edit next, edit provider) => with ui.View = edit provider {
        view.show(edit next.app, next.unsaved)
        if not next.is_saved() and ui.every("save", save_interval) { next.save(path) }
      },
    )
  }) catch e {
    fail Failure { message: "can't use the terminal: {e}" }
  }

  // If a signal stopped the program, it exits by that signal once main has returned.
  if received is some(signal) { Signals.exit_with_signal(signal) }

  if not session.is_saved() or session.may_have_lost_edits(path) { session.save(path) }
  if session.unsaved is some(failure) {
    Console.print(key_file.encode(session.app.draft.key))
    fail Failure {
      message: "can't save the key, so it's printed above: {failure.why}. {failure.rescue.report()}",
    }
  }

  ending
}

fn write_output(text: Str) {
  io.write_stdout(text) catch e { fail Failure { message: "the output was lost: {e}" } }
}

fn print_key(written: Draft) -> u8 {
  write_output(printing.page(written))
  if printing.draft_warning(written) is not none {
    io.print_error("fieldkey: the key is marked as a draft. Run with --check to see why")
  }

  0
}

fn check_key(written: Draft) -> u8 {
  claim if succeeds and result == 0 { printing.is_fit_for_use(written) }

  flags = messages.for_key(written)
  write_output(flags.map(flag => "{flag.severity.mark} {words.tidy(flag.text)}\n").join(""))
  if flags.is_empty() { 0 } else { 1 }
}

fn run(options: Options) -> u8 {
  flora = load_species(options.species.path())
  file = load_key(options.key.path())
  if options.print or options.check {
    if not file.exists {
      fail Failure { message: "there's no key at {options.key.path().display()}" }
    }

    written = Draft.new(file.key, Frozen.of(flora))
    return if options.print { print_key(written) } else { check_key(written) }
  }

  match edit_key(flora, file, options.key.path()) {
    :quit => 0
    :interrupted => 130  // as a shell reports Ctrl-C
  }
}

fn main() -> u8 {
  options = cli.read<Options>("fieldkey") catch e { return cli.report(e) }
  run(options) catch failure {
    io.report(2, "fieldkey: {system.unquoted_line(failure.message)}")
  }
}
