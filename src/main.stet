// cane-railway [--seed N] [DRAWING]
//
// Runs a sugarcane harvest on a model railway, until the viewer quits.
import cli
import io
import screen_io { ScreenIo }
import system
import terminal
import extra/term_ui as ui
import ./app { App }
import ./drawing { Mistake }
import ./layout { Layout }
import ./view

// Runs a sugarcane harvest on a model railway.
data Options {
  file: cli.File?,  // a text drawing of a railway, in place of Sandy Creek
  seed: u64?,       // run the same harvest each time
}

Options is cli.Cli { file as "DRAWING", seed as "--seed N" }

const sandy_creek: Str = embed "../railways/sandy-creek.txt"

// How long the program has to finish after a signal such as SIGTERM.
const time_to_stop = 5s

// Takes over the terminal, runs the view until it ends, and then puts the terminal back.
fn run_on_screen(edit app: App) -> ui.Ending {
  (ending, received) = terminal.full_screen(time_to_stop, screen => with ScreenIo = screen.io() {
    ui.run(
      edit app,
      ui.Options { uses_mouse: false },
      (edit draft, edit provider) => with ui.View = edit provider { view.show(edit draft) },
    )
  })

  // If a signal stopped the program, it exits by that signal once main has returned.
  if received is some(signal) { Signals.exit_with_signal(signal) }
  ending
}

fn load(options: Options) -> Layout {
  file = options.file else return layout.read(sandy_creek)
  layout.read(io.read_text(file.path()))
}

fn main() -> u8 {
  options = cli.read<Options>("cane-railway") catch e { return cli.report(e) }
  layout = load(options) catch e {
    return match e {
      io.Error(problem) => io.report(2, "cane-railway: {problem}")
      Mistake(mistake) => io.report(2, "cane-railway: {system.unquoted_line(mistake.message)}")
    }
  }

  var app = App.new(layout, options.seed else Random.bytes(8).load_le64(0))
  ending = run_on_screen(edit app) catch e {
    return io.report(1, "cane-railway: can't use the terminal: {e}")
  }

  match ending {
    :quit => 0
    :interrupted => 130  // as a shell reports Ctrl-C
  }
}
