// wear FILE [--days N]
//
// Previews a watch face and the wear that it leaves, until the user quits.
import cli
import io
import screen_io { ScreenIo }
import system
import terminal
import extra/term_ui as ui
import ./app { App, Days }
import ./design_file
import ./view

// Previews how a watch face wears its screen.
data Options {
  file: cli.File,  // the design
  days: Days = 7,  // how many days to run
}

Options is cli.Cli { file as "FILE" }

// How long the program has to finish after a signal such as SIGTERM.
const time_to_stop = 5s

// Takes over the terminal, runs the view until it ends, and then puts the terminal back.
fn run_on_screen(edit app: App, path: Path) -> ui.Ending {
  (ending, received) = terminal.full_screen(time_to_stop, screen => with ScreenIo = screen.io() {
    ui.run(edit app, (edit draft, edit provider) => with ui.View = edit provider {
      view.show(edit draft, path)
    })
  })

  // If a signal stopped the program, it exits by that signal once main has returned.
  if received is some(signal) { Signals.exit_with_signal(signal) }
  ending
}

fn main() -> u8 {
  options = cli.read<Options>("wear") catch e { return cli.report(e) }
  loaded = design_file.load(options.file.path()) catch e {
    return io.report(1, "wear: {system.unquoted_line(e.message)}")
  }

  var app = App.new(loaded, options.days)
  ending = run_on_screen(edit app, options.file.path()) catch e {
    return io.report(1, "wear: can't use the terminal: {e}")
  }

  match ending {
    :quit => 0
    :interrupted => 130  // as a shell reports Ctrl-C
  }
}
