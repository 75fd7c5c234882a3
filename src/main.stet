// strawberry [TABLE]
//
// Reads a table of marker tests, and shows it on the terminal until the user quits.
import cli
import io
import screen_io { ScreenIo }
import system
import terminal
import extra/term_ui as ui
import ./app { App }
import ./cross { Cross }
import ./demo
import ./looks { Palette }
import ./outer { Slack }
import ./painting { Penalties, Penalty, usual_penalties }
import ./reader
import ./view

// No file that exists is ever changed, since `save_new` fails if anything has the name.
claim never uses files except [io.read, io.save_new]

// Paints each seedling in TABLE by the ancestor that it inherited from. With no TABLE, it shows
// a simulated cross.
data Options {
  file: cli.File?,
  switch: Penalty = usual_penalties.switch,  // the penalty for each switch
  error: Penalty = usual_penalties.error,    // the penalty for each testing error
  slack: Slack = outer.usual_slack,          // how many more misfits the outer brackets allow
}

Options is cli.Cli {
  file as "TABLE", switch as "-s --switch N", error as "-e --error N", slack as "--slack N"
}

type Failure { message: LogLine }

// How long the program has to finish after a signal such as SIGTERM.
const time_to_stop = 5s

// Takes over the terminal, runs the view until it ends, and then puts the terminal back.
fn run_on_screen(edit app: App) -> ui.Ending {
  palette: Palette = if terminal.palette(:output) is :plain | :no_color {
    :monochrome
  } else {
    :color
  }

  (ending, received) = terminal.full_screen(time_to_stop, screen => with ScreenIo = screen.io() {
    ui.run(edit app, (edit draft, edit provider) => with ui.View = edit provider {
      view.show(edit draft, palette)
    })
  })

  // If a signal stopped the program, it exits by that signal once main has returned.
  if received is some(signal) { Signals.exit_with_signal(signal) }
  ending
}

fn load(file: cli.File) -> Cross {
  contents = io.read(file.path()) catch e { fail Failure { message: "{e}" } }
  reader.parse_file(contents) catch e {
    fail Failure { message: "{file}, line {e.line}: {system.unquoted_line(e.message)}" }
  }
}

fn run(options: Options) -> ui.Ending {
  shown = if options.file is some(file) { load(file) } else { demo.simulated_cross() }
  penalties = Penalties { switch: options.switch, error: options.error }
  var app = App.new(shown, penalties, options.slack)
  run_on_screen(edit app) catch e { fail Failure { message: "can't use the terminal: {e}" } }
}

fn main() -> u8 {
  options = cli.read<Options>("strawberry") catch e { return cli.report(e) }
  ending = run(options) catch e { return io.report(1, "strawberry: {e.message}") }
  match ending {
    :quit => 0
    :interrupted => 130  // as a shell reports Ctrl-C
  }
}
