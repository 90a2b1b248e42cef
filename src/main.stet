// typelive
//
// Steps through type inference on the terminal, until the user quits.
import cli
import io
import printf
import screen_io { ScreenIo }
import terminal
import extra/term_ui as ui
import ./app { App }
import ./view

// Steps through type inference for a tiny language.
data Options is cli.Cli {}

// How long the program has to finish after a signal such as SIGTERM.
const time_to_stop = 5s

// Takes over the terminal, runs the view until it ends, and then puts the terminal back.
fn run_on_screen(edit app: App) -> ui.Ending {
  (ending, received) = terminal.full_screen(time_to_stop, screen => with ScreenIo = screen.io() {
    // With the mouse off, the teacher can select text as she usually does.
    options = ui.Options { uses_mouse: false }
    ui.run(edit app, options, (edit draft, edit provider) => with ui.View = edit provider {
      view.show(edit draft)
    })
  })

  // If a signal stopped the program, it exits by that signal once main has returned.
  if received is some(signal) { Signals.exit_with_signal(signal) }
  ending
}

// Leaves the programs in the terminal's scrollback, so that quitting by accident loses none.
fn print_programs(programs: [Text]) {
  if programs.is_empty() { return }
  io.write_stdout(programs.map(program => printable(program)).join("# ----\n"))
}

fn printable(program: Str) -> Text {
  lines = program.lines().map(line => printf.replace_control_chars(line.replace("\t", "  ")))
  "{lines.join("\n")}\n"
}

fn main() -> u8 {
  _ = cli.read<Options>("typelive") catch e { return cli.report(e) }
  var app = App.new("")
  ending = run_on_screen(edit app) catch e {
    return io.report(1, "typelive: can't use the terminal: {e}")
  }

  print_programs(app.programs()) catch e {
    return io.report(1, "typelive: can't print the program: {e}")
  }

  match ending {
    :quit => 0
    :interrupted => 130  // as a shell reports Ctrl-C
  }
}
