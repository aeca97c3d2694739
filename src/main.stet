// slippage ORIGINAL CURRENT CALENDAR
//
// Reads two plans and their calendar, and shows them on the terminal until the user quits.
import cli
import io
import screen_io { ScreenIo }
import system
import terminal
import extra/term_ui as ui
import ./app { App }
import ./calendar
import ./comparison { Comparison }
import ./task_list { Mistake }
import ./view

// Charts a project's current plan against its original one, and traces what moved a milestone.
data Options {
  original: cli.File,  // the original task list, as CSV
  current: cli.File,   // the current task list, as CSV
  calendar: cli.File,  // the start date and the holidays
}

Options is cli.Cli {
  original as "ORIGINAL", current as "CURRENT", calendar as "CALENDAR"
}

// How long the program has to finish after a signal such as SIGTERM.
const time_to_stop = 5s

type Refusal { message: LogLine }

fn read_file<T: Owned>(file: cli.File, parse: fn(Str) -> T fails Mistake) -> T {
  text = io.read_text(file.path()) catch e {
    fail Refusal { message: system.unquoted_line(e.unquoted()) }
  }

  parse(text) catch e {
    fail Refusal { message: system.unquoted_line("{file.path().display()}:{e.line}: {e.message}") }
  }
}

fn load(options: Options) -> Comparison {
  original = read_file(options.original, task_list.parse)
  current = read_file(options.current, task_list.parse)
  Comparison.of(
    original,
    current,
    read_file(options.calendar, calendar.parse),
  ) catch comparison.OutOfDates(_) {
    fail Refusal { message: "a plan runs past the year 9999" }
  }
}

// Takes over the terminal, runs the view until it ends, and then puts the terminal back.
fn run_on_screen(edit state: view.Screen) -> ui.Ending {
  (ending, received) = terminal.full_screen(time_to_stop, screen => with ScreenIo = screen.io() {
    ui.run(
      edit state,
      ui.Options { uses_mouse: false },
      (edit draft, edit provider) => with ui.View = edit provider { view.show(edit draft) },
    )
  })

  // If a signal stopped the program, it exits by that signal once main has returned.
  if received is some(signal) { Signals.exit_with_signal(signal) }
  ending
}

fn main() -> u8 {
  options = cli.read<Options>("slippage") catch e { return cli.report(e) }
  both = load(options) catch e { return io.report(1, "slippage: {e.message}") }

  var state = view.Screen { app: App.new(both) }
  ending = run_on_screen(edit state) catch e {
    return io.report(1, "slippage: can't use the terminal: {e}")
  }

  match ending {
    :quit => 0
    :interrupted => 130  // as a shell reports Ctrl-C
  }
}
