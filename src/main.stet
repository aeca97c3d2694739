// slippage CURRENT
//
// Reads a plan, and shows it on the terminal until the user quits.
import cli
import io
import screen_io { ScreenIo }
import system
import terminal
import extra/term_ui as ui
import ./task_list { Mistake, Task }
import ./view

// Shows a project's tasks.
data Options {
  current: cli.File,  // the current task list, as CSV
}

Options is cli.Cli { current as "CURRENT" }

// How long the program has to finish after a signal such as SIGTERM.
const time_to_stop = 5s

type Refusal { message: LogLine }

fn read_file<T: Owned>(file: cli.File, parse: fn(Str) -> T fails Mistake) -> T {
  text = io.read_text(file.path()) catch e {
    fail Refusal { message: system.unquoted_line(e.unquoted()) }
  }

  parse(text) catch e {
    fail Refusal { message: system.unquoted_line("{file.path().display()}:{e.line}: {e.message}") }
  }
}

// Takes over the terminal, runs the view until it ends, and then puts the terminal back.
fn run_on_screen(edit tasks: List<Task>) -> ui.Ending {
  (ending, received) = terminal.full_screen(time_to_stop, screen => with ScreenIo = screen.io() {
    ui.run(edit tasks, (edit draft, edit provider) => with ui.View = edit provider {
      view.show(draft)
    })
  })

  // If a signal stopped the program, it exits by that signal once main has returned.
  if received is some(signal) { Signals.exit_with_signal(signal) }
  ending
}

fn main() -> u8 {
  options = cli.read<Options>("slippage") catch e { return cli.report(e) }
  var tasks = read_file(options.current, task_list.parse) catch e {
    return io.report(1, "slippage: {e.message}")
  }

  ending = run_on_screen(edit tasks) catch e {
    return io.report(1, "slippage: can't use the terminal: {e}")
  }

  match ending {
    :quit => 0
    :interrupted => 130  // as a shell reports Ctrl-C
  }
}
