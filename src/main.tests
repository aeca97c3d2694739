// These tests run the real main on a fake terminal. Time is simulated, so waiting takes no time.
import sockets { FakeSignals }
import system { FakeDisk, FakeEnv, FakeLog, FakeStdin, FakeStdout }
import unix { FakeTerminal }
import ./helpers { plan_csv }

fn disk_with_plans() -> FakeDisk {
  var disk = FakeDisk.new()
  disk.files["calendar.txt"] = copy "start 2027-01-04".bytes
  disk.files["original.csv"] = copy "id,name,days,predecessors\na,Dig,3,\n".bytes
  disk.files["current.csv"] = copy "id,name,days,predecessors\na,Dig,5,\n".bytes
  disk
}

with Env = FakeEnv { arguments: ["original.csv", "current.csv", "calendar.txt"] },
  Fs, Disk, FileInfo, FileControl = disk_with_plans(),
  Log = FakeLog.new(),
  Signals = FakeSignals.new(),
  Stdin = FakeStdin { input: [], stays_open: true },
  Stdout, Console = FakeStdout.new(),
  Terminal = FakeTerminal.new()

test "q quits, and the terminal is put back" {
  // If the q were lost, the program would rightly keep running.
  run_as_written()
  Stdin.after(1s, "q")
  expect main() == 0 and Terminal.mode is :normal
  expect Stdout.out.contains("Dig") and Stdout.out.contains("+2")
}

test "no file is changed" {
  run_as_written()
  Stdin.after(1s, "jwn\rq")
  expect main() == 0 and Fs.changes_tried == 0
}

test "Ctrl-C isn't a success" {
  run_as_written()
  Stdin.after(1s, "\x03")
  expect main() == 130
}

test "the terminal is put back after SIGTERM" {
  run_as_written()  // If the signal were lost, the program would rightly keep running.
  Signals.after(1s, :term)
  _ = main()
  expect Terminal.mode is :normal and Signals.exit_signal == :term
}

test "it says so if there's no terminal" {
  run_as_written()  // A file that can't be read would rightly be reported first.
  Terminal.attached = false
  expect main() == 1 and Log.lines.any(line => line.contains("can't use the terminal"))
}

test "a missing file is named" {
  run_as_written()
  _ = Fs.files.swap_remove("current.csv")
  expect main() == 1
  expect Log.lines == ["slippage: current.csv: no such file or folder"]
}

test "a mistake is reported with its file and line" {
  run_as_written()
  Fs.files["current.csv"] = copy "id,name,days,predecessors\na,Dig,5,z\n".bytes
  expect main() == 1
  expect Log.lines == ["slippage: current.csv:2: the predecessor z isn't in this list"]
}

test "a bad link or date is reported at its line" {
  run_as_written()
  written = each("aFF", "a+", "a+1.5", "a aSS", "a @02-30")
  Fs.files["current.csv"] = copy plan_csv("a 3; b 5 {written}").bytes
  expect main() == 1
  expect Log.lines.size == 1 and Log.lines[0].starts_with("slippage: current.csv:3: ")
}

test "a plan that runs out of dates is refused" {
  run_as_written()
  Fs.files["calendar.txt"] = copy "start 9999-12-30".bytes
  expect main() == 1 and Log.lines == ["slippage: a plan runs past the year 9999"]
}

// Gives A, which takes 5 days in both plans, a date under each of these headings.
fn date_under(headings: [Str]) {
  columns = "id,name,days,predecessors"
  dates = ",2027-03-01".repeat(headings.size)
  Fs.files["original.csv"] = copy "{columns}\na,A,5,\n".bytes
  Fs.files["current.csv"] = copy "{columns},{headings.join(",")}\na,A,5,{dates}\n".bytes
}

test "a date counts under a heading such as Not before, and other columns are ignored" {
  run_as_written()
  (heading, finish) = each(
    ("Not before", "Fri 5 Mar 2027, 40 working days late"),
    ("Not before (old)", "Fri 8 Jan 2027, as planned"),
  )
  date_under([heading])
  Stdin.after(1s, "q")
  expect main() == 0 and Stdout.out.contains(finish)
}

test "two headings for one column are refused" {
  run_as_written()
  date_under(["Not before", "not_before"])
  Stdin.after(1s, "q")
  expect main() == 1
  expect Log.lines.size == 1 and Log.lines[0].starts_with("slippage: current.csv:1: ")
}

test "two headings that differ only in case are refused, though neither is read" {
  run_as_written()
  Fs.files["current.csv"] = copy "id,name,days,predecessors,Owner,owner\na,A,5,,Ann,Bo\n".bytes
  Stdin.after(1s, "q")
  expect main() == 1 and Log.lines == ["slippage: current.csv:1: two columns have the same name"]
}
