// Types into the built program, PROGRAM, on a terminal of its own, and checks what it draws.
// Whole screens are tested in src/view.tests.
import exec
import io
import net
import settings
import tasks
import extra/tui

const example: [(Str, [u8])] = embed "../example/"

// Plays the program's output on `screen`, which is a terminal emulator, until that shows `text`.
fn wait_for(terminal: net.Conn, edit screen: tui.Pane, text: Str) {
  while not screen.frame(0).text().contains(text) {
    output = tasks.limit_waits(30s, () => terminal.next()) catch _ { none }
    _ = screen.push(output else panic("it didn't show {text}, but {screen.frame(0).text()}"))
  }
}

// Runs the program on the files in this folder. Each step has keys to type, and text to wait for.
// The text has to come within `patience` of the keys.
fn play(steps: [(Str, Str)], patience: Duration = 30s) {
  program = settings.program("PROGRAM") else panic("PROGRAM isn't set")
  options = exec.Start {
    input: :terminal,
    output: :terminal,
    rows: 24,
    columns: 80,
    input_permit: exec.any_input(),
  }

  started = exec.start("{program} original.csv current.csv calendar.txt", options)
  :started(child) = started else panic("it didn't start")
  terminal = Exec.stream(child, :input) else panic("it has no terminal")
  var screen = tui.Pane.new(80, 24, 0)
  for (keys, text) in steps {
    typed_at = Clock.monotonic()
    terminal.add(keys.bytes)
    wait_for(terminal, edit screen, text)
    taken = Clock.monotonic() - typed_at
    if not keys.is_empty() and taken > patience { panic("it took {taken} to show {text}") }
  }

  terminal.add("q".bytes)

  // Read to the end, since it can't end while the terminal's buffer is full.
  while tasks.limit_waits(30s, () => terminal.next()) is not none {}
  if not exec.wait_for_end(child) is :exited(0) { panic("it didn't end cleanly") }
}

// 50,000 tasks of one day in a row, far more than the spec's hundreds.
fn long_plan(first_task: Str) -> Text {
  var text = "phase,id,name,days,predecessors\n{first_task}\n"
  for n in 1..50_000 {
    text.add("Phase {n / 1000} > Part {n / 50},t{n},Task {n},1,t{n - 1}\n")
  }

  text
}

// A line of CSV for each number from `first` to `last`.
fn numbered(first: Int, last: Int, line: fn(Int) -> Text) -> Text {
  List.filled_by(last - first + 1, at => line(first + at) + "\n").join("")
}

// Opens two plans, and walks back from the finish. No press may take a second.
fn walk_briskly(original: Str, current: Str, summary: Str) {
  io.save("original.csv", "id,name,days,predecessors\n{original}")
  io.save("current.csv", "id,name,days,predecessors\n{current}")
  play([("", "Row 1 of"), ("w", summary), ("w", "Step 2 of")], patience: 1s)
}

fn walk_past_tied_milestones() {
  milestones = numbered(2, 5000, n => "k{n},K{n},0,k{n - 1}")
  walk_briskly(
    "a,A,10,\nk1,K1,0,\n{milestones}",
    "a,A,13,\nk1,K1,0,a\n{milestones}",
    "Lost 3, gained 0: +3 A",
  )
}

fn walk_past_removed_tasks() {
  original = numbered(2, 2500, n => "x{n},X{n},2,x{n - 1}\nt{n},T{n},1,t{n - 1} x{n}")
  current = numbered(2, 2500, n => "t{n},T{n},1,t{n - 1}")
  walk_briskly("x1,X1,2,\nt1,T1,1,x1\n{original}", "t1,T1,1,\n{current}", "Lost 0, gained 2501")
}

// Every other step of the walk originally waited for the same chain of 20,000 removed tasks.
fn walk_past_one_removed_chain() {
  chain = numbered(1, 20_000, n => "x{n},,1,x{n - 1}")
  original = numbered(1, 15_000, n => "u{n},,1,\nt{n},,1,x20000")
  current = numbered(1, 15_000, n => "u{n},,1,t{n - 1}\nt{n},,1,u{n}")
  walk_briskly("x0,,1,\nt0,,1,\n{chain}{original}", "t0,,1,\n{current}", "Step 1 of 30002")
}

// All 50,000 tasks have new ids.
fn walk_past_new_ids() {
  io.save("original.csv", long_plan(",t0,Kickoff,1,"))
  io.save("current.csv", long_plan(",t0,Kickoff,8,").replace(",t", ",n"))
  play([
    ("", "7 working days late"),
    ("w", "Lost 50007, gained 50000: +8 Kickoff, -1 Task 49999 removed"),
    ("p", "Lost 7, gained 0, by phase: +7 outside any phase"),
  ])
}

type Shape =
  | chain
  | fed_chain
  | idle_milestones
  | tied_milestones
  | ladder
  | two_hubs
  | overlapping_hubs

// Thousands of tasks. The shapes share their ids, so from one to another, tasks and links are added
// and removed by the thousand.
fn shaped(shape: Shape) -> Text {
  count = 3000
  opening = "t0,T0,10,\nx0,X0,0,{if shape is :idle_milestones { "" } else { "t0" }}\n"
  rest = numbered(1, count, n => match shape {
    :chain => "t{n},,1,t{n - 1}"
    :fed_chain => "x{n},,2,x{n - 1}\nt{n},,1,t{n - 1} x{n}"
    :idle_milestones | :tied_milestones => "x{n},,0,x{n - 1}"
    :ladder => "x{n},,1,x{n - 1} t{n - 1}\nt{n},,1,x{n - 1} t{n - 1}"
    :two_hubs => "x{n},,1,x0\nt{n},,1,h1 h2"
    :overlapping_hubs => "x{n},,1,x0-2\nt{n},,1,h1+1 h2SS+1"
  })

  if shape is not :two_hubs | :overlapping_hubs { return opening + rest }
  ending = if shape is :two_hubs { "" } else { "SS+3" }
  every_x = List.filled_by(count, n => "x{n + 1}{ending}").join(" ")
  opening + rest + numbered(1, 2, n => "h{n},,0,{every_x}")
}

// 50,000 tasks that each have a date and start `lag` days into the one before.
fn dated_plan(date: Str, lag: Int) -> Text {
  rest = numbered(1, 49_999, n => "t{n},,9,t{n - 1}SS+{lag},{date}")
  "id,name,days,predecessors,not_before\nt0,,9,,{date}\n{rest}"
}

fn walk_back_to_a_far_date() {
  io.save("original.csv", dated_plan("9000-01-06", 1))
  io.save("current.csv", dated_plan("9000-01-13", 2))
  play([
    ("", "50,004 working days late"),
    ("w", "Lost 50004, gained 0: +5 date changed at t0, +1 link changed from"),
    ("\x1b[F", "its date changed from Mon 6 Jan 9000 to Mon 13 Jan 9000"),
  ])
}

// 50,000 tasks in a row, each in an outermost phase of its own.
fn phased_plan(days: Int) -> Text {
  rest = numbered(1, 49_999, n => "P{n} > Part,t{n},,{days},t{n - 1}")
  "phase,id,name,days,predecessors\nP0,t0,,{days},\n{rest}"
}

fn sum_up_many_phases() {
  io.save("original.csv", phased_plan(1))
  io.save("current.csv", phased_plan(2))
  play([
    ("", "50,000 working days late"),
    ("w", "Lost 50000, gained 0: +1 t49999, +1 t49998"),
    ("p", "Lost 50000, gained 0, by phase: +1 P0, +1 P1, +1 P2"),
  ])
}

fn main() {
  for (name, contents) in example { io.save("./{name}", contents) }
  play([
    ("", "Project finish: Tue 25 May 2027, 20 working days late (was Mon 26 Apr 2027)"),
    ("w", "Lost 37, gained 17: +22 Planning permission"),
    ("n", "Gained 4 days by taking 16 instead of 20."),
    ("\r++++", "Zoom: days"),
  ])
  play([
    ("", "Row 1 of"),
    ("Mw", "Library opens: Tue 25 May 2027"),
    ("p", "Lost 20, gained 0, by phase: +12 Approvals, +8 Build"),
  ])

  // The README's example.
  play([
    ("", "Row 1 of 7"),
    ("w", "+9 Remove asbestos, +6 Piling, -4 Put up the frame, -3 slack used at Put up the…"),
    ("nnnnn", "Lost 22 days by taking 62 instead of 40."),
    ("p", "Lost 20, gained 0, by phase: +12 Approvals, +8 Build"),
  ])

  io.save("original.csv", long_plan(",t0,Kickoff,1,"))
  io.save("current.csv", long_plan(",t0,Kickoff,8,"))
  play([("", "7 working days late"), ("wn", "Step 50001 of 50001"), ("\re", "Row 2 of 51051")])

  io.save("current.csv", long_plan(",t0,Kickoff,8,t49999"))
  play([("", "Project finish has no date"), ("o", "t0 waits for t49999, which waits for t49998")])

  sum_up_many_phases()
  walk_back_to_a_far_date()
  walk_past_tied_milestones()
  walk_past_removed_tasks()
  walk_past_one_removed_chain()
  walk_past_new_ids()
  for was in Shape.all {
    for now in Shape.all { walk_briskly(shaped(was), shaped(now), "Step 1 of") }
  }
}
