// Small plans for tests.
import ./calendar
import ./comparison { Comparison }
import ./task_list { Link, Task }

// With so few values, generated plans are full of ties, milestones and circles.
pub type Few = Int where 0 <= it <= 3
pub data Sketch { days: Few, after: List<u8> }

fn task_from(sketch: Sketch, at: Size, choices: Size) -> Task {
  picks = if choices == 0 { sketch.after[..0] } else { sketch.after.first_items(3) }
  after = Set.of(picks.map(pick => Size(Int(pick) % choices))).keys().map(task => Link { task })
  Task { id: "t{at}", name: "Task {at}", phases: [], days: sketch.days, after }
}

// Any task may wait for any other, or for itself.
pub fn tangled_plan(sketches: [Sketch]) -> List<Task> {
  List.filled_by(sketches.size, at => task_from(sketches[at], at, sketches.size))
}

// A task only waits for ones above it, so there are no circles.
pub fn sound_plan(sketches: [Sketch]) -> List<Task> {
  List.filled_by(sketches.size, at => task_from(sketches[at], at, at))
}

// Reads tasks such as "a 3; b 2 a; m 0 a b", which are an id, days and predecessors. An id such as
// "Build>Walls>b" also gives the task's phases.
pub fn plan(text: Str) -> List<Task> {
  var rows = "phase,id,name,days,predecessors\n"
  for task in text.split(';') {
    words = task.words().list()
    [path, days, ..] = words else panic("a task needs an id and days")
    (phase, id) = match path.cut_last('>') {
      (outer, some(last)) => (outer, last)
      else => ("", path)
    }

    rows.add("{phase},{id},{id.upper_ascii()},{days},{words[2..].join(" ")}\n")
  }

  task_list.parse(rows) catch e { panic("{e.message}") }
}

// The project starts on Monday 4 January 2027, and has the next Monday off.
pub fn compare_tasks(original: [Task], current: [Task]) -> Comparison {
  days = calendar.parse("start 2027-01-04\nholiday 2027-01-11") catch e { panic("{e.message}") }
  Comparison.of(original, current, days) catch _ { panic("the plans are short") }
}

pub fn compare(original: Str, current: Str) -> Comparison {
  compare_tasks(plan(original), plan(current))
}

pub fn position_of(comparison: Comparison, id: Str) -> Size {
  comparison.entries.find_where(entry => entry.id == id) else panic("there is no {id}")
}
