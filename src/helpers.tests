// Small plans for tests.
import ./calendar { Calendar }
import ./causes { Survey, walk_back }
import ./comparison { Comparison }
import ./schedule { Schedule }
import ./steps { Step }
import ./task_list { Link, Task }

// With so few values, generated plans are full of ties, milestones and circles.
pub type Few = Int where 0 <= it <= 3
pub data Sketch { days: Few, after: List<u8> }

fn task_from(sketch: Sketch, at: Size, choices: Size) -> Task {
  picks = if choices == 0 { sketch.after[..0] } else { sketch.after.first_items(3) }
  after = Set.of(picks.map(pick => Size(Int(pick) % choices))).keys().map(task => Link { task })
  Task { id: "t{at}", name: "Task {at}", phases: [], days: sketch.days, after }
}

// Any task may wait for any other, or for itself.
pub fn tangled_plan(sketches: [Sketch]) -> List<Task> {
  List.filled_by(sketches.size, at => task_from(sketches[at], at, sketches.size))
}

// A task only waits for ones above it, so there are no circles.
pub fn sound_plan(sketches: [Sketch]) -> List<Task> {
  List.filled_by(sketches.size, at => task_from(sketches[at], at, at))
}

// Reads tasks such as "a 3; b 2 a; m 0 a b", which are an id, days and predecessors. An id such as
// "Build>Walls>b" also gives the task's phases, and "@01-22" is a date in 2027.
pub fn plan(text: Str) -> List<Task> {
  task_list.parse(plan_csv(text)) catch e { panic("{e.message}") }
}

pub fn plan_csv(text: Str) -> Text {
  var rows = "phase,id,name,days,predecessors,not_before\n"
  for task in text.split(';') {
    words = task.words().list()
    [path, days, ..] = words else panic("a task needs an id and days")
    (phase, id) = match path.cut_last('>') {
      (outer, some(last)) => (outer, last)
      else => ("", path)
    }

    links = words[2..].filter(word => not word.starts_with("@")).join(" ")
    date = words.filter(word => word.starts_with("@")).join("").replace("@", "2027-")
    rows.add("{phase},{id},{id.upper_ascii()},{days},{links},{date}\n")
  }

  rows
}

// The project starts on Monday 4 January 2027.
fn calendar_with(holidays: Str) -> Calendar {
  calendar.parse("start 2027-01-04\n{holidays}") catch e { panic("{e.message}") }
}

pub fn schedule_of(tasks: [Task]) -> Schedule {
  Schedule.of(tasks, calendar_with("").releases(tasks))
}

// A calendar's line for the project's second Monday.
pub const monday_off = "holiday 2027-01-11"

pub fn compare_tasks(original: [Task], current: [Task], holidays: Str = "") -> Comparison {
  Comparison.of(original, current, calendar_with(holidays)) catch _ { panic("the plans are short") }
}

pub fn compare(original: Str, current: Str, holidays: Str = "") -> Comparison {
  compare_tasks(plan(original), plan(current), holidays)
}

pub fn position_of(comparison: Comparison, id: Str) -> Size {
  comparison.entries.find_where(entry => entry.id == id) else panic("there is no {id}")
}

// Every walk that a project has, when she asks so many times for the next branch at each tie.
pub fn every_walk(both: Comparison, survey: Survey, turn: Int) -> List<List<Step>> {
  positions = List.filled_by(both.entries.size, at => Size(at))
  turns = Map.of(positions, at => (at, turn))
  positions.filter_map(target => walk_back(both.entries, survey, target, turns))
}
