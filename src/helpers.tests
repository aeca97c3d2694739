// Small plans for tests, and walks through them.
import ./calendar { Calendar }
import ./causes { Survey, walk_back }
import ./comparison { Comparison }
import ./explanations
import ./reasons { shares_of_waiting }
import ./schedule { Schedule }
import ./steps { Step }
import ./task_list { Link, Task }

// With so few values, generated plans are full of ties, milestones and circles.
pub type Few = Int where 0 <= it <= 3
pub data Sketch { days: Few, after: List<u8> }

fn task_from(sketch: Sketch, at: Size, choices: Size) -> Task {
  picks = if choices == 0 { sketch.after[..0] } else { sketch.after.first_items(3) }
  after = Set.of(picks.map(pick => Size(Int(pick) % choices))).keys().map(task => Link { task })
  Task { id: "t{at}", name: "Task {at}", phases: [], days: sketch.days, after }
}

// Any task may wait for any other, or for itself.
pub fn tangled_plan(sketches: [Sketch]) -> List<Task> {
  List.filled_by(sketches.size, at => task_from(sketches[at], at, sketches.size))
}

// A task only waits for ones above it, so there are no circles.
pub fn sound_plan(sketches: [Sketch]) -> List<Task> {
  List.filled_by(sketches.size, at => task_from(sketches[at], at, at))
}

// Reads tasks such as "a 3; b 2 a; m 0 a b", which are an id, days and predecessors. An id such as
// "Build>Walls>b" also gives the task's phases, and "@01-22" is a date in 2027.
pub fn plan(text: Str) -> List<Task> {
  task_list.parse(plan_csv(text)) catch e { panic("{e.message}") }
}

pub fn plan_csv(text: Str) -> Text {
  var rows = "phase,id,name,days,predecessors,not_before\n"
  for task in text.split(';') {
    words = task.words().list()
    [path, days, ..] = words else panic("a task needs an id and days")
    (phase, id) = match path.cut_last('>') {
      (outer, some(last)) => (outer, last)
      else => ("", path)
    }

    links = words[2..].filter(word => not word.starts_with("@")).join(" ")
    date = words.filter(word => word.starts_with("@")).join("").replace("@", "2027-")
    rows.add("{phase},{id},{id.upper_ascii()},{days},{links},{date}\n")
  }

  rows
}

// The project starts on Monday 4 January 2027.
fn calendar_with(holidays: Str) -> Calendar {
  calendar.parse("start 2027-01-04\n{holidays}") catch e { panic("{e.message}") }
}

pub fn schedule_of(tasks: [Task]) -> Schedule {
  Schedule.of(tasks, calendar_with("").releases(tasks))
}

// A calendar's line for the project's second Monday.
pub const monday_off = "holiday 2027-01-11"

pub fn compare_tasks(original: [Task], current: [Task], holidays: Str = "") -> Comparison {
  Comparison.of(original, current, calendar_with(holidays)) catch _ { panic("the plans are short") }
}

pub fn compare(original: Str, current: Str, holidays: Str = "") -> Comparison {
  compare_tasks(plan(original), plan(current), holidays)
}

pub fn position_of(comparison: Comparison, id: Str) -> Size {
  comparison.entries.find_where(entry => entry.id == id) else panic("there is no {id}")
}

// A walk, with all that it takes to put it into words.
pub data Walked { both: Comparison, survey: Survey, steps: List<Step> }

// The id of the project's finish.
pub const finish = ""

// The walk back from a task, after she has asked `turns` times for the next branch there.
pub fn walk_of(
  original: Str,
  current: Str,
  from: Str = "m",
  turns: Int = 0,
  holidays: Str = "",
) -> Walked {
  both = compare(original, current, holidays)
  (survey, target) = (Survey.of(both.entries), position_of(both, from))
  steps = walk_back(both.entries, survey, target, Map.of_pairs([(target, turns)]))
    else panic("{from} has no date")
  Walked { both, survey, steps }
}

fn Walked.id(self, at: Size) -> Text { @both.entries[at].id }

// Its tasks, as in "m b a".
pub fn Walked.path(self) -> Text { @steps.map(step => @id(step.entry)).join(" ") }

// Each step's task, its own days and the reasons for its waiting, as in "m 0 dropped a -8, c 2".
pub fn Walked.days(self) -> Text { @steps.map(step => @days_at(step)).join(", ") }

fn Walked.days_at(self, step: Step) -> Text {
  var text = "{@id(step.entry)} {step.own}"
  for removal in step.removed { text.add(" removed {@id(removal.task)} -{removal.days}") }
  for share in shares_of_waiting(@both.entries, @survey.restored, step) {
    reason: Text = match share.reason {
      :link_changed(_, _) => "link changed"
      :lag(_) => "lag"
      :date_changed => "date changed"
      :new_date => "new date"
      :new_link => "new link"
      :slack(:link(link)) => "slack behind {@id(link.task)}"
      :slack(_) => "slack"
      :overtaken(link) => "overtook {@id(link.task)}"
      :shortened(link) => "shortened {@id(link.task)}"
      :dropped(link) => "dropped {@id(link.task)}"
    }

    text.add(" {reason} {share.days_lost}")
  }

  text
}

pub fn Walked.summary(self) -> Text { explanations.summary(@both, @survey, @steps) }

pub fn Walked.by_phase(self) -> Text { explanations.summary_by_phase(@both, @steps) }

pub fn Walked.briefs(self) -> List<Text> {
  @steps.map(step => explanations.brief(@both, @survey, step))
}

pub fn Walked.reasons(self) -> List<Text> {
  List.filled_by(@steps.size, place => explanations.in_full(@both, @survey, @steps, place))
}

// Every walk that a project has, when she asks so many times for the next branch at each tie.
pub fn every_walk(both: Comparison, turn: Int) -> List<List<Step>> {
  positions = List.filled_by(both.entries.size, at => Size(at))
  turns = Map.of(positions, at => (at, turn))
  survey = Survey.of(both.entries)
  positions.filter_map(target => walk_back(both.entries, survey, target, turns))
}
