// Schedules both plans, and puts each task's two versions side by side.
import ./calendar { Calendar, Day }
import ./circles { Circles }
import ./schedule { Schedule }
import ./slack { Slack }
import ./task_list { Task, has_distinct_ids }

// Two times, in working days since the project began. They're equal for a milestone.
pub data Span { start: Size, end: Size }

// A task as one of the plans has it.
pub data Version {
  days: Size,
  after: List<Size>,  // The positions of its predecessors among the entries.
  span: Span?,        // This is none if a circle holds it up.
  circle: Size?,      // The position of that circle among its plan's circles.
  slack: Int?,        // This is none if the plan has any circle, and so no finish.
} where if span is some(known) { known.end == known.start + days }

// A new task has no original version, and a removed one has no current version.
pub data Entry { id: Text, name: Text, phases: List<Text>, original: Version?, current: Version? }

// `entries` has the current tasks, then the removed ones, and last a milestone for the finish,
// which waits for all of them.
pub type Comparison {
  pub readonly entries: List<Entry>,
  pub readonly original_circles: List<Text>,
  pub readonly current_circles: List<Text>,
  pub readonly calendar: Calendar,
  // From the start to the end of the longer plan, and at least one.
  pub readonly working_days: List<Day>,
}
  claim every i, day in @working_days { @calendar.is_nth_day(i + 1, day) }

// A plan would end after the last date that can be written.
pub data OutOfDates {}

// `places` has the position among the entries for each of `versions`.
type Plan { places: List<Size>, versions: List<Version>, finish: Version, circles: List<Text> }

// `positions` has each task's position among the entries, by its id.
fn Plan.of(tasks: [Task], positions: Map<Text, Size>) -> Plan {
  times = Schedule.of(tasks)
  spare = Slack.of(tasks, times)
  found = Circles.of(tasks)
  places = tasks.map(task => positions.get(task.id) else panic("every task has an entry"))

  versions = List.filled_by(tasks.size, at => Version {
    days: tasks[at].days,
    after: tasks[at].after.map(earlier => places[earlier]),
    span: times.timings[at].map(timing => Span { start: timing.start, end: timing.end }),
    circle: found.held_by[at],
    slack: spare.map(known => known.days[at]),
  })

  finish = if spare is some(known) {
    span = Span { start: known.finish, end: known.finish }
    Version { days: 0, after: places, span, circle: none, slack: 0 }
  } else {
    Version { days: 0, after: places, span: none, circle: 0, slack: none }
  }

  Plan { places, versions, finish, circles: found.all.map(circle => circle.describe(tasks)) }
}

fn Plan.last_end(self) -> Size {
  @versions.filter_map(version => version.span?.end).max() else 0
}

// The first entries are the current tasks, in order, and the rest are original ones. No two have
// the same id, and no task is left out.
pub spec fn are_matched(entries: [Entry], original: [Task], current: [Task]) -> Bool {
  entries.size >= current.size
    and every at, entry in entries {
      if at < current.size {
        entry.is_named_as(current[at])
      } else {
        any task in original { entry.is_named_as(task) }
      }
    }
    and every a in 0..entries.size {
      every b in 0..a { entries[a].id != entries[b].id }
    }
    and every task in original {
      any entry in entries { entry.id == task.id }
    }
}

spec fn Entry.is_named_as(self, task: Task) -> Bool {
  @id == task.id and @name == task.name and @phases == task.phases
}

// Whether `positions` has just the entries' ids, each with its entry's position.
spec fn is_index_of(positions: Map<Text, Size>, entries: [Entry]) -> Bool {
  every at, entry in entries { positions.get(entry.id) == at }
    and every id, at in positions { at < entries.size and entries[at].id == id }
}

// Returns an entry with no versions yet for each id, and each one's position.
fn match_by_id(original: [Task], current: [Task]) -> (List<Entry>, Map<Text, Size>) {
  proved require has_distinct_ids(current)
  claim are_matched(result.0, original, current) and is_index_of(result.1, result.0)
  claim every entry in result.0 { entry.original is none and entry.current is none }

  var entries = List<Entry>(), positions = Map<Text, Size>()
  for done, Task { id, name, phases, .. } in current + original {
    invariant is_index_of(positions, entries)
    invariant if done <= current.size { entries.size == done } else { entries.size >= current.size }
    invariant every at, entry in entries {
      entry.original is none
        and entry.current is none
        and if at < current.size {
          entry.is_named_as(current[at])
        } else {
          any task in original { entry.is_named_as(task) }
        }
    }

    invariant every at in 0..original.size {
      current.size + at >= done or positions.has(original[at].id)
    }

    if positions.has(id) { continue }
    positions[id] = entries.size
    entries.push(Entry { id, name, phases, original: none, current: none })
  }

  (entries, positions)
}

// Tasks are matched by their ids.
pub fn Comparison.of(original: [Task], current: [Task], take calendar: Calendar) -> Comparison {
  proved require has_distinct_ids(original) and has_distinct_ids(current)
  claim if succeeds { identical(result.calendar, old calendar) }
  claim if succeeds {
    result.entries.size > 0
      and are_matched(result.entries[..result.entries.size - 1], original, current)
  }

  (blank, positions) = match_by_id(original, current)
  var entries = blank
  (was, now) = (Plan.of(original, positions), Plan.of(current, positions))
  for at, version in was.versions { entries[was.places[at]].original = version }
  for at, version in now.versions { entries[now.places[at]].current = version }
  entries.push(Entry {
    id: "",
    name: "Project finish",
    phases: [],
    original: was.finish,
    current: now.finish,
  })

  length = max(max(was.last_end(), now.last_end()), 1)
  working_days = calendar.working_days(length) else fail OutOfDates {}
  Comparison {
    entries,
    original_circles: was.circles,
    current_circles: now.circles,
    calendar,
    working_days,
  }
}

// The position of the finish among the entries.
pub fn Comparison.finish(self) -> Size { @entries.size - 1 }

// The first and the last day of a span. A milestone falls on the last day of the work that leads to
// it, or on the project's first day if there is none.
pub fn Comparison.dates(self, span: Span) -> (Day, Day) {
  claim @calendar.are_dates_of(span.start, span.end, result.0, result.1)

  // From its first date to its last, a task has just its number of working days.
  claim if span.start < span.end {
    @calendar.worked_before(result.1 + 1) - @calendar.worked_before(result.0)
      == span.end - span.start
  }

  last = @working_days[max(span.end - 1, 0)]
  (if span.start == span.end { last } else { @working_days[span.start] }, last)
}

// How many working days later the current span ends, if both are known.
pub fn slip_between(original: Span?, current: Span?) -> Int? {
  (try current).end - (try original).end
}

pub fn Entry.slip(self) -> Int? { slip_between(@original?.span, @current?.span) }

pub fn Entry.is_critical(self) -> Bool { @current?.slack == 0 }

pub fn Entry.is_milestone(self) -> Bool { (@current?.days else @original?.days) == 0 }
