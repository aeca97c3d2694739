// Schedules both plans, and puts each task's two versions side by side.
part proofs/comparison

import ./calendar { Calendar, Day, last_day }
import ./circles { Circles }
import ./schedule { Schedule }
import ./slack { Delay, Slack, delay_moves_the_finish, holds_back }
import ./task_list { Link, Task, has_distinct_ids }

// Two times, in working days since the project began. They're equal for a milestone.
pub data Span { start: Size, end: Size }

// A task as one of the plans has it.
pub data Version {
  days: Size,
  after: List<Link>,  // These have its predecessors' positions among the entries.
  not_before: Day? = none,
  // The time from which that date lets it start, unless it's before the project.
  release: Size? = none,
  span: Span?,    // This is none if a circle holds it up.
  circle: Size?,  // The position of that circle among its plan's circles.
  slack: Int?,    // This is none if the plan has any circle, and so no finish.
} where if span is some(known) { known.end == known.start + days }

pub fn Version.link_to(self, earlier: Size) -> Link? {
  claim if result is some(link) {
    link.task == earlier and @after.has(link)
  } else {
    every link in @after { link.task != earlier }
  }

  @after.first_where(link => link.task == earlier)
}

// The answer of `link_to` for every predecessor, which is quicker when many are wanted.
pub fn Version.links_by_task(self) -> Map<Size, Link> {
  claim every task: Size { result.get(task) == @link_to(task) }

  var links = Map<Size, Link>()
  for done, link in @after {
    invariant every task: Size {
      links.get(task) == @after[..done].first_where(seen => seen.task == task)
    }

    if not links.has(link.task) { links[link.task] = link }
  }

  links
}

// A new task has no original version, and a removed one has no current version.
pub data Entry { id: Text, name: Text, phases: List<Text>, original: Version?, current: Version? }

pub type Side = original | current

// `entries` has the current tasks, then the removed ones, and last a milestone for the finish,
// which waits for all of them.
pub type Comparison {
  pub readonly entries: List<Entry>,
  pub readonly original_circles: List<Text>,
  pub readonly current_circles: List<Text>,
  pub readonly calendar: Calendar,
  // From the start to the end of the longer plan, and at least one.
  pub readonly working_days: List<Day>,
}
  claim every i, day in @working_days { @calendar.is_nth_day(i + 1, day) }
  claim @working_days.size > 0 and every entry in @entries {
    max(entry.original?.span?.end else 0, entry.current?.span?.end else 0) <= @working_days.size
  }

// A plan would end after the last date that can be written.
pub data OutOfDates {}

// `places` has the position among the entries for each of `versions`.
type Plan { places: List<Size>, versions: List<Version>, finish: Version, circles: List<Text> }

// `positions` has each task's position among the entries, by its id.
fn Plan.of(tasks: [Task], releases: [Size?], positions: Map<Text, Size>) -> Plan {
  spec timed = Schedule.of(tasks, releases)
  claim result.is_of(tasks, releases, timed, Slack.of(tasks, timed))
  claim every at, task in tasks { positions.get(task.id) == result.places[at] }

  times = Schedule.of(tasks, releases)
  spare = Slack.of(tasks, times)
  found = Circles.of(tasks)
  places = tasks.map(task => positions.get(task.id) else panic("every task has an entry"))

  versions = List.filled_by(tasks.size, at => Version {
    days: tasks[at].days,
    after: tasks[at].after.map(link => Link { ..link, task: places[link.task] }),
    not_before: tasks[at].not_before,
    release: releases[at],
    span: times.timings[at].map(timing => Span { start: timing.start, end: timing.end }),
    circle: found.held_by[at],
    slack: spare.map(known => known.days[at]),
  })

  after = places.map(task => Link { task })
  finish = if spare is some(known) {
    span = Span { start: known.finish, end: known.finish }
    Version { days: 0, after, span, circle: none, slack: 0 }
  } else {
    Version { days: 0, after, span: none, circle: 0, slack: none }
  }

  Plan { places, versions, finish, circles: found.all.map(circle => circle.describe(tasks)) }
}

// Puts each version in its place, on one side of the entries.
fn Plan.fill_in(self, edit entries: List<Entry>, side: Side) {
  proved require @places.size == @versions.size
  proved require every a in 0..@places.size {
    every b in 0..a { @places[a] != @places[b] }
  }

  claim @has_filled(old entries, entries, side)

  for at, version in @versions {
    edit entry = entries[@places[at]]
    match side {
      :original => entry.original = version
      :current => entry.current = version
    }
  }
}

fn Plan.last_end(self) -> Size {
  claim every version in @versions { (version.span?.end else 0) <= result }
  claim result == 0 or any version in @versions { version.span?.end == result }

  @versions.filter_map(version => version.span?.end).max() else 0
}

// Returns an entry with no versions yet for each id, and each one's position.
fn match_by_id(original: [Task], current: [Task]) -> (List<Entry>, Map<Text, Size>) {
  proved require has_distinct_ids(current)
  claim are_matched(result.0, original, current) and is_index_of(result.1, result.0)
  claim every entry in result.0 { entry.original is none and entry.current is none }

  var entries = List<Entry>(), positions = Map<Text, Size>()
  for done, Task { id, name, phases, .. } in current + original {
    invariant is_index_of(positions, entries)
    invariant if done <= current.size { entries.size == done } else { entries.size >= current.size }
    invariant every at, entry in entries {
      entry.original is none
        and entry.current is none
        and if at < current.size {
          entry.is_named_as(current[at])
        } else {
          any task in original { entry.is_named_as(task) }
        }
    }

    invariant every at in 0..original.size {
      current.size + at >= done or positions.has(original[at].id)
    }

    if positions.has(id) { continue }
    positions[id] = entries.size
    entries.push(Entry { id, name, phases, original: none, current: none })
  }

  (entries, positions)
}

// Tasks are matched by their ids.
pub fn Comparison.of(original: [Task], current: [Task], take calendar: Calendar) -> Comparison {
  proved require has_distinct_ids(original) and has_distinct_ids(current)
  claim if succeeds { identical(result.calendar, old calendar) }
  claim if succeeds {
    result.entries.size > 0
      and are_matched(result.entries[..result.entries.size - 1], original, current)
  }

  spec was_releases = (old calendar).releases(original)
  spec was_times = Schedule.of(original, was_releases)
  spec was_spare = Slack.of(original, was_times)
  claim if succeeds {
    holds_plan(result.entries, :original, original, was_releases, was_times, was_spare)
  }

  spec now_releases = (old calendar).releases(current)
  spec now_times = Schedule.of(current, now_releases)
  spec now_spare = Slack.of(current, now_times)
  claim if succeeds {
    holds_plan(result.entries, :current, current, now_releases, now_times, now_spare)
  }

  // It only fails if the working days run out before a task ends.
  spec room = (old calendar).worked_before(last_day + 1)
  claim fails == (room == 0 or was_times.runs_past(room) or now_times.runs_past(room))

  (blank, positions) = match_by_id(original, current)
  var entries = blank
  was = Plan.of(original, calendar.releases(original), positions)
  now = Plan.of(current, calendar.releases(current), positions)
  was.fill_in(edit entries, :original)
  now.fill_in(edit entries, :current)
  entries.push(Entry {
    id: "",
    name: "Project finish",
    phases: [],
    original: was.finish,
    current: now.finish,
  })

  proof placed_plan_is_held(was, entries, :original, original, was_releases, was_times, was_spare)
  proof placed_plan_is_held(now, entries, :current, current, now_releases, now_times, now_spare)

  length = max(max(was.last_end(), now.last_end()), 1)
  working_days = calendar.working_days(length) else fail OutOfDates {}
  Comparison {
    entries,
    original_circles: was.circles,
    current_circles: now.circles,
    calendar,
    working_days,
  }
}

// The position of the finish among the entries.
pub fn Comparison.finish(self) -> Size { @entries.size - 1 }

// The first and the last day of a span. A milestone falls on the working day before its time, or on
// the project's first day if there is none.
pub fn Comparison.dates(self, span: Span) -> (Day, Day) {
  claim @calendar.are_dates_of(span.start, span.end, result.0, result.1)

  // From its first date to its last, a task has just its number of working days.
  claim if span.start < span.end {
    @calendar.worked_before(result.1 + 1) - @calendar.worked_before(result.0)
      == span.end - span.start
  }

  last = @working_days[max(span.end - 1, 0)]
  (if span.start == span.end { last } else { @working_days[span.start] }, last)
}

pub fn Entry.is_critical(self) -> Bool { @current?.slack == 0 }

pub fn Entry.is_milestone(self) -> Bool { (@current?.days else @original?.days) == 0 }

// Whether it was in the original plan, but a circle left it no dates there.
pub fn Entry.was_undated(self) -> Bool { @original is some(was) and was.span is none }

pub fn Entry.had_not_before(self) -> Bool { @original?.not_before is not none }

// Whether it has only plain links, and no date, in each plan.
pub fn Entry.is_plain(self) -> Bool { has_plain_terms(@original) and has_plain_terms(@current) }

fn has_plain_terms(version: Version?) -> Bool {
  version?.not_before is none and (version?.after else []).all(link => link.is_plain())
}

// If a current task is put off by `extra` days, the finish moves by those beyond the slack that its
// entry shows. So the entry is critical just if putting it off a day would delay the finish.
pub proof fn critical_means_a_later_finish(
  original: [Task],
  current: [Task],
  calendar: Calendar,
  later_releases: [Size?],
  at: Size,
  extra: Size,
) {
  require has_distinct_ids(original), has_distinct_ids(current)
  require at < current.size, later_releases.size == current.size
  claim if Comparison.of(original, current, calendar) returns both
      and calendar.releases(current) returns releases
      and Schedule.of(current, later_releases) returns after
      and Slack.of(current, after) returns afresh {
    if both.entries.last()?.current?.span is some(finish) {
      both.entries[at].current?.slack is some(slack)
        and both.entries[at].current?.span is some(span)
        and if holds_back(releases, later_releases, at, span.start + extra) {
          afresh is some(delayed)
            and delayed.finish == finish.end + max(extra - slack, 0)
            and (extra != 1 or both.entries[at].is_critical() == (delayed.finish > finish.end))
        }
    } else {
      every entry in both.entries { not entry.is_critical() }
    }
  }

  if Comparison.of(original, current, calendar) returns both
      and calendar.releases(current) returns releases
      and Schedule.of(current, releases) returns before
      and Schedule.of(current, later_releases) returns after
      and Slack.of(current, before) returns some(slack)
      and Slack.of(current, after) returns afresh {
    prove holds_plan(both.entries, :current, current, releases, before, slack)
    prove stands_for(both.entries, at, current, at)
    if before.timings[at] is some(timing)
        and holds_back(releases, later_releases, at, timing.start + extra) {
      delay_moves_the_finish(
        Delay { tasks: current, releases, before, slack, at, extra, later_releases, after },
        afresh,
      )
    }
  }
}

// The rest of this file has the terms that the claims of `Comparison.of` use.

// The first entries are the current tasks, in order, and the rest are original ones. No two have
// the same id, and no task is left out.
pub spec fn are_matched(entries: [Entry], original: [Task], current: [Task]) -> Bool {
  entries.size >= current.size
    and every at, entry in entries {
      if at < current.size {
        entry.is_named_as(current[at])
      } else {
        any task in original { entry.is_named_as(task) }
      }
    }
    and every a in 0..entries.size {
      every b in 0..a { entries[a].id != entries[b].id }
    }
    and every task in original {
      any entry in entries { entry.id == task.id }
    }
}

spec fn Entry.is_named_as(self, task: Task) -> Bool {
  @id == task.id and @name == task.name and @phases == task.phases
}

// Whether a version has the duration, the date, the times and the slack of the task at this
// position.
spec fn Version.is_timed_as(
  self,
  tasks: [Task],
  releases: [Size?],
  times: Schedule,
  spare: Slack?,
  at: Int,
) -> Bool {
  tasks.get(at) is some(task)
    and @days == task.days
    and @not_before == task.not_before
    and releases.get(at) is some(release)
    and @release == release
    and times.timings.get(at) is some(timing)
    and @span?.start == timing?.start
    and @span?.end == timing?.end
    and if spare is some(known) { @slack == known.days.get(at) } else { @slack is none }
}

// Whether a version is a milestone at the plan's finish, with no slack, or else has neither.
spec fn Version.is_finish(self, spare: Slack?) -> Bool {
  @days == 0
    and @not_before is none
    and @release is none
    and @span?.end == spare?.finish
    and if spare is none { @slack is none } else { @slack == 0 }
}

pub spec fn Entry.version(self, side: Side) -> Version? {
  match side {
    :original => @original
    :current => @current
  }
}

// Whether the entry at `position` is that of the task at `at`. The last entry isn't any task's.
spec fn stands_for(entries: [Entry], position: Int, tasks: [Task], at: Int) -> Bool {
  0 <= position < entries.size - 1 and 0 <= at < tasks.size and entries[position].id == tasks[at].id
}

// Whether these are just the listed links, in the same order, to the entries of the same tasks.
spec fn all_stand_for(entries: [Entry], links: [Link], tasks: [Task], listed: [Link]) -> Bool {
  links.size == listed.size and every i, link in links {
    stands_for(entries, link.task, tasks, listed[i].task) and link.is_like(listed[i])
  }
}

// Whether one side of the entries is just this plan. Each entry has the duration, the date, the
// times, the slack and the links of the task with its id, or nothing if there's no such task. The
// last is the finish, which waits for every task.
pub spec fn holds_plan(
  entries: [Entry],
  side: Side,
  tasks: [Task],
  releases: [Size?],
  times: Schedule,
  spare: Slack?,
) -> Bool {
  every position, entry in entries {
    every at, task in tasks {
      if stands_for(entries, position, tasks, at) {
        entry.version(side) is some(version)
          and version.is_timed_as(tasks, releases, times, spare, at)
          and all_stand_for(entries, version.after, tasks, task.after)
      }
    }
  }
    and every position in 0..entries.size - 1 {
      entries[position].version(side) is none
        or any task in tasks { task.id == entries[position].id }
    }
    and entries.last() is some(last)
    and last.version(side) is some(finish)
    and finish.is_finish(spare)
    and finish.after.size == tasks.size
    and every at, link in finish.after {
      stands_for(entries, link.task, tasks, at) and link.is_plain()
    }
}
