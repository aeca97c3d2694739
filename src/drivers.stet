// What sets a task's start in each plan, and how that changed. The other parts of a walk build on
// these.
import ./comparison { Entry, Side, Span, Version }
import ./task_list { Link }

// What sets a task's start.
pub type Driver = link(Link) | date | project_start

// Whether a link sets its task's start in one of the plans, where the task starts at `start`.
pub fn holds_until(entries: [Entry], side: Side, link: Link, start: Size) -> Bool {
  earlier = match side {
    :original => entries[link.task].original?.span
    :current => entries[link.task].current?.span
  }

  ready_by(link, earlier) == start
}

// All the links that determine a task's start, of which there are several at a tie.
pub fn tied_links(entries: [Entry], at: Size) -> List<Link> {
  claim every link in result { determines(entries, :link(link), at) }
  claim every link in entries[at].current?.after else [] {
    result.has(link) or not determines(entries, :link(link), at)
  }

  version = entries[at].current else return []
  span = version.span else return []
  version.after.filter(link => holds_until(entries, :current, link, span.start))
}

// All that set a task's start in the original plan. The project's start only counts if nothing else
// does.
pub fn original_drivers(entries: [Entry], at: Size) -> List<Driver> {
  claim every driver in result { held_up(entries, driver, at) }
  claim every link in entries[at].original?.after else [] {
    result.has(:link(link)) or not held_up(entries, :link(link), at)
  }

  claim result.has(:date) == held_up(entries, :date, at)

  was = entries[at].original else return []
  span = was.span else return []
  var awaited = was.after
    .filter(link => holds_until(entries, :original, link, span.start))
    .map(link => Driver.link(link))
  if starts_on_its_date(was) { awaited.push(:date) }
  if awaited.is_empty() and span.start == 0 { awaited.push(:project_start) }
  awaited
}

pub fn starts_on_its_date(version: Version?) -> Bool {
  version?.span is some(span) and version?.release == span.start
}

// When a link lets its task start, if its predecessor has dates.
pub fn ready_by(link: Link, earlier: Span?) -> Int? {
  earlier.map(span => link.ready_time(span.start, span.end))
}

// The task's original link to the driver's predecessor, if it had one. Each call reads through the
// task's links, so in a loop over one task's links, use `former_links`.
pub fn former_link(entry: Entry, driver: Driver) -> Link? {
  :link(link) = driver else return none
  (try entry.original).link_to(link.task)
}

// All of the task's original links, by predecessor.
pub fn former_links(entry: Entry) -> Map<Size, Link> {
  was = entry.original else return Map()
  was.links_by_task()
}

// When a driver lets a task start, on its original terms and on its current ones. Both count from
// the original start of the link's predecessor, or else from the project's start.
pub data Offsets { was: Int, now: Int }

// `former` is the task's original link to the same predecessor. It can be left out if it's the
// same.
pub fn Offsets.of(entries: [Entry], at: Size, driver: Driver, former: Link?) -> Offsets {
  if driver is :date {
    entry = entries[at]
    now = entry.current?.release else panic("only a date in the project holds a task up")

    // An original date before the project's start counts from the start.
    was = if entry.had_not_before() { entry.original?.release else 0 } else { now }
    return Offsets { was, now }
  }

  :link(link) = driver else return Offsets { was: 0, now: 0 }
  earlier = entries[link.task].original
  was_days = earlier?.days else 0

  // If either task is new, the lag counts whole. A new link between old tasks includes its lag.
  is_either_new = earlier is none or entries[at].original is none
  was = former else Link { ..link, lag: if is_either_new { 0 } else { link.lag } }
  Offsets { was: was.ready_time(0, was_days), now: link.ready_time(0, was_days) }
}

// Days gained count for nothing.
pub fn Offsets.days_lost(self) -> Int { max(@now - @was, 0) }

// The rest of this file has the terms that claims use.

// Whether, in one of the plans, the task has this driver and starts just when it allows.
spec fn sets_start(entries: [Entry], side: Side, driver: Driver, at: Int) -> Bool {
  entries.get(at) is some(entry)
    and entry.version(side) is some(version)
    and version.span is some(span)
    and match driver {
      :link(link) => version.after.has(link)
        and entries.get(link.task) is some(earlier)
        and earlier.version(side)?.span is some(before)
        and link.allows_from(before.start, before.end) == span.start
      :date => version.release == span.start
      :project_start => span.start == 0
    }
}

pub spec fn determines(entries: [Entry], driver: Driver, at: Int) -> Bool {
  sets_start(entries, :current, driver, at)
}

pub spec fn held_up(entries: [Entry], driver: Driver, at: Int) -> Bool {
  sets_start(entries, :original, driver, at)
}
