// The rule for removed tasks: when they would run if they were put back, and which of a walk's days
// of less waiting they take.
import ./comparison { Entry, Span, Version }
import ./drivers { Driver, former_link, held_up, holds_until, original_drivers, ready_by }
import ./schedule { Schedule }
import ./steps { Removal, Step }
import ./task_list { Link, Task }

// The current plan with the removed tasks put back. It prices putting back any link or date that
// held a task up, since that link may be to a removed task. `spans` has an item for each entry.
pub type Restored { spans: List<Span?> }

// A task that's still in the current plan stays where it is, or waits for itself if a circle holds
// it up.
pub fn Restored.of(entries: [Entry]) -> Restored {
  var tasks = List<Task>(), releases = List<Size?>()
  for at, entry in entries {
    var task = Task { id: entry.id, name: "", phases: [], days: 0, after: [] }
    if entry.current is some(now) {
      task.days = now.days
      if now.span is none { task.after.push(Link { task: at }) }
      releases.push(now.span?.start)
    } else {
      was = entry.original else panic("an entry is in one of the plans")
      task.days = was.days
      task.after = was.after
      releases.push(was.release)
    }

    tasks.push(task)
  }

  spans = Schedule.of(tasks, releases).timings
    .map(found => found.map(timing => Span { start: timing.start, end: timing.end }))
  Restored { spans }
}

// When an original driver would let its task start, if it were put back too. This is none if a
// circle holds up its predecessor.
pub fn Restored.ready_time(self, entries: [Entry], was: Version, driver: Driver) -> Int? {
  match driver {
    :link(link) => ready_by(
      link,
      if entries[link.task].current is some(now) { now.span } else { @spans[link.task] },
    )
    :date => was.release.map(time => Int(time))
    :project_start => 0
  }
}

// Which of a task's original drivers would cost most to put back.
pub fn Restored.costliest(self, entries: [Entry], at: Size, awaited: [Driver]) -> Driver {
  was = entries[at].original else panic("only an old task waited")
  awaited.max_by(driver => @ready_time(entries, was, driver) else Int.min_value())
    else panic("something held the task up")
}

// How much later a step that waits less would start, with this original driver put back. If a
// circle makes that unknown, it's taken to cost all the days of less waiting.
pub fn Restored.cost(self, entries: [Entry], step: Step, driver: Driver) -> Int {
  was = entries[step.entry].original else panic("only an old task waited")
  span = entries[step.entry].current?.span else panic("only a task with dates waited")
  ready = @ready_time(entries, was, driver) else return -step.waiting
  max(ready - span.start, 0)
}

// Fills in each step's `removed`. The earliest step goes first, so that a step has the same reasons
// wherever the walk began.
pub fn credit_removed_tasks(entries: [Entry], restored: Restored, edit steps: List<Step>) {
  claim have_same_days(steps, old steps) and credits_removed(entries, steps)

  var pool = Pool.of(entries)
  for at in reverse 0..steps.size {
    invariant every step in steps[at..] {
      may_credit_removed(entries, step, step.removed.sum(removal => removal.days))
    }

    invariant every task: Size {
      steps[at..].sum(step => days_of(step.removed, task)) + pool.days_left(task)
        == removed_duration(entries, task)
    }

    offer = offer_to_removed(entries, restored, steps[at])
    steps[at].removed = if offer is some((nearest, days)) { pool.draw(nearest, days) } else { [] }
  }
}

// If only removed tasks held a step up, returns its link to one and the days that they may take.
fn offer_to_removed(entries: [Entry], restored: Restored, step: Step) -> (Link, Size)? {
  claim if result is some((_, days)) { may_credit_removed(entries, step, days) }

  if step.waiting >= 0 { return none }
  awaited = original_drivers(entries, step.entry)
  if not awaited.all(driver => driver is :link(link) and entries[link.task].current is none) {
    return none
  }

  :link(nearest) = restored.costliest(entries, step.entry, awaited) else panic("they're all links")
  if former_link(entries[step.entry], step.driver) is none { return (nearest, -step.waiting) }

  // It always had the next step as a predecessor, so any slack that it used was real. They only get
  // the days that the dropped link would have.
  (nearest, min(restored.cost(entries, step, :link(nearest)), -step.waiting))
}

// A removed task may have held up several steps of a walk, and they share its days. For each entry,
// `left` has the days that it can still take, and `behind` has the next link of its chain.
type Pool { left: List<Size>, behind: List<Link?> }

fn Pool.of(entries: [Entry]) -> Pool {
  claim every task: Size { result.days_left(task) == removed_duration(entries, task) }

  Pool {
    left: entries.map(entry => if entry.current is none { entry.original?.days else 0 } else { 0 }),
    behind: entries.map(entry => removed_holder(entries, entry)),
  }
}

// If the task was removed, returns its first link to a removed task that held it up.
fn removed_holder(entries: [Entry], entry: Entry) -> Link? {
  if entry.current is not none { return none }
  was = try entry.original
  start = (try was.span).start
  was.after.first_where(
    link => entries[link.task].current is none and holds_until(entries, :original, link, start)
  )
}

// Shares out up to `days` along the chain of removed tasks that begins with this link.
fn Pool.draw(edit self, nearest: Link, days: Size) -> List<Removal> {
  claim result.sum(removal => removal.days) <= days
  claim every task: Size {
    @days_left(task) + days_of(result, task) == (old self).days_left(task)
  }

  var removals = List<Removal>(), wanted = days, link = nearest, passed = List<Size>()
  loop {
    invariant removals.sum(removal => removal.days) + wanted == days
    invariant every task: Size {
      @days_left(task) + days_of(removals, task) == (old self).days_left(task)
    }

    // Behind an SS link, a task's duration added nothing.
    taken = if link.from is :end { min(@left[link.task], wanted) } else { 0 }
    if taken > 0 { removals.push(Removal { task: link.task, days: taken }) }
    @left[link.task] -= taken
    wanted -= taken
    if wanted == 0 { break }
    next = @behind[link.task] else break
    passed.push(link.task)
    link = next
  }

  // Later steps skip what's used up, or thousands of them could each go down the same long chain.
  for task in passed { @behind[task] = link }
  removals
}

// The rest of this file has the terms that claims use.

// Over the whole walk, no task takes more days than it lasted, or any unless it was removed.
pub spec fn credits_removed(entries: [Entry], steps: [Step]) -> Bool {
  every step in steps {
    may_credit_removed(entries, step, step.removed.sum(removal => removal.days))
  }
    and every task: Size {
      steps.sum(step => days_of(step.removed, task)) <= removed_duration(entries, task)
    }
}

// Removed tasks only take days of less waiting, and only from a step that nothing else held up.
spec fn may_credit_removed(entries: [Entry], step: Step, days: Int) -> Bool {
  days == 0 or (days <= -step.waiting and was_held_only_by_removed(entries, step.entry))
}

spec fn was_held_only_by_removed(entries: [Entry], at: Int) -> Bool {
  not held_up(entries, :date, at) and every link in entries.get(at)?.original?.after else [] {
    not held_up(entries, :link(link), at) or entries.get(link.task)?.current is none
  }
}

spec fn have_same_days(steps: [Step], others: [Step]) -> Bool {
  steps.size == others.size and every i, step in steps {
    step.is_same_stop(others[i])
      and step.own == others[i].own
      and step.driver_change == others[i].driver_change
      and step.waiting == others[i].waiting
  }
}

spec fn Pool.days_left(self, task: Int) -> Int { @left.get(task) else 0 }

// The days that these removals give to one task.
spec fn days_of(removals: [Removal], task: Int) -> Int {
  removals.sum(removal => if removal.task == task { removal.days } else { 0 })
}

// How long a task originally lasted if it was removed, and otherwise 0.
spec fn removed_duration(entries: [Entry], task: Int) -> Int {
  entry = entries.get(task) else return 0
  if entry.current is none { entry.original?.days else 0 } else { 0 }
}
