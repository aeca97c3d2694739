// Walks back from a task through the tasks that determine its date, and shares its slip among them.
import ./comparison { Entry }
import ./drivers { Driver, Offsets, determines, former_link }
import ./removals { Restored, credit_removed_tasks, credits_removed }
import ./steps { Step, total }
import ./task_list { Point }
import ./ties { Ties }

// What a walk needs to know of the whole plan, worked out once and not at each step.
pub data Survey { ties: Ties, restored: Restored }

pub fn Survey.of(entries: [Entry]) -> Survey {
  Survey { ties: Ties.of(entries), restored: Restored.of(entries) }
}

// Returns the steps from `target` back to the project's start or to a date, or none if the target
// has no dates. `turns` says how often the user has asked for the next branch at each task's tie.
pub fn walk_back(
  entries: [Entry],
  survey: Survey,
  target: Size,
  turns: Map<Size, Int>,
) -> List<Step>? {
  claim (result is none) == (entries[target].current?.span is none)
  claim if result is some(steps) {
    is_unbroken(entries, steps) and steps[0].entry == target and steps[0].point is :end
  }

  // The days that the steps gained and lost add up to how far the target moved.
  claim if result is some(steps)
      and entries[target].current?.span is some(now)
      and entries[target].original?.span is some(was) {
    total(steps) == now.end - was.end
  }

  // So it is from each step on. With each task's own days, that leaves one way to share them out.
  claim if result is some(steps) {
    is_shared_out(entries, steps) and credits_new_date(entries, steps)
  }

  claim if result is some(steps) { credits_removed(entries, steps) }

  _ = try entries[target].current?.span
  var chain = List<Step>(), at = target, point = Point.end
  loop {
    invariant if chain.first() is some(first) {
      first.entry == target and first.point is :end
    } else {
      at == target and point is :end
    }

    choices = survey.ties.branches_at(entries, at)
    if choices.is_empty() and entries[at].current?.span?.start != 0 {
      panic("only a link or a date can hold a task up")
    }

    turn = turns.get(at) else 0
    driver: Driver = if choices.is_empty() {
      :project_start
    } else {
      choices[turn.floor_mod(choices.size)]
    }

    chain.push(Step { entry: at, point, driver })
    :link(link) = driver else break
    at = link.task
    point = link.from
  }

  var steps = share_out(entries, chain)
  credit_new_date(entries, edit steps)
  credit_removed_tasks(entries, survey.restored, edit steps)
  steps
}

// Returns the same steps, with their days.
fn share_out(entries: [Entry], chain: [Step]) -> List<Step> {
  proved require is_unbroken(entries, chain)
  claim result.size == chain.size and every i, step in result { step.is_same_stop(chain[i]) }
  claim is_shared_out(entries, result)
  claim every step in result { step.waiting == 0 or had_dates(entries, step) }

  // `was_start` is when the task that was reached last started in the original plan.
  var steps = List<Step>(), was_start: Int = 0
  for left, stop in reverse chain {
    invariant steps.size == chain.size - left
    invariant every i in 0..steps.size { steps[i].is_same_stop(chain[chain.size - 1 - i]) }
    invariant every i in 0..steps.size {
      has_own_days(entries, steps[i]) and adds_up(entries, steps[..i + 1].reversed())
    }

    invariant every step in steps { step.waiting == 0 or had_dates(entries, step) }
    invariant left < chain.size or was_start == 0
    invariant if left < chain.size { total(steps) == movement(entries, chain[left], was_start) }

    entry = entries[stop.entry]
    now = entry.current else panic("a task on the walk is in the current plan")
    offsets = Offsets.of(entries, stop.entry, stop.driver, former_link(entry, stop.driver))
    prove offsets.now - offsets.was == change_in_driver(entries, entry, stop.driver)
    prove now.span is some(span) and total(steps) == span.start - (was_start + offsets.now)
    was_ready = was_start + offsets.was

    // A task that had no dates can't have been waiting.
    was_start = entry.original?.span?.start else was_ready
    own = if stop.point is :start { 0 } else { now.days - (entry.original?.days else 0) }
    steps.push(Step {
      ..stop,
      own,
      driver_change: offsets.now - offsets.was,
      waiting: was_ready - was_start,
    })
  }

  steps.reversed()
}

// If the walk ends at a new date, that gets the extra waiting of the nearest task that had dates.
fn credit_new_date(entries: [Entry], edit steps: List<Step>) {
  proved require steps.size > 0 and is_shared_out(entries, steps)
  proved require every step in steps { step.waiting == 0 or had_dates(entries, step) }
  claim steps.size == (old steps).size
    and every i, step in steps { step.is_same_stop((old steps)[i]) }
  claim is_shared_out(entries, steps) and credits_new_date(entries, steps)

  last = steps.size - 1
  if steps[last].driver is not :date or entries[steps[last].entry].had_not_before() { return }
  nearest =
    steps.find_last_where(step => entries[step.entry].original?.span is not none) else return
  extra = max(steps[nearest].waiting, 0)
  steps[nearest].waiting -= extra
  steps[last].waiting += extra
}

// The rest of this file has the terms that the claims above use.

// Each task's start is set by its driver, and the walk follows every link among those.
spec fn is_unbroken(entries: [Entry], steps: [Step]) -> Bool {
  steps.size > 0
    and steps[steps.size - 1].driver is not :link(_)
    and every step in steps { determines(entries, step.driver, step.entry) }
    and every i in 1..steps.size { steps[i - 1].leads_to(steps[i]) }
}

spec fn is_shared_out(entries: [Entry], steps: [Step]) -> Bool {
  every i in 0..steps.size {
    has_own_days(entries, steps[i]) and adds_up(entries, steps[i..])
  }
}

// The step's own days are the change in its task's duration, unless it explains the start. A task
// that had no dates has no change in its waiting, except for the days that a new date gets.
spec fn has_own_days(entries: [Entry], step: Step) -> Bool {
  entries.get(step.entry) is some(entry)
    and entry.current is some(now)
    and step.own == if step.point is :start { 0 } else { now.days - (entry.original?.days else 0) }
    and step.driver_change == change_in_driver(entries, entry, step.driver)
    and (step.waiting == 0
      or had_dates(entries, step)
      or (step.waiting > 0 and step.driver is :date and entry.original?.not_before is none))
}

// The change in the date that a step ends at, or in the link that it takes. A link's is measured on
// its predecessor's original dates.
spec fn change_in_driver(entries: [Entry], entry: Entry, driver: Driver) -> Int {
  if driver is :date and entry.original?.not_before is not none {
    return (entry.current?.release else 0) - (entry.original?.release else 0)
  }

  :link(link) = driver else return 0
  was = entry.original
  if was is some(version)
      and version.after.first_where(former => former.task == link.task) is some(former) {
    days = entries.get(link.task)?.original?.days else 0
    link.allows_from(0, days) - former.allows_from(0, days)
  } else if was is none or entries.get(link.task)?.original is none {
    link.lag
  } else {
    0
  }
}

// If the first step's task has dates in both plans, the steps add up to how far the point that it
// explains has moved.
spec fn adds_up(entries: [Entry], steps: [Step]) -> Bool {
  if steps.first() is some(first)
      and entries.get(first.entry) is some(entry)
      and entry.current?.span is some(now)
      and entry.original?.span is some(was) {
    total(steps) == if first.point is :start { now.start - was.start } else { now.end - was.end }
  } else {
    true
  }
}

// If the walk ends at a new date whose task had no dates, that gets all the extra waiting of the
// nearest task that did, and no more.
spec fn credits_new_date(entries: [Entry], steps: [Step]) -> Bool {
  last = steps.last() else return true
  if last.driver is not :date
      or entries.get(last.entry)?.original?.not_before is not none
      or had_dates(entries, last) {
    return true
  }

  (last.waiting == 0 or any step in steps { had_dates(entries, step) }) and every i, step in steps {
    if had_dates(entries, step)
        and every j in i + 1..steps.size { not had_dates(entries, steps[j]) } {
      step.waiting <= 0 and (step.waiting == 0 or last.waiting == 0)
    }
  }
}

spec fn had_dates(entries: [Entry], step: Step) -> Bool {
  entries.get(step.entry)?.original?.span is not none
}

// How far the point that a step explains has moved, if its task originally started at `was_start`.
spec fn movement(entries: [Entry], step: Step, was_start: Int) -> Int {
  entry = entries.get(step.entry) else return 0
  now = entry.current?.span else return 0
  match step.point {
    :start => now.start - was_start
    :end => now.end - (was_start + (entry.original?.days else 0))
  }
}
