// Walks back from a task through the tasks that determine its date, and shares its slip among them.
import graph { Graph }
import ./comparison { Entry, Version }
import ./schedule { Schedule }
import ./task_list { Link, Task }

// One task on the walk. Days that were lost are positive, and days that were gained are negative.
// `own` is the change in its duration, or all of that if it's new. `waiting` is the change in how
// long it waits once the next task on the walk has ended, since now it doesn't wait at all.
pub data Step { entry: Size, own: Int, waiting: Int }

pub fn Step.days_lost(self) -> Int { @own + @waiting }

// Why a task's waiting changed. A position is that of the task that it originally waited for.
pub type Reason =
  | new_link         // It waits for work that it originally didn't have to.
  | slack(Size)      // The path that now determines its date had that many days to spare.
  | overtaken(Size)  // It starts earlier, as that task ends earlier and no longer holds it up.
  | shortened(Size)  // The same, but that task still ties for last, or has been dropped as well.
  | dropped(Size)    // That task is no longer a predecessor.

// The part of a change in waiting that one reason accounts for.
pub data Share { days_lost: Int, reason: Reason }

// A walk from one task back to the start: the days that it blames on new links, and when its work
// ended in the original plan.
type Trail { blamed: Int = 0, was_reached: Int = 0 }

// The walk that starts one step later, at this task.
fn Trail.extended_to(self, entry: Entry) -> Trail {
  was_start = entry.original?.span?.start else @was_reached
  Trail {
    blamed: @blamed + max(@was_reached - was_start, 0),
    was_reached: was_start + (entry.original?.days else 0),
  }
}

// What a walk needs to know of the whole plan, worked out once and not at each step. Each list has
// an item for each entry. A trail is that of the walk that takes the first branch at every tie.
pub type Survey { restored_ends: List<Size?>, trails: List<Trail> }

pub fn Survey.of(entries: [Entry]) -> Survey {
  var survey = Survey {
    restored_ends: restored_schedule(entries).timings.map(timing => timing?.end),
    trails: List.filled(entries.size, Trail {}),
  }

  links = Graph.filled_by(
    entries.size,
    (edit edges, at) => for earlier in ending_last(entries, at) { edges.add(earlier) },
  )
  order = links.reverse_toposort() catch _ { panic("a task with dates is on no circle") }
  for at in order { survey.trails[at] = survey.first_trail(entries, at) }
  survey
}

// This needs the trails of the task's predecessors.
fn Survey.first_trail(self, entries: [Entry], at: Size) -> Trail {
  entry = entries[at]
  trails = ending_last(entries, at).map(earlier => @trails[earlier].extended_to(entry))
  least = trails.min_by(trail => trail.blamed) else return Trail {}.extended_to(entry)

  // Putting a tie in order reads its tasks' own links, which is too slow to do for every task.
  if trails.all(trail => trail.blamed > least.blamed or trail == least) { return least }
  @trails[drivers(entries, self, at)[0]].extended_to(entry)
}

// The days that a walk from `at` blames on new links, if it goes on through `earlier`.
fn Survey.blame(self, entries: [Entry], at: Size, earlier: Size) -> Int {
  @trails[earlier].extended_to(entries[at]).blamed
}

fn predecessors(version: Version?) -> List<Size> { (version?.after else []).map(link => link.task) }

// In the current plan, `earlier` is a predecessor of `later` and ends just as that starts.
spec fn determines(entries: [Entry], earlier: Int, later: Int) -> Bool {
  entries.get(later)?.current is some(version)
    and predecessors(version).has(earlier)
    and version.span is some(span)
    and entries.get(earlier)?.current?.span?.end == span.start
}

// Each task is determined by the next, and the last starts when the project does.
spec fn is_unbroken(entries: [Entry], chain: [Size]) -> Bool {
  chain.size > 0
    and entries.get(chain[chain.size - 1])?.current?.span?.start == 0
    and every i in 1..chain.size { determines(entries, chain[i], chain[i - 1]) }
}

// The step's own days are the change in its task's duration. A task that had no dates has no change
// in its waiting.
spec fn has_own_days(entries: [Entry], step: Step) -> Bool {
  entries.get(step.entry) is some(entry)
    and entry.current is some(now)
    and step.own == now.days - (entry.original?.days else 0)
    and (step.waiting == 0 or entry.original?.span is not none)
}

// If the first step's task has dates in both plans, the steps add up to how far it moved.
spec fn adds_up(entries: [Entry], steps: [Step]) -> Bool {
  if steps.first() is some(first)
      and entries.get(first.entry) is some(entry)
      and entry.current?.span is some(now)
      and entry.original?.span is some(was) {
    steps.sum(step => step.own + step.waiting) == now.end - was.end
  } else {
    true
  }
}

// All the predecessors that determine a task's start, of which there are several at a tie.
fn ending_last(entries: [Entry], at: Size) -> List<Size> {
  claim every earlier in result { determines(entries, earlier, at) }
  claim every earlier in predecessors(entries[at].current) {
    result.has(earlier) or not determines(entries, earlier, at)
  }

  version = entries[at].current else return []
  span = version.span else return []
  predecessors(version).filter(earlier => entries[earlier].current?.span?.end == span.start)
}

// Returns the branches that a walk can take from a task. The one that blames the fewest days on new
// links comes first.
pub fn drivers(entries: [Entry], survey: Survey, at: Size) -> List<Size> {
  claim every driver in result { determines(entries, driver, at) }

  // One is only left out if it leads to another.
  claim every earlier in predecessors(entries[at].current) {
    if determines(entries, earlier, at) and not result.has(earlier) {
      any other in predecessors(entries[at].current) {
        determines(entries, other, at) and predecessors(entries[other].current).has(earlier)
      }
    }
  }

  // By the survey's count, no predecessor that ties blames less than the first.
  claim every earlier in predecessors(entries[at].current) {
    if determines(entries, earlier, at) {
      result.size > 0 and survey.blame(entries, at, result[0]) <= survey.blame(entries, at, earlier)
    }
  }

  var branches = usual_branches(entries, at)

  // Work that's usually reached through a milestone is a branch if that blames less than any other.
  least =
    (branches + ending_last(entries, at)).min_by(earlier => survey.blame(entries, at, earlier))
  if least is some(earlier) { branches.push_unique(earlier) }
  branches.sort_by(earlier => survey.blame(entries, at, earlier))
  branches
}

// Returns a tie's branches, in the order that they have if they blame equally. The one that
// originally ended last comes first, as that's the one whose lateness mattered first.
fn usual_branches(entries: [Entry], at: Size) -> List<Size> {
  claim every driver in result { determines(entries, driver, at) }

  // One is only left out if it leads to another.
  claim every earlier in predecessors(entries[at].current) {
    if determines(entries, earlier, at) and not result.has(earlier) {
      any other in predecessors(entries[at].current) {
        determines(entries, other, at) and predecessors(entries[other].current).has(earlier)
      }
    }
  }

  tied = ending_last(entries, at)

  // A milestone ties with the work that leads to it, and the walk reaches that work through it,
  // unless that's a detour. Those come last.
  detours = detours_among(entries, tied, entries[at].original?.span?.start)
  var behind = Set<Size>()
  for earlier in tied {
    invariant every hidden in behind {
      any other in tied { predecessors(entries[other].current).has(hidden) }
    }

    if not detours.has(earlier) { behind.extend(predecessors(entries[earlier].current)) }
  }

  var branches = tied.filter(earlier => not behind.has(earlier))
  branches.sort_by(
    earlier => (detours.has(earlier), -(entries[earlier].original?.span?.end else -1))
  )
  prove every earlier in tied { branches.has(earlier) or behind.has(earlier) }
  branches
}

// A detour is a milestone that didn't set a task's original start, `was_start`, and has since been
// linked to work that the task waits for anyway. A walk through it would blame that link, which
// moved nothing. So would a walk through a milestone that waits for a detour, which is one too.
fn detours_among(entries: [Entry], tied: [Size], was_start: Size?) -> Set<Size> {
  all_tied = Set.of(tied)
  var newly_linked = List<Size>(), followers = Map<Size, List<Size>>()
  for at in tied {
    links = predecessors(entries[at].current).filter(earlier => all_tied.has(earlier))
    for earlier in links { followers.get_or_insert(earlier, []).push(at) }

    was = entries[at].original else continue
    span = was.span else continue
    if links.is_empty() or (was_start is some(start) and span.start >= start) { continue }
    if not Set.of(predecessors(was)).has_all(Set.of(links)) { newly_linked.push(at) }
  }

  graph.reachable(newly_linked, at => followers.get(at) else [])
}

// Returns the steps from `target` back to the start of the project, or none if it has no date.
// `turns` says how often the user has asked for the next branch at each task's tie.
pub fn walk_back(
  entries: [Entry],
  survey: Survey,
  target: Size,
  turns: Map<Size, Int>,
) -> List<Step>? {
  claim (result is none) == (entries[target].current?.span is none)
  claim if result is some(steps) {
    steps.size > 0
      and steps[0].entry == target
      and is_unbroken(entries, steps.map(step => step.entry))
  }

  // The days that the steps gained and lost add up to how far the target moved.
  claim if result is some(steps)
      and entries[target].current?.span is some(now)
      and entries[target].original?.span is some(was) {
    steps.sum(step => step.own + step.waiting) == now.end - was.end
  }

  // So it is from each step on. With each task's own days, that leaves one way to share them out.
  claim if result is some(steps) {
    every i in 0..steps.size {
      has_own_days(entries, steps[i]) and adds_up(entries, steps[i..])
    }
  }

  _ = try entries[target].current?.span
  var chain: List<Size> = [target], at = target
  loop {
    invariant chain.size > 0 and chain[0] == target and chain[chain.size - 1] == at

    choices = drivers(entries, survey, at)
    if choices.is_empty() { break }
    at = choices[(turns.get(at) else 0).floor_mod(choices.size)]
    chain.push(at)
  }

  if entries[at].current?.span?.start != 0 { panic("only a predecessor can hold a task up") }
  share_out(entries, chain)
}

fn share_out(entries: [Entry], chain: [Size]) -> List<Step> {
  proved require is_unbroken(entries, chain)
  claim result.map(step => step.entry) == chain
  claim every i in 0..result.size {
    has_own_days(entries, result[i]) and adds_up(entries, result[i..])
  }

  // `was_reached` is when the work so far ended in the original plan.
  var steps = List<Step>(), was_reached: Int = 0
  for left, at in reverse chain {
    invariant steps.size == chain.size - left
    invariant every i in 0..steps.size { steps[i].entry == chain[chain.size - 1 - i] }
    invariant every i in 0..steps.size {
      has_own_days(entries, steps[i]) and adds_up(entries, steps[..i + 1].reversed())
    }

    invariant left < chain.size or was_reached == 0
    invariant if left < chain.size {
      entries[chain[left]].current?.span is some(span)
        and steps.sum(step => step.own + step.waiting) == span.end - was_reached
    }

    // So the total so far is the slip of the task that was reached last.
    invariant if left < chain.size and entries[chain[left]].original?.span is some(span) {
      was_reached == span.end
    }

    entry = entries[at]
    now = entry.current else panic("a task on the walk is in the current plan")
    was_days = entry.original?.days else 0

    // A task that had no dates can't have been waiting.
    was_start = entry.original?.span?.start else was_reached
    steps.push(Step { entry: at, own: now.days - was_days, waiting: was_reached - was_start })
    was_reached = was_start + was_days
  }

  steps.reversed()
}

// Returns the next step's task, if the one at `place` is in both plans and didn't originally list
// it as a predecessor. The finish, which is the last entry, waits for every task without any link.
pub fn new_predecessor(entries: [Entry], steps: [Step], place: Size) -> Size? {
  (at, next) = (steps[place].entry, try steps.get(place + 1)?.entry)
  was = try entries[at].original
  if at == entries.size - 1 or was.link_to(next) is not none { none } else { next }
}

// In the original plan, `earlier` was a predecessor of `later` and ended just as that started.
spec fn held_up(entries: [Entry], earlier: Int, later: Int) -> Bool {
  entries.get(later)?.original is some(version)
    and predecessors(version).has(earlier)
    and version.span is some(span)
    and entries.get(earlier)?.original?.span?.end == span.start
}

// Whether the two plans bear out a reason for less waiting.
spec fn is_borne_out(entries: [Entry], step: Step, reason: Reason) -> Bool {
  after = predecessors(entries.get(step.entry)?.current)
  match reason {
    :new_link => false
    :slack(at) => held_up(entries, at, step.entry)
    :overtaken(at) =>
      held_up(entries, at, step.entry) and after.has(at) and not determines(entries, at, step.entry)
    :shortened(at) =>
      held_up(entries, at, step.entry) and after.has(at) == determines(entries, at, step.entry)
    :dropped(at) => held_up(entries, at, step.entry)
      and every other in after { not held_up(entries, other, step.entry) }
  }
}

// Whether a reason can have given as many days as it's credited with.
spec fn is_worth(entries: [Entry], step: Step, reason: Reason, gained: Int) -> Bool {
  entry = entries.get(step.entry) else return false
  (some(was), some(now)) = (entry.original?.span, entry.current?.span) else return false

  match reason {
    :new_link => false
    // The work that it now waits for ends at least that much later than it did.
    :slack(_) => gained <= now.start - (was.start + step.waiting)
    // The named task ends at least that much earlier, and this one starts that much earlier too.
    :overtaken(at) | :shortened(at) => gained <= was.start - now.start
      and (entries.get(at)?.current is none
        or (entries.get(at)?.current?.span is some(named) and gained <= was.start - named.end))
    // With the link back, the task would start at least that much later.
    :dropped(at) => if entries.get(at)?.current?.span is some(named) {
      gained <= named.end - now.start
    } else {
      true
    }
  }
}

// Shares out the change in a step's waiting among its reasons.
pub fn shares_of_waiting(entries: [Entry], survey: Survey, step: Step) -> List<Share> {
  claim result.sum(share => share.days_lost) == step.waiting
  claim every share in result {
    if step.waiting > 0 {
      share.days_lost > 0 and share.reason is :new_link
    } else {
      share.days_lost < 0
        and is_borne_out(entries, step, share.reason)
        and is_worth(entries, step, share.reason, -share.days_lost)
    }
  }

  if step.waiting == 0 { return [] }
  if step.waiting > 0 {
    return [Share { days_lost: step.waiting, reason: :new_link }]
  }

  entry = entries[step.entry]
  (some(was), some(now)) = (entry.original, entry.current) else panic("only an old task waited")
  (some(before), some(span)) = (was.span, now.span) else panic("only a task with dates waited")
  awaited = predecessors(was).filter(at => entries[at].original?.span?.end == before.start)
  still_after = Set.of(predecessors(now))
  kept = awaited.first_where(at => still_after.has(at))
  named = kept
    else awaited.max_by(at => end_if_kept(entries, survey, at) else -1)
    else panic("only a predecessor can hold a task up")

  end = end_if_kept(entries, survey, named)
  if kept is not none
      and not (entries[named].current?.span?.end is some(known) and known <= span.start) {
    panic("a task starts after its predecessors")
  }

  // This is when the task would start if it still waited for the named one.
  linked_start =
    max(end else return [Share { days_lost: step.waiting, reason: :dropped(named) }], span.start)
  gained = -step.waiting
  by_link = min(linked_start - span.start, gained)
  by_path = (before.start - linked_start).clamp(0, gained - by_link)
  by_slack = gained - by_link - by_path
  is_overtaken = kept is not none and end != span.start

  var shares = List<Share>()
  if by_link > 0 {
    shares.push(Share { days_lost: -by_link, reason: :dropped(named) })
  }

  if by_path > 0 {
    reason: Reason = if is_overtaken { :overtaken(named) } else { :shortened(named) }
    shares.push(Share { days_lost: -by_path, reason })
  }

  if by_slack > 0 {
    shares.push(Share { days_lost: -by_slack, reason: :slack(named) })
  }

  shares
}

// When a task ends in the current plan, or would if it and the other removed tasks were put back.
// This is none if a circle holds it up.
fn end_if_kept(entries: [Entry], survey: Survey, at: Size) -> Size? {
  claim if entries[at].current is some(now) { result == now.span?.end }

  if entries[at].current is some(now) { now.span?.end } else { survey.restored_ends[at] }
}

// The times of a plan with the removed tasks put back, in the order of the entries. A task that's
// still in the current plan stays where it is, or waits for itself if a circle holds it up.
fn restored_schedule(entries: [Entry]) -> Schedule {
  var tasks = List<Task>(), releases = List<Size?>()
  for at, entry in entries {
    var task = Task { id: entry.id, name: "", phases: [], days: 0, after: [] }
    if entry.current is some(now) {
      task.days = now.days
      if now.span is none { task.after.push(Link { task: at }) }
      releases.push(now.span?.start)
    } else {
      was = entry.original else panic("an entry is in one of the plans")
      task.days = was.days
      task.after = was.after
      releases.push(was.release)
    }

    tasks.push(task)
  }

  Schedule.of(tasks, releases)
}
