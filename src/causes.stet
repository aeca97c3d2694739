// Walks back from a task through the tasks that determine its date, and shares its slip among them.
import graph { Graph }
import ./comparison { Entry, Span, Version }
import ./drivers {
  Driver, Offsets, determines, former_link, held_up, links_by_task, original_drivers, ready_by,
  starts_on_its_date, tied_links,
}
import ./removals { Pool, Removal, days_of, removed_duration }
import ./schedule { Schedule }
import ./task_list { Link, Point, Task }

// One task on the walk. It explains the task's end, or its start if an SS link led to it. Days that
// were lost are positive, and days that were gained are negative.
pub data Step {
  entry: Size,
  point: Point,
  driver: Driver,
  own: Int = 0,    // The change in its duration, or all of that if it's new. A start has none.
  terms: Int = 0,  // The change in the driver itself, such as a longer lag.
  // The change in how long it waits after the driver, since now it doesn't at all.
  waiting: Int = 0,
  // The removed tasks that take some of its days of less waiting, the nearest first.
  removed: List<Removal> = [],
}

pub fn Step.days_lost(self) -> Int { @own + @terms + @waiting }

pub fn Step.removed_days(self) -> Int { @removed.sum(removal => removal.days) }

// Whether it gained or lost any days, even if they cancel out.
pub fn Step.has_days(self) -> Bool { @own != 0 or @terms != 0 or @waiting != 0 }

// Why a task's start moved, beyond what the next step explains. A reason for less waiting has what
// originally held the task up, as the original plan had it.
pub type Reason =
  | link_changed(was: Link, now: Link)  // The link that the walk takes, or one that was eased.
  | date_changed  // The date that the walk ends at, or one that was eased or removed.
  | new_date  // It waits for a date that the original lacked.
  | lag(Link)  // One of the link's tasks is new, so all of its lag is too.
  | new_link  // It waits for work that it originally didn't have to.
  | slack(Driver)  // The path that now determines its date had that many days to spare.
  | overtaken(Link)  // It starts earlier, as that task is earlier and no longer holds it up.
  // The same, but that link still ties for last, or was dropped or eased as well.
  | shortened(Link)
  | dropped(Link)  // That task is no longer a predecessor.
  | removed        // The step's removed tasks take these days.

// The part of a step's days that one reason accounts for.
pub data Share { days_lost: Int, reason: Reason }

// A walk back from one task: the days that it blames on new or changed links and dates, and when
// the task originally started. One that had no dates counts as starting when its driver would have
// let it.
type Trail { blamed: Int = 0, was_start: Int = 0 }

// What a walk needs to know of the whole plan, worked out once and not at each step. Each list has
// an item for each entry. A trail is that of the walk that takes the first branch at every tie.
// `former_links` has the original form of each link that changed, by its task and its predecessor.
pub type Survey {
  restored: List<Span?>,
  former_links: Map<(Size, Size), Link>,
  trails: List<Trail>,
}

pub fn Survey.of(entries: [Entry]) -> Survey {
  var survey = Survey {
    restored: restored_spans(entries),
    former_links: former_links(entries),
    trails: List.filled(entries.size, Trail {}),
  }

  links = Graph.filled_by(
    entries.size,
    (edit edges, at) => for link in tied_links(entries, at) { edges.add(link.task) },
  )
  order = links.reverse_toposort() catch _ { panic("a task with dates is on no circle") }
  for at in order { survey.trails[at] = survey.first_trail(entries, at) }
  survey
}

fn former_links(entries: [Entry]) -> Map<(Size, Size), Link> {
  var changed = Map<(Size, Size), Link>()
  for at, entry in entries {
    if entry.is_plain() { continue }
    (some(was), some(now)) = (entry.original, entry.current) else continue
    links = links_by_task(now)
    for former in was.after {
      if links.get(former.task) is some(link) and link != former {
        changed[(at, former.task)] = former
      }
    }
  }

  changed
}

// This needs the trails of the task's predecessors.
fn Survey.first_trail(self, entries: [Entry], at: Size) -> Trail {
  var trails = tied_links(entries, at).map(link => @trail_by(entries, at, :link(link)))
  if starts_on_its_date(entries[at].current) { trails.push(@trail_by(entries, at, :date)) }
  least = trails.min_by(trail => trail.blamed) else return @trail_by(entries, at, :project_start)

  // Putting a tie in order reads its tasks' own links, which is too slow to do for every task.
  if trails.all(trail => trail.blamed > least.blamed or trail == least) { return least }
  @trail_by(entries, at, branches_at(entries, self, at)[0])
}

// The walk back from `at` that goes on through this driver.
fn Survey.trail_by(self, entries: [Entry], at: Size, driver: Driver) -> Trail {
  var rest = Trail {}, former: Link? = none
  if driver is :link(link) {
    rest = @trails[link.task]
    former = @former_links.get((at, link.task))
  }

  offsets = Offsets.of(entries, at, driver, former)
  was_ready = rest.was_start + offsets.was
  was_start = entries[at].original?.span?.start else was_ready

  // The lag to or from a new task isn't a change, so it doesn't count.
  changed = if driver is :date or former is not none { offsets.days_lost() } else { 0 }
  Trail { blamed: rest.blamed + max(was_ready - was_start, 0) + changed, was_start }
}

// The days that a walk from `at` blames on new or changed links and dates, if it goes on through
// this driver.
fn Survey.blame(self, entries: [Entry], at: Size, driver: Driver) -> Int {
  @trail_by(entries, at, driver).blamed
}

// Whether the step's driver is a link, and `next` explains the point that it counts from.
spec fn Step.leads_to(self, next: Step) -> Bool {
  @driver is :link(link) and next.entry == link.task and next.point == link.from
}

// Each task's start is set by its driver, and the walk follows every link among those.
spec fn is_unbroken(entries: [Entry], steps: [Step]) -> Bool {
  steps.size > 0
    and steps[steps.size - 1].driver is not :link(_)
    and every step in steps { determines(entries, step.driver, step.entry) }
    and every i in 1..steps.size { steps[i - 1].leads_to(steps[i]) }
}

spec fn Step.is_same_stop(self, other: Step) -> Bool {
  @entry == other.entry and @point == other.point and @driver == other.driver
}

spec fn have_same_days(steps: [Step], others: [Step]) -> Bool {
  steps.size == others.size and every i, step in steps {
    step.is_same_stop(others[i])
      and step.own == others[i].own
      and step.terms == others[i].terms
      and step.waiting == others[i].waiting
  }
}

// The change in the date that a step ends at, or in the link that it takes. A link's is measured on
// its predecessor's original dates.
spec fn change_in_terms(entries: [Entry], entry: Entry, driver: Driver) -> Int {
  if driver is :date and entry.original?.not_before is not none {
    return (entry.current?.release else 0) - (entry.original?.release else 0)
  }

  :link(link) = driver else return 0
  was = entry.original
  if was is some(version)
      and version.after.first_where(former => former.task == link.task) is some(former) {
    days = entries.get(link.task)?.original?.days else 0
    link.allows_from(0, days) - former.allows_from(0, days)
  } else if was is none or entries.get(link.task)?.original is none {
    link.lag
  } else {
    0
  }
}

spec fn had_dates(entries: [Entry], step: Step) -> Bool {
  entries.get(step.entry)?.original?.span is not none
}

// The step's own days are the change in its task's duration, unless it explains the start. A task
// that had no dates has no change in its waiting, except for the days that a new date gets.
spec fn has_own_days(entries: [Entry], step: Step) -> Bool {
  entries.get(step.entry) is some(entry)
    and entry.current is some(now)
    and step.own == if step.point is :start { 0 } else { now.days - (entry.original?.days else 0) }
    and step.terms == change_in_terms(entries, entry, step.driver)
    and (step.waiting == 0
      or had_dates(entries, step)
      or (step.waiting > 0 and step.driver is :date and entry.original?.not_before is none))
}

pub spec fn total(steps: [Step]) -> Int { steps.sum(step => step.own + step.terms + step.waiting) }

// If the first step's task has dates in both plans, the steps add up to how far the point that it
// explains has moved.
spec fn adds_up(entries: [Entry], steps: [Step]) -> Bool {
  if steps.first() is some(first)
      and entries.get(first.entry) is some(entry)
      and entry.current?.span is some(now)
      and entry.original?.span is some(was) {
    total(steps) == if first.point is :start { now.start - was.start } else { now.end - was.end }
  } else {
    true
  }
}

spec fn is_shared_out(entries: [Entry], steps: [Step]) -> Bool {
  every i in 0..steps.size {
    has_own_days(entries, steps[i]) and adds_up(entries, steps[i..])
  }
}

// If the walk ends at a new date whose task had no dates, that gets all the extra waiting of the
// nearest task that did, and no more.
spec fn credits_new_date(entries: [Entry], steps: [Step]) -> Bool {
  last = steps.last() else return true
  if last.driver is not :date
      or entries.get(last.entry)?.original?.not_before is not none
      or had_dates(entries, last) {
    return true
  }

  (last.waiting == 0 or any step in steps { had_dates(entries, step) }) and every i, step in steps {
    if had_dates(entries, step)
        and every j in i + 1..steps.size { not had_dates(entries, steps[j]) } {
      step.waiting <= 0 and (step.waiting == 0 or last.waiting == 0)
    }
  }
}

// Removed tasks only take days of less waiting, and only from a step that nothing else held up.
spec fn may_credit_removed(entries: [Entry], step: Step, days: Int) -> Bool {
  days == 0 or (days <= -step.waiting and was_held_only_by_removed(entries, step.entry))
}

spec fn was_held_only_by_removed(entries: [Entry], at: Int) -> Bool {
  not held_up(entries, :date, at) and every link in entries.get(at)?.original?.after else [] {
    not held_up(entries, :link(link), at) or entries.get(link.task)?.current is none
  }
}

// Over the whole walk, no task takes more days than it lasted, or any unless it was removed.
spec fn credits_removed(entries: [Entry], steps: [Step]) -> Bool {
  every step in steps {
    may_credit_removed(entries, step, step.removed.sum(removal => removal.days))
  }
    and every task: Size {
      steps.sum(step => days_of(step.removed, task)) <= removed_duration(entries, task)
    }
}

// Whether a milestone that ties for the start of `at` has its own date set by the same point of the
// same task as this link counts from.
spec fn is_behind_milestone(entries: [Entry], link: Link, at: Int) -> Bool {
  any tied in entries.get(at)?.current?.after else [] {
    determines(entries, :link(tied), at)
      and entries.get(tied.task)?.current is some(milestone)
      and milestone.days == 0
      and any inner in milestone.after {
        determines(entries, :link(inner), tied.task)
          and inner.task == link.task
          and inner.from == link.from
      }
  }
}

// Returns the branches that a walk can take from a task. The one that blames the fewest days on new
// or changed links and dates comes first.
pub fn branches_at(entries: [Entry], survey: Survey, at: Size) -> List<Driver> {
  claim every driver in result { determines(entries, driver, at) }

  // A link is only left out if the walk can reach its predecessor through a milestone.
  claim every link in entries[at].current?.after else [] {
    if determines(entries, :link(link), at) {
      result.has(:link(link)) or is_behind_milestone(entries, link, at)
    }
  }

  claim if determines(entries, :date, at) {
    result.has(:date) and survey.blame(entries, at, result[0]) <= survey.blame(entries, at, :date)
  }

  // By the survey's count, no predecessor that ties blames less than the first.
  claim every link in entries[at].current?.after else [] {
    if determines(entries, :link(link), at) {
      result.size > 0
        and survey.blame(entries, at, result[0]) <= survey.blame(entries, at, :link(link))
    }
  }

  var links = usual_branches(entries, at)

  // Work that's usually reached through a milestone is a branch if that blames less than any other.
  least = (links + tied_links(entries, at)).min_by(link => survey.blame(entries, at, :link(link)))
  if least is some(link) { links.push_unique(link) }

  var branches = links.map(link => Driver.link(link))
  prove if least is some(link) { branches.has(:link(link)) }
  if starts_on_its_date(entries[at].current) { branches.push(:date) }
  branches.sort_by(driver => survey.blame(entries, at, driver))
  prove if least is some(link) {
    survey.blame(entries, at, branches[0]) <= survey.blame(entries, at, :link(link))
  }

  branches
}

// Returns a tie's links, in the order that they have if they blame equally. The predecessor that
// originally ended last comes first, as that's the one whose lateness mattered first.
fn usual_branches(entries: [Entry], at: Size) -> List<Link> {
  claim every link in result { determines(entries, :link(link), at) }
  claim every link in entries[at].current?.after else [] {
    if determines(entries, :link(link), at) {
      result.has(link) or is_behind_milestone(entries, link, at)
    }
  }

  tied = tied_links(entries, at)
  if tied.size < 2 { return tied }

  // A milestone ties with the work that leads to it, and the walk reaches that work through it,
  // unless that's a detour. Those come last.
  sources = Set.of(tied.map(source))
  work = tied.map(link => work_behind(entries, link.task, sources))
  detours = detours_among(entries, tied, work, entries[at].original?.span?.start)
  var behind = Set<Int>()
  for place, link in tied {
    invariant every hidden in tied {
      if behind.has(source(hidden)) { is_behind_milestone(entries, hidden, at) }
    }

    if not detours.has(link.task) { behind.extend(work[place].map(source)) }
  }

  var branches = tied.filter(link => not behind.has(source(link)))
  branches.sort_by(
    link => (detours.has(link.task), -(entries[link.task].original?.span?.end else -1))
  )
  prove every link in tied { branches.has(link) or behind.has(source(link)) }
  branches
}

// What a walk that takes this link goes on to explain. It's one number, which is quicker to look up
// than a pair.
fn source(link: Link) -> Int { 2 * link.task + Int(link.from is :start) }

// If the task at `at` is a milestone, returns the links from `sources` that set its date.
fn work_behind(entries: [Entry], at: Size, sources: Set<Int>) -> List<Link> {
  claim every link in result {
    entries[at].current?.days == 0 and determines(entries, :link(link), at)
  }

  version = entries[at].current else return []
  if version.days > 0 { return [] }
  span = version.span else return []
  version.after.filter(
    link => sources.has(source(link))
      and ready_by(link, entries[link.task].current?.span) == span.start
  )
}

// A detour is a milestone that didn't set a task's original start, `was_start`, and has since been
// linked to work that the task waits for anyway, or has lost days to a change in such a link. A
// walk through it would blame that link, which moved nothing. So would a walk through a milestone
// that waits for a detour, which is one too. `work` has the tied work that leads to each of `tied`.
fn detours_among(
  entries: [Entry],
  tied: [Link],
  work: [List<Link>],
  was_start: Size?,
) -> Set<Size> {
  var relinked = List<Size>(), followers = Map<Size, List<Size>>()
  for place, Link { task: at, lag, .. } in tied {
    if work[place].is_empty() { continue }
    for link in work[place] { followers.get_or_insert(link.task, []).push(at) }

    was = entries[at].original else continue
    span = was.span else continue
    if was_start is some(start) and span.start + lag >= start { continue }
    listed = links_by_task(was)
    is_relinked = work[place].any(link => {
      former = listed.get(link.task) else return true
      Offsets.of(entries, at, :link(link), former).days_lost() > 0
    })

    if is_relinked { relinked.push(at) }
  }

  graph.reachable(relinked, at => followers.get(at) else [])
}

// Returns the steps from `target` back to the project's start or to a date, or none if the target
// has no dates. `turns` says how often the user has asked for the next branch at each task's tie.
pub fn walk_back(
  entries: [Entry],
  survey: Survey,
  target: Size,
  turns: Map<Size, Int>,
) -> List<Step>? {
  claim (result is none) == (entries[target].current?.span is none)
  claim if result is some(steps) {
    is_unbroken(entries, steps) and steps[0].entry == target and steps[0].point is :end
  }

  // The days that the steps gained and lost add up to how far the target moved.
  claim if result is some(steps)
      and entries[target].current?.span is some(now)
      and entries[target].original?.span is some(was) {
    total(steps) == now.end - was.end
  }

  // So it is from each step on. With each task's own days, that leaves one way to share them out.
  claim if result is some(steps) {
    is_shared_out(entries, steps) and credits_new_date(entries, steps)
  }

  claim if result is some(steps) { credits_removed(entries, steps) }

  _ = try entries[target].current?.span
  var chain = List<Step>(), at = target, point = Point.end
  loop {
    invariant if chain.first() is some(first) {
      first.entry == target and first.point is :end
    } else {
      at == target and point is :end
    }

    choices = branches_at(entries, survey, at)
    if choices.is_empty() and entries[at].current?.span?.start != 0 {
      panic("only a link or a date can hold a task up")
    }

    turn = turns.get(at) else 0
    driver: Driver = if choices.is_empty() {
      :project_start
    } else {
      choices[turn.floor_mod(choices.size)]
    }

    chain.push(Step { entry: at, point, driver })
    :link(link) = driver else break
    at = link.task
    point = link.from
  }

  var steps = share_out(entries, chain)
  credit_new_date(entries, edit steps)
  credit_removed_tasks(entries, survey, edit steps)
  steps
}

// The earliest step goes first, so that a step has the same reasons wherever the walk began.
fn credit_removed_tasks(entries: [Entry], survey: Survey, edit steps: List<Step>) {
  claim have_same_days(steps, old steps) and credits_removed(entries, steps)

  var pool = Pool.of(entries)
  for at in reverse 0..steps.size {
    invariant every step in steps[at..] {
      may_credit_removed(entries, step, step.removed.sum(removal => removal.days))
    }

    invariant every task: Size {
      steps[at..].sum(step => days_of(step.removed, task)) + pool.days_left(task)
        == removed_duration(entries, task)
    }

    offer = offer_to_removed(entries, survey, steps[at])
    steps[at].removed = if offer is some((nearest, days)) { pool.draw(nearest, days) } else { [] }
  }
}

// If only removed tasks held a step up, returns its link to one and the days that they may take.
fn offer_to_removed(entries: [Entry], survey: Survey, step: Step) -> (Link, Size)? {
  claim if result is some((_, days)) { may_credit_removed(entries, step, days) }

  if step.waiting >= 0 { return none }
  awaited = original_drivers(entries, step.entry)
  if not awaited.all(driver => driver is :link(link) and entries[link.task].current is none) {
    return none
  }

  :link(nearest) = costliest(entries, survey, step.entry, awaited) else panic("they're all links")
  if former_link(entries[step.entry], step.driver) is none { return (nearest, -step.waiting) }

  // It always had the next step as a predecessor, so any slack that it used was real.
  shares = shares_of_waiting(entries, survey, step)
  dropped = try shares.first_where(share => share.reason is :dropped(_))
  (nearest, -dropped.days_lost)
}

// If the walk ends at a new date, that gets the extra waiting of the nearest task that had dates.
fn credit_new_date(entries: [Entry], edit steps: List<Step>) {
  proved require steps.size > 0 and is_shared_out(entries, steps)
  proved require every step in steps { step.waiting == 0 or had_dates(entries, step) }
  claim steps.size == (old steps).size
    and every i, step in steps { step.is_same_stop((old steps)[i]) }
  claim is_shared_out(entries, steps) and credits_new_date(entries, steps)

  last = steps.size - 1
  if steps[last].driver is not :date or entries[steps[last].entry].had_not_before() { return }
  nearest =
    steps.find_last_where(step => entries[step.entry].original?.span is not none) else return
  extra = max(steps[nearest].waiting, 0)
  steps[nearest].waiting -= extra
  steps[last].waiting += extra
}

// Returns the same steps, with their days.
fn share_out(entries: [Entry], chain: [Step]) -> List<Step> {
  proved require is_unbroken(entries, chain)
  claim result.size == chain.size and every i, step in result { step.is_same_stop(chain[i]) }
  claim is_shared_out(entries, result)
  claim every step in result { step.waiting == 0 or had_dates(entries, step) }

  // `was_start` is when the task that was reached last started in the original plan.
  var steps = List<Step>(), was_start: Int = 0
  for left, stop in reverse chain {
    invariant steps.size == chain.size - left
    invariant every i in 0..steps.size { steps[i].is_same_stop(chain[chain.size - 1 - i]) }
    invariant every i in 0..steps.size {
      has_own_days(entries, steps[i]) and adds_up(entries, steps[..i + 1].reversed())
    }

    invariant every step in steps { step.waiting == 0 or had_dates(entries, step) }
    invariant left < chain.size or was_start == 0
    invariant if left < chain.size { total(steps) == movement(entries, chain[left], was_start) }

    entry = entries[stop.entry]
    now = entry.current else panic("a task on the walk is in the current plan")
    offsets = Offsets.of(entries, stop.entry, stop.driver, former_link(entry, stop.driver))
    prove offsets.now - offsets.was == change_in_terms(entries, entry, stop.driver)
    prove now.span is some(span) and total(steps) == span.start - (was_start + offsets.now)
    was_ready = was_start + offsets.was

    // A task that had no dates can't have been waiting.
    was_start = entry.original?.span?.start else was_ready
    own = if stop.point is :start { 0 } else { now.days - (entry.original?.days else 0) }
    steps.push(Step {
      ..stop,
      own,
      terms: offsets.now - offsets.was,
      waiting: was_ready - was_start,
    })
  }

  steps.reversed()
}

// How far the point that a step explains has moved, if its task originally started at `was_start`.
spec fn movement(entries: [Entry], step: Step, was_start: Int) -> Int {
  entry = entries.get(step.entry) else return 0
  now = entry.current?.span else return 0
  match step.point {
    :start => now.start - was_start
    :end => now.end - (was_start + (entry.original?.days else 0))
  }
}

// Returns the next step's task, if this step's is in both plans and didn't originally list it as a
// predecessor. The finish, which is the last entry, waits for every task without any link.
pub fn new_predecessor(entries: [Entry], step: Step) -> Size? {
  :link(link) = step.driver else return none
  was = try entries[step.entry].original
  if step.entry == entries.size - 1 or was.link_to(link.task) is not none {
    none
  } else {
    link.task
  }
}

// The reason for a change in the step's driver itself, if that's worth any days.
pub fn share_of_terms(entries: [Entry], step: Step) -> Share? {
  if step.terms == 0 { return none }
  :link(link) = step.driver else return Share { days_lost: step.terms, reason: :date_changed }
  former = former_link(entries[step.entry], step.driver)
  reason: Reason = if former is some(was) { :link_changed(was, link) } else { :lag(link) }
  Share { days_lost: step.terms, reason }
}

// When a link would let its task start in the current plan. This is none if its predecessor was
// removed, or a circle holds that up.
spec fn allows_now(entries: [Entry], link: Link) -> Int? {
  span = try entries.get(link.task)?.current?.span
  link.allows_from(span.start, span.end)
}

// Whether a task's original driver is still there, and hasn't been eased.
spec fn still_holds(entries: [Entry], was: Version, now: Version, driver: Driver) -> Bool {
  match driver {
    :link(former) => now.link_to(former.task) is some(link)
      and (allows_now(entries, link) else 0) >= (allows_now(entries, former) else 0)
    :date => now.release is some(time) and time >= (was.release else 0)
    :project_start => true
  }
}

// Whether the two plans bear out a reason for less waiting.
spec fn is_borne_out(entries: [Entry], at: Int, reason: Reason) -> Bool {
  entry = entries.get(at) else return false
  (some(was), some(now)) = (entry.original, entry.current) else return false
  is_none_left = not (held_up(entries, :date, at) and still_holds(entries, was, now, :date))
    and every link in was.after {
      not (held_up(entries, :link(link), at) and still_holds(entries, was, now, :link(link)))
    }

  match reason {
    :lag(_) | :new_link | :new_date => false
    :removed => true  // `walk_back` claims which steps can have removed tasks.
    :slack(driver) => held_up(entries, driver, at)
    :date_changed => held_up(entries, :date, at) and is_none_left
    :overtaken(link) => held_up(entries, :link(link), at)
      and now.link_to(link.task) is some(kept)
      and not determines(entries, :link(kept), at)
    :shortened(link) => held_up(entries, :link(link), at)
      and (is_none_left
        or (now.link_to(link.task) is some(kept) and determines(entries, :link(kept), at)))
    :dropped(link) =>
      held_up(entries, :link(link), at) and now.link_to(link.task) is none and is_none_left
    :link_changed(link, eased) =>
      held_up(entries, :link(link), at) and now.link_to(link.task) == eased and is_none_left
  }
}

// Whether a reason can have given as many days as it's credited with.
spec fn is_worth(entries: [Entry], step: Step, reason: Reason, gained: Int) -> Bool {
  entry = entries.get(step.entry) else return false
  (some(was), some(now)) = (entry.original?.span, entry.current?.span) else return false

  match reason {
    :lag(_) | :new_link | :new_date => false
    :removed => gained == step.removed_days()
    // What it now waits for lets it start at least that much later than it did.
    :slack(_) => gained <= now.start - (was.start + step.waiting)
    // The named task is at least that much earlier, and this one starts that much earlier too.
    :overtaken(link) | :shortened(link) => gained <= was.start - now.start
      and (entries.get(link.task)?.current is none
        or (allows_now(entries, link) is some(ready) and gained <= was.start - ready))
    // With the date or the link back as it was, the task would start at least that much later.
    :date_changed => gained <= was.start - now.start
    :dropped(link) | :link_changed(link, _) => if allows_now(entries, link) is some(ready) {
      gained <= ready - now.start
    } else {
      true
    }
  }
}

// Shares out the change in a step's waiting among its reasons.
pub fn shares_of_waiting(entries: [Entry], survey: Survey, step: Step) -> List<Share> {
  require step.removed_days() <= max(-step.waiting, 0)
  claim result.sum(share => share.days_lost) == step.waiting
  claim every share in result {
    if step.waiting > 0 {
      share.days_lost > 0
        and share.reason == if step.driver is :date { Reason.new_date } else { Reason.new_link }
    } else {
      share.days_lost < 0
        and is_borne_out(entries, step.entry, share.reason)
        and is_worth(entries, step, share.reason, -share.days_lost)
    }
  }

  if step.waiting == 0 { return [] }
  if step.waiting > 0 {
    reason: Reason = if step.driver is :date { :new_date } else { :new_link }
    return [Share { days_lost: step.waiting, reason }]
  }

  entry = entries[step.entry]
  (some(was), some(now)) = (entry.original, entry.current) else panic("only an old task waited")
  (some(before), some(span)) = (was.span, now.span) else panic("only a task with dates waited")
  awaited = original_drivers(entries, step.entry)
  links = links_by_task(now)
  kept = awaited.first_where(driver => is_kept(entries, entry, links, driver))
  named = kept else costliest(entries, survey, step.entry, awaited)
  ready = ready_if_kept(entries, survey, was, named)
  if kept is not none and not (ready is some(known) and known <= span.start) {
    panic("a task starts no earlier than its links and its date allow")
  }

  // This is when the task would start if the named one were put back as it was. If a circle makes
  // that unknown, it could cost any number of days.
  restored_start = max(ready else (span.start - step.waiting), span.start)

  // The removed tasks' days are part of that cost, so they aren't counted again.
  by_removal = step.removed_days()
  gained = -step.waiting - by_removal
  by_easing = (restored_start - span.start - by_removal).clamp(0, gained)
  by_path = (before.start - restored_start).clamp(0, gained - by_easing)
  by_slack = gained - by_easing - by_path

  var shares = List<Share>()
  if by_removal > 0 {
    shares.push(Share { days_lost: -by_removal, reason: :removed })
  }

  if by_easing > 0 {
    shares.push(Share { days_lost: -by_easing, reason: easing_of(links, named) })
  }

  if by_path > 0 {
    :link(link) = named else panic("only a link has a path behind it")
    is_overtaken = kept is not none
      and ready_by(links[link.task], entries[link.task].current?.span) != span.start
    reason: Reason = if is_overtaken { :overtaken(link) } else { :shortened(link) }
    shares.push(Share { days_lost: -by_path, reason })
  }

  if by_slack > 0 {
    shares.push(Share { days_lost: -by_slack, reason: :slack(named) })
  }

  shares
}

// Which of a task's original drivers would cost most to put back.
fn costliest(entries: [Entry], survey: Survey, at: Size, awaited: [Driver]) -> Driver {
  was = entries[at].original else panic("only an old task waited")
  awaited.max_by(driver => ready_if_kept(entries, survey, was, driver) else Int.min_value())
    else panic("something held the task up")
}

// Whether a task's original driver is still there, and hasn't been eased. `links` are its current
// ones.
fn is_kept(entries: [Entry], entry: Entry, links: Map<Size, Link>, driver: Driver) -> Bool {
  match driver {
    :link(was) => {
      link = links.get(was.task) else return false
      earlier = entries[was.task].current?.span
      (ready_by(link, earlier) else 0) >= (ready_by(was, earlier) else 0)
    }
    :date => entry.current?.release is some(time) and time >= (entry.original?.release else 0)
    :project_start => true
  }
}

// What became of an original driver that wasn't kept.
fn easing_of(links: Map<Size, Link>, driver: Driver) -> Reason {
  match driver {
    :link(was) => if links.get(was.task) is some(now) {
      :link_changed(was, now)
    } else {
      :dropped(was)
    }
    :date => :date_changed
    :project_start => panic("the project's start never moves")
  }
}

// When an original driver would let its task start in the current plan, if it and the removed tasks
// were put back. This is none if a circle holds up its predecessor.
fn ready_if_kept(entries: [Entry], survey: Survey, was: Version, driver: Driver) -> Int? {
  match driver {
    :link(link) => ready_by(
      link,
      if entries[link.task].current is some(now) { now.span } else { survey.restored[link.task] },
    )
    :date => was.release.map(time => Int(time))
    :project_start => 0
  }
}

// The times of a plan with the removed tasks put back, in the order of the entries. A task that's
// still in the current plan stays where it is, or waits for itself if a circle holds it up.
fn restored_spans(entries: [Entry]) -> List<Span?> {
  var tasks = List<Task>(), releases = List<Size?>()
  for at, entry in entries {
    var task = Task { id: entry.id, name: "", phases: [], days: 0, after: [] }
    if entry.current is some(now) {
      task.days = now.days
      if now.span is none { task.after.push(Link { task: at }) }
      releases.push(now.span?.start)
    } else {
      was = entry.original else panic("an entry is in one of the plans")
      task.days = was.days
      task.after = was.after
      releases.push(was.release)
    }

    tasks.push(task)
  }

  Schedule.of(tasks, releases).timings
    .map(found => found.map(timing => Span { start: timing.start, end: timing.end }))
}
