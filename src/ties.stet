// Puts the branches of a tie in order, so that a walk doesn't first blame a change that moved
// nothing.
import graph { Graph }
import ./comparison { Entry }
import ./drivers {
  Driver, Offsets, determines, former_links, holds_until, starts_on_its_date, tied_links,
}
import ./task_list { Link }

// A walk back from one task: the days that it blames on new or changed links and dates, and when
// the task originally started. One that had no dates counts as starting when its driver would have
// let it.
type Trail { blamed: Int = 0, was_start: Int = 0 }

// For each entry, `trails` has the walk that takes the first branch at every tie. `changes` has the
// offsets of each link whose kind or lag changed, by its task and its predecessor.
pub type Ties { changes: Map<(Size, Size), Offsets>, trails: List<Trail> }

pub fn Ties.of(entries: [Entry]) -> Ties {
  var ties = Ties { changes: link_changes(entries), trails: List.filled(entries.size, Trail {}) }

  links = Graph.filled_by(
    entries.size,
    (edit edges, at) => for link in tied_links(entries, at) { edges.add(link.task) },
  )
  order = links.reverse_toposort() catch _ { panic("a task with dates is on no circle") }
  for at in order { ties.trails[at] = ties.first_trail(entries, at) }
  ties
}

fn link_changes(entries: [Entry]) -> Map<(Size, Size), Offsets> {
  var changes = Map<(Size, Size), Offsets>()
  for at, entry in entries {
    if entry.is_plain() { continue }
    now = entry.current else continue
    formers = former_links(entry)
    for link in now.after {
      if formers.get(link.task) is some(former) and former != link {
        changes[(at, link.task)] = Offsets.of(entries, at, :link(link), former)
      }
    }
  }

  changes
}

// This needs the trails of the task's predecessors.
fn Ties.first_trail(self, entries: [Entry], at: Size) -> Trail {
  var trails = tied_links(entries, at).map(link => @trail_by(entries, at, :link(link)))
  if starts_on_its_date(entries[at].current) { trails.push(@trail_by(entries, at, :date)) }
  least = trails.min_by(trail => trail.blamed) else return @trail_by(entries, at, :project_start)

  // Putting a tie in order reads its tasks' own links, which is too slow to do for every task.
  if trails.all(trail => trail.blamed > least.blamed or trail == least) { return least }
  @trail_by(entries, at, @branches_at(entries, at)[0])
}

// The walk back from `at` that goes on through this driver.
fn Ties.trail_by(self, entries: [Entry], at: Size, driver: Driver) -> Trail {
  var rest = Trail {}, offsets = Offsets.of(entries, at, driver, former: none)

  // The lag to or from a new task isn't a change, so it doesn't count.
  var changed = if driver is :date { offsets.days_lost() } else { 0 }
  if driver is :link(link) {
    rest = @trails[link.task]
    if @changes.get((at, link.task)) is some(change) {
      offsets = change
      changed = change.days_lost()
    }
  }

  was_ready = rest.was_start + offsets.was
  was_start = entries[at].original?.span?.start else was_ready
  Trail { blamed: rest.blamed + max(was_ready - was_start, 0) + changed, was_start }
}

// The days that a walk from `at` blames on new or changed links and dates, if it goes on through
// this driver.
fn Ties.blame(self, entries: [Entry], at: Size, driver: Driver) -> Int {
  @trail_by(entries, at, driver).blamed
}

// Returns the branches that a walk can take from a task. The one that blames the fewest days on new
// or changed links and dates comes first.
pub fn Ties.branches_at(self, entries: [Entry], at: Size) -> List<Driver> {
  claim every driver in result { determines(entries, driver, at) }

  // A link is only left out if the walk can reach its predecessor through a milestone.
  claim every link in entries[at].current?.after else [] {
    if determines(entries, :link(link), at) {
      result.has(:link(link)) or is_behind_milestone(entries, link, at)
    }
  }

  claim if determines(entries, :date, at) {
    result.has(:date) and @blame(entries, at, result[0]) <= @blame(entries, at, :date)
  }

  // By the trails' count, no predecessor that ties blames less than the first.
  claim every link in entries[at].current?.after else [] {
    if determines(entries, :link(link), at) {
      result.size > 0 and @blame(entries, at, result[0]) <= @blame(entries, at, :link(link))
    }
  }

  var links = usual_branches(entries, at)

  // Work that's usually reached through a milestone is a branch if that blames less than any other.
  least = (links + tied_links(entries, at)).min_by(link => @blame(entries, at, :link(link)))
  if least is some(link) { links.push_unique(link) }

  var branches = links.map(link => Driver.link(link))
  prove if least is some(link) { branches.has(:link(link)) }
  if starts_on_its_date(entries[at].current) { branches.push(:date) }
  branches.sort_by(driver => @blame(entries, at, driver))
  prove if least is some(link) { branches.has(:link(link)) }
  prove every driver in branches {
    @blame(entries, at, branches[0]) <= @blame(entries, at, driver)
  }

  branches
}

// Returns a tie's links, in the order that they have if they blame equally. The predecessor that
// originally ended last comes first, as that's the one whose lateness mattered first.
fn usual_branches(entries: [Entry], at: Size) -> List<Link> {
  claim every link in result { determines(entries, :link(link), at) }
  claim every link in entries[at].current?.after else [] {
    if determines(entries, :link(link), at) {
      result.has(link) or is_behind_milestone(entries, link, at)
    }
  }

  tied = tied_links(entries, at)
  if tied.size < 2 { return tied }

  // A milestone ties with the work that leads to it, and the walk reaches that work through it,
  // unless that's a detour. Those come last.
  sources = Set.of(tied.map(source))
  work = tied.map(link => work_behind(entries, link.task, sources))
  detours = detours_among(entries, tied, work, entries[at].original?.span?.start)
  var behind = Set<Int>()
  for place, link in tied {
    invariant every hidden in tied {
      if behind.has(source(hidden)) { is_behind_milestone(entries, hidden, at) }
    }

    if not detours.has(link.task) { behind.extend(work[place].map(source)) }
  }

  var branches = tied.filter(link => not behind.has(source(link)))
  branches.sort_by(
    link => (detours.has(link.task), -(entries[link.task].original?.span?.end else -1))
  )
  prove every link in tied { branches.has(link) or behind.has(source(link)) }
  branches
}

// What a walk that takes this link goes on to explain. It's one number, which is quicker to look up
// than a pair.
fn source(link: Link) -> Int { 2 * link.task + Int(link.from is :start) }

// If the task at `at` is a milestone, returns the links from `sources` that set its date.
fn work_behind(entries: [Entry], at: Size, sources: Set<Int>) -> List<Link> {
  claim every link in result {
    entries[at].current?.days == 0 and determines(entries, :link(link), at)
  }

  version = entries[at].current else return []
  if version.days > 0 { return [] }
  span = version.span else return []
  version.after.filter(
    link => sources.has(source(link)) and holds_until(entries, :current, link, span.start)
  )
}

// A detour is a milestone that didn't set a task's original start, `was_start`, and has since been
// linked to work that the task waits for anyway, or has lost days to a change in such a link. A
// walk through it would blame that link, which moved nothing. So would a walk through a milestone
// that waits for a detour, which is one too. `work` has the tied work that leads to each of `tied`.
fn detours_among(
  entries: [Entry],
  tied: [Link],
  work: [List<Link>],
  was_start: Size?,
) -> Set<Size> {
  var relinked = List<Size>(), followers = Map<Size, List<Size>>()
  for place, Link { task: at, lag, .. } in tied {
    if work[place].is_empty() { continue }
    for link in work[place] { followers.get_or_insert(link.task, []).push(at) }

    span = entries[at].original?.span else continue
    if was_start is some(start) and span.start + lag >= start { continue }
    formers = former_links(entries[at])
    is_relinked = work[place].any(link => {
      former = formers.get(link.task) else return true
      Offsets.of(entries, at, :link(link), former).days_lost() > 0
    })

    if is_relinked { relinked.push(at) }
  }

  graph.reachable(relinked, at => followers.get(at) else [])
}

// Whether a milestone that ties for the start of `at` has its own date set by the same point of the
// same task as this link counts from.
spec fn is_behind_milestone(entries: [Entry], link: Link, at: Int) -> Bool {
  any tied in entries.get(at)?.current?.after else [] {
    determines(entries, :link(tied), at)
      and entries.get(tied.task)?.current is some(milestone)
      and milestone.days == 0
      and any inner in milestone.after {
        determines(entries, :link(inner), tied.task)
          and inner.task == link.task
          and inner.from == link.from
      }
  }
}
