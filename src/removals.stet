// Hands out the days of the removed tasks to the steps of one walk.
import ./comparison { Entry }
import ./task_list { Link }

// The days that the removed task at this position takes from a step's less waiting.
pub data Removal { task: Size, days: Size }

// A removed task may have held up several steps of a walk, and they share its days. For each entry,
// `left` has the days that it can still take, and `behind` has the next link of its chain.
pub type Pool { left: List<Size>, behind: List<Link?> }

pub spec fn Pool.days_left(self, task: Int) -> Int { @left.get(task) else 0 }

// The days that these removals give to one task.
pub spec fn days_of(removals: [Removal], task: Int) -> Int {
  removals.sum(removal => if removal.task == task { removal.days } else { 0 })
}

// How long a task originally lasted if it was removed, and otherwise 0.
pub spec fn removed_duration(entries: [Entry], task: Int) -> Int {
  entry = entries.get(task) else return 0
  if entry.current is none { entry.original?.days else 0 } else { 0 }
}

pub fn Pool.of(entries: [Entry]) -> Pool {
  claim every task: Size { result.days_left(task) == removed_duration(entries, task) }

  Pool {
    left: entries.map(entry => if entry.current is none { entry.original?.days else 0 } else { 0 }),
    behind: entries.map(entry => removed_holder(entries, entry)),
  }
}

// If the task was removed, returns its first link to a removed task that held it up.
fn removed_holder(entries: [Entry], entry: Entry) -> Link? {
  if entry.current is not none { return none }
  was = try entry.original
  start = (try was.span).start
  was.after.first_where(
    link => entries[link.task].current is none
      and entries[link.task].original?.span is some(span)
      and link.ready_time(span.start, span.end) == start
  )
}

// Shares out up to `days` along the chain of removed tasks that begins with this link.
pub fn Pool.draw(edit self, nearest: Link, days: Size) -> List<Removal> {
  claim result.sum(removal => removal.days) <= days
  claim every task: Size {
    @days_left(task) + days_of(result, task) == (old self).days_left(task)
  }

  var removals = List<Removal>(), wanted = days, link = nearest, passed = List<Size>()
  loop {
    invariant removals.sum(removal => removal.days) + wanted == days
    invariant every task: Size {
      @days_left(task) + days_of(removals, task) == (old self).days_left(task)
    }

    // Behind an SS link, a task's duration added nothing.
    taken = if link.from is :end { min(@left[link.task], wanted) } else { 0 }
    if taken > 0 { removals.push(Removal { task: link.task, days: taken }) }
    @left[link.task] -= taken
    wanted -= taken
    if wanted == 0 { break }
    next = @behind[link.task] else break
    passed.push(link.task)
    link = next
  }

  // Later steps skip what's used up, or thousands of them could each go down the same long chain.
  for task in passed { @behind[task] = link }
  removals
}
