// One task on a walk, and the days that it gained or lost.
import ./comparison { Comparison }
import ./drivers { Driver, former_link }
import ./task_list { Point }

// One task on the walk. It explains the task's end, or its start if an SS link led to it. Days that
// were lost are positive, and days that were gained are negative.
pub data Step {
  entry: Size,
  point: Point,
  driver: Driver,
  // The change in its duration, or all of that if it's new. A start has none.
  own: Int = 0,
  // The change in the driver itself, such as a longer lag or a later date.
  driver_change: Int = 0,
  // The change in how long it waits after the driver, since now it doesn't at all.
  waiting: Int = 0,
  // The removed tasks that take some of its days of less waiting, the nearest first.
  removed: List<Removal> = [],
}

// The days that the removed task at this position takes from a step's less waiting.
pub data Removal { task: Size, days: Size }

pub fn Step.days_lost(self) -> Int { @own + @driver_change + @waiting }

pub fn Step.removed_days(self) -> Int { @removed.sum(removal => removal.days) }

// Whether it gained or lost any days, even if they cancel out.
pub fn Step.has_days(self) -> Bool { @own != 0 or @driver_change != 0 or @waiting != 0 }

// Returns the next step's task, if this step's is in both plans and didn't originally list it as a
// predecessor. The finish waits for every task without any link.
pub fn new_predecessor(both: Comparison, step: Step) -> Size? {
  :link(link) = step.driver else return none
  entry = both.entries[step.entry]
  if entry.original is none or step.entry == both.finish() { return none }
  if former_link(entry, step.driver) is none { link.task } else { none }
}

// The rest of this file has the terms that claims use.

pub spec fn total(steps: [Step]) -> Int {
  steps.sum(step => step.own + step.driver_change + step.waiting)
}

// Whether the step's driver is a link, and `next` explains the point that it counts from.
pub spec fn Step.leads_to(self, next: Step) -> Bool {
  @driver is :link(link) and next.entry == link.task and next.point == link.from
}

pub spec fn Step.is_same_stop(self, other: Step) -> Bool {
  @entry == other.entry and @point == other.point and @driver == other.driver
}
