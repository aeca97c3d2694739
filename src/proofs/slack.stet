// The two inductions behind `overrun_moves_the_finish`.
part of slack

// How many days beyond its slack the overrun has moved a task's end.
spec fn Overrun.excess(self, other: Int) -> Int {
  timing_of(@after, other).end - timing_of(@before, other).end - (@slack.days.get(other) else 0)
}

// The task still has times. It starts no earlier, and no later unless its turn comes after the
// overrun. It passes its slack by no more days than the overrun did.
spec fn Overrun.stays_within_slack(self, other: Int) -> Bool {
  was = timing_of(@before, other)
  @after.timings.get(other) is some(some(now))
    and now.start >= was.start
    and (now.start == was.start or was.turn > timing_of(@before, @at).turn)
    and @excess(other) <= @beyond_slack()
}

// This goes forward, from each task's predecessors to the task.
proof fn overrun_spreads(overrun: Overrun, other: Size) {
  require overrun.is_real(), other < overrun.tasks.size
  claim overrun.stays_within_slack(other)
  decreases timing_of(overrun.before, other).turn

  prove every link in overrun.tasks[other].after { overrun.stays_within_slack(link.task) } by {
    overrun_spreads(overrun, link.task)
  }
}

// This goes backward from the finish, along the tasks that leave `other` no room beyond its slack.
proof fn delay_reaches_the_finish(overrun: Overrun, afresh: Slack, other: Size) {
  require overrun.is_real(), Slack.of(overrun.longer, overrun.after) == afresh
  require other < overrun.tasks.size

  spec moved = afresh.finish - overrun.slack.finish
  claim moved >= overrun.excess(other)

  decreases overrun.before.order.size - timing_of(overrun.before, other).turn

  prove every later, task in overrun.tasks {
    if waits_for(task, other) { moved >= overrun.excess(later) }
  } by {
    if waits_for(task, other) { delay_reaches_the_finish(overrun, afresh, later) }
  }
}
