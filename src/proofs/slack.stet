// The two inductions behind `delay_moves_the_finish`.
part of slack

// How many days beyond its slack the delay has moved a task's end.
spec fn Delay.excess(self, other: Int) -> Int {
  timing_of(@after, other).end - timing_of(@before, other).end - (@slack.days.get(other) else 0)
}

// The task still has times. It starts no earlier, and no later if its turn comes before the delay.
// It passes its slack by no more days than the delay did.
spec fn Delay.stays_within_slack(self, other: Int) -> Bool {
  was = timing_of(@before, other)
  @after.timings.get(other) is some(some(now))
    and now.start >= was.start
    and (now.start == was.start or was.turn >= timing_of(@before, @at).turn)
    and @excess(other) <= @beyond_slack()
}

// This goes forward, from each task's predecessors to the task.
proof fn delay_spreads(delay: Delay, other: Size) {
  require delay.is_real(), other < delay.tasks.size
  claim delay.stays_within_slack(other)
  decreases timing_of(delay.before, other).turn

  prove every link in delay.tasks[other].after { delay.stays_within_slack(link.task) } by {
    delay_spreads(delay, link.task)
  }
}

// This goes backward from the finish, along the tasks that leave `other` no room beyond its slack.
proof fn delay_reaches_the_finish(delay: Delay, afresh: Slack, other: Size) {
  require delay.is_real(), Slack.of(delay.tasks, delay.after) == afresh
  require other < delay.tasks.size

  spec moved = afresh.finish - delay.slack.finish
  claim moved >= delay.excess(other)

  decreases delay.before.order.size - timing_of(delay.before, other).turn

  prove every later, task in delay.tasks {
    if waits_for(task, other) { moved >= delay.excess(later) }
  } by {
    if waits_for(task, other) { delay_reaches_the_finish(delay, afresh, later) }
  }
}
