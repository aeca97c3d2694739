// Works out the finish, and how long each task can be put off, as a whole, without moving it.
part proofs/slack

import ./schedule { Schedule, Timing }
import ./task_list { Link, Task }

// `days` has each task's slack.
pub data Slack { finish: Size, days: List<Int> }

spec fn timing_of(schedule: Schedule, at: Int) -> Timing {
  (schedule.timings.get(at) else none) else Timing { start: 0, end: 0, turn: 0 }
}

// How long the task at `later` waits once this link allows it to start, if each task is put off by
// its delay.
spec fn gap(schedule: Schedule, delays: [Int], link: Link, later: Int) -> Int {
  earlier = timing_of(schedule, link.task)
  (timing_of(schedule, later).start + (delays.get(later) else 0))
    - (link.allows_from(earlier.start, earlier.end) + (delays.get(link.task) else 0))
}

spec fn waits_for(task: Task, other: Int) -> Bool {
  any link in task.after { link.task == other }
}

// Whether, with these delays, no task would start before its links allow. Only the tasks from
// `first_turn` on are looked at.
spec fn keeps_links(tasks: [Task], schedule: Schedule, delays: [Int], first_turn: Int) -> Bool {
  every at in 0..tasks.size {
    if timing_of(schedule, at).turn >= first_turn {
      every link in tasks[at].after { gap(schedule, delays, link, at) >= 0 }
    }
  }
}

spec fn ends_by(finish: Int, schedule: Schedule, delays: [Int]) -> Bool {
  delays.size == schedule.timings.size and every at in 0..delays.size {
    delays[at] >= 0 and timing_of(schedule, at).end + delays[at] <= finish
  }
}

// Whether the tasks could be put off by these delays without moving the finish.
pub spec fn can_absorb(tasks: [Task], schedule: Schedule, finish: Int, delays: [Int]) -> Bool {
  ends_by(finish, schedule, delays) and keeps_links(tasks, schedule, delays, 0)
}

// Whether, with these delays, every task would end at the finish, or only just let a task that
// waits for it start. That task has to be one from `first_turn` on.
spec fn is_tight(
  tasks: [Task],
  schedule: Schedule,
  finish: Int,
  delays: [Int],
  first_turn: Int,
) -> Bool {
  every at in 0..delays.size {
    timing_of(schedule, at).end + delays[at] == finish or any later in 0..tasks.size {
      timing_of(schedule, later).turn >= first_turn and any link in tasks[later].after {
        link.task == at and gap(schedule, delays, link, later) == 0
      }
    }
  }
}

// Returns none if any task has no times. The finish is then unknown, and so is all slack.
pub fn Slack.of(tasks: [Task], schedule: Schedule) -> Slack? {
  proved require schedule.is_sound_for(tasks)
  claim (result is none) == any timing in schedule.timings { timing is none }

  // The finish is when the last task ends, and delaying a task by its slack needn't move it.
  claim if result is some(slack) {
    slack.finish == 0 or any at in 0..tasks.size { timing_of(schedule, at).end == slack.finish }
  }

  claim if result is some(slack) { can_absorb(tasks, schedule, slack.finish, slack.days) }
  claim if result is some(slack) { is_tight(tasks, schedule, slack.finish, slack.days, 0) }

  var timings = List<Timing>(), finish: Size = 0
  for done, found in schedule.timings {
    invariant timings.size == done
    invariant every at in 0..done {
      schedule.timings[at] == timings[at] and timings[at].end <= finish
    }

    timing = try found
    timings.push(timing)
    finish = max(finish, timing.end)
  }

  var days: List<Int> = timings.map(timing => finish - timing.end)
  for turn, at in reverse schedule.order {
    invariant ends_by(finish, schedule, days)
    invariant keeps_links(tasks, schedule, days, turn)
    invariant is_tight(tasks, schedule, finish, days, turn)

    latest_start = timings[at].start + days[at]
    spec before = days
    for done, link in tasks[at].after {
      invariant days.size == before.size and every other in 0..days.size {
        days[other] <= before[other]
          and (days[other] == before[other] or any seen in tasks[at].after[..done] {
            seen.task == other and gap(schedule, days, seen, at) == 0
          })
      }

      invariant every seen in tasks[at].after[..done] { gap(schedule, days, seen, at) >= 0 }

      ready = link.ready_time(timings[link.task].start, timings[link.task].end)
      days[link.task] = min(days[link.task], latest_start - ready)
    }
  }

  Slack { finish, days }
}

// Delaying a task by more than its slack always delays the finish, however the other tasks are
// moved. In particular, a task with no slack can't be delayed by even a day.
pub proof fn no_delay_beyond_slack(
  tasks: [Task],
  schedule: Schedule,
  slack: Slack,
  delays: [Int],
  at: Size,
) {
  require schedule.is_sound_for(tasks), Slack.of(tasks, schedule) == slack
  require can_absorb(tasks, schedule, slack.finish, delays), at < tasks.size
  claim delays[at] <= slack.days[at]
  decreases schedule.order.size - timing_of(schedule, at).turn

  prove every later in 0..tasks.size {
    if waits_for(tasks[later], at) { delays[later] <= slack.days[later] }
  } by {
    if waits_for(tasks[later], at) { no_delay_beyond_slack(tasks, schedule, slack, delays, later) }
  }
}

// A plan, and the same plan worked out afresh after the task at `at` was put off by `extra` days.
pub data Delay {
  tasks: List<Task>,
  releases: List<Size?>,
  before: Schedule,
  slack: Slack,
  at: Size,
  extra: Size,
  later_releases: List<Size?>,
  after: Schedule,
}

// Whether `later` has the same releases, except that it holds the task at `at` until `time`.
pub spec fn holds_back(releases: [Size?], later: [Size?], at: Int, time: Int) -> Bool {
  0 <= at < releases.size and later.size == releases.size and every other, release in releases {
    if other == at { later[other] == time } else { later[other] == release }
  }
}

pub spec fn Delay.is_real(self) -> Bool {
  holds_back(@releases, @later_releases, @at, timing_of(@before, @at).start + @extra)
    and @before.is_earliest_for(@tasks, @releases)
    and Slack.of(@tasks, @before) == @slack
    and @after.is_earliest_for(@tasks, @later_releases)
    and @after.is_complete_for(@tasks)
}

pub spec fn Delay.beyond_slack(self) -> Int { max(@extra - (@slack.days.get(@at) else 0), 0) }

// The finish moves by just the days of a delay that go beyond the task's slack.
pub proof fn delay_moves_the_finish(delay: Delay, afresh: Slack?) {
  require delay.is_real(), Slack.of(delay.tasks, delay.after) == afresh
  claim afresh is some(known) and known.finish == delay.slack.finish + delay.beyond_slack()

  prove every other in 0..delay.tasks.size { delay.stays_within_slack(other) } by {
    delay_spreads(delay, other)
  }

  if afresh is some(known) { delay_reaches_the_finish(delay, known, delay.at) }
}
