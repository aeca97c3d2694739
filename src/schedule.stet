// Works out when each task of one plan starts and ends.
//
// A time is the number of working days since the project began, so a first task of three days runs
// from 0 to 3, and the next one starts at 3. A task's release is the time from which its date lets
// it start, if it has one.
import graph { Graph }
import ./task_list { Task }

// `turn` is the number of tasks that were given their times before this one.
pub data Timing { start: Size, end: Size, turn: Size }

// `timings` has an item for each task, which is none if a circle of predecessors holds it up.
// `order` has the tasks that do have times, each after its predecessors.
pub data Schedule { timings: List<Timing?>, order: List<Size> }

// Whether `time` is the first that the task's links and its release allow.
spec fn is_ready_at(task: Task, release: Size?, time: Int, timings: [Timing?]) -> Bool {
  time >= (release else 0)
    and every link in task.after {
      timings.get(link.task) is some(some(before))
        and link.allows_from(before.start, before.end) <= time
    }
    and (time == (release else 0) or any link in task.after {
      timings.get(link.task) is some(some(before))
        and link.allows_from(before.start, before.end) == time
    })
}

// Whether the tasks that have times are in order, and none starts before its links allow.
pub spec fn Schedule.is_sound_for(self, tasks: [Task]) -> Bool {
  @timings.size == tasks.size
    and every at in 0..tasks.size {
      if @timings[at] is some(timing) {
        @order.get(timing.turn) == at and every link in tasks[at].after {
          @timings.get(link.task) is some(some(before))
            and link.allows_from(before.start, before.end) <= timing.start
            and before.turn < timing.turn
        }
      }
    }
    and every turn, at in @order {
      @timings.get(at) is some(some(timing)) and timing.turn == turn
    }
}

// Whether each task that has times also takes its days, and starts as soon as it may.
pub spec fn Schedule.is_earliest_for(self, tasks: [Task], releases: [Size?]) -> Bool {
  @is_sound_for(tasks) and releases.size == tasks.size and every at in 0..tasks.size {
    if @timings[at] is some(timing) {
      timing.end == timing.start + tasks[at].days
        and is_ready_at(tasks[at], releases[at], timing.start, @timings)
    }
  }
}

spec fn waits_for_undated(task: Task, timings: [Timing?]) -> Bool {
  any link in task.after { timings.get(link.task) is some(none) }
}

// A task only goes without times if one of its predecessors does, which leads back to a circle.
pub spec fn Schedule.is_complete_for(self, tasks: [Task]) -> Bool {
  @timings.size == tasks.size and every at in 0..tasks.size {
    if @timings[at] is none { waits_for_undated(tasks[at], @timings) }
  }
}

pub spec fn Schedule.runs_past(self, time: Int) -> Bool {
  any found in @timings { found is some(timing) and timing.end > time }
}

// Each task leads to its predecessors.
pub fn links(tasks: [Task]) -> Graph {
  Graph.of(tasks, (edit edges, task) => for link in task.after { edges.add(link.task) })
}

pub fn Schedule.of(tasks: [Task], releases: [Size?]) -> Schedule {
  require releases.size == tasks.size
  claim result.is_earliest_for(tasks, releases)
  claim result.is_complete_for(tasks)

  var schedule = Schedule { timings: List.filled(tasks.size, none), order: [] }
  for at in links(tasks).strongly_connected_components().order {
    if schedule.timings[at] is none { schedule.place(tasks, releases, at) }
  }

  for at, task in tasks {
    if schedule.timings[at] is none
        and ready_time(task, releases[at], schedule.timings) is not none {
      panic("the components' order puts predecessors first")
    }
  }

  schedule
}

// Gives a task its times, if all of its predecessors have theirs.
fn Schedule.place(edit self, tasks: [Task], releases: [Size?], at: Size) {
  proved require @is_earliest_for(tasks, releases) and @timings.get(at) is some(none)
  claim @is_earliest_for(tasks, releases)

  start = ready_time(tasks[at], releases[at], @timings) else return
  @timings[at] = Timing { start, end: start + tasks[at].days, turn: @order.size }
  @order.push(at)
}

// Returns when the task may first start, or none if that isn't known.
fn ready_time(task: Task, release: Size?, timings: [Timing?]) -> Size? {
  claim (result is none) == waits_for_undated(task, timings)
  claim if result is some(time) { is_ready_at(task, release, time, timings) }

  var time: Size = release else 0
  for link in task.after {
    before = try timings[link.task]
    time = max(time, link.ready_time(before.start, before.end))
  }

  time
}

// Whether each of these tasks waits for another of them. That's so of a circle of predecessors, and
// of a circle together with whatever waits for it.
spec fn is_deadlocked(tasks: [Task], group: [Size]) -> Bool {
  every at in group {
    at < tasks.size and any link in tasks[at].after { group.has(link.task) }
  }
}

pub proof fn circles_have_no_dates(tasks: [Task], schedule: Schedule, group: [Size], at: Size) {
  require schedule.is_sound_for(tasks), is_deadlocked(tasks, group), group.has(at)
  claim schedule.timings[at] is none
  decreases schedule.timings[at]?.turn else 0

  if schedule.timings[at] is not none {
    prove every link in tasks[at].after { not group.has(link.task) } by {
      if group.has(link.task) { circles_have_no_dates(tasks, schedule, group, link.task) }
    }
  }
}
