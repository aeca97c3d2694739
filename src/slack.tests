import ./helpers { Sketch, plan, schedule_of, sound_plan }

fn slack_of(tasks: [Task]) -> Slack? { Slack.of(tasks, schedule_of(tasks)) }

fn finish_if_longer(tasks: [Task], at: Size, extra: Int) -> Size? {
  var changed = copy tasks
  changed[at].days += extra
  slack_of(changed)?.finish
}

test "slack is shared along a path, and a loose end has until the finish" {
  expect slack_of(plan("a 2; b 1 a; c 7; m 0 b c; d 1"))
    == Slack { finish: 7, days: [4, 4, 0, 0, 6] }
}

test "two paths that tie are both critical" {
  expect slack_of(plan("a 3; b 3; m 0 a b")) == Slack { finish: 3, days: [0, 0, 0] }
}

test "a circle anywhere leaves the finish unknown" {
  expect slack_of(plan("a 100; b 1 c; c 1 b")) is none
}

test "using a task's slack keeps the finish, and one more day moves it" (sketches: List<Sketch>) {
  tasks = sound_plan(sketches.first_items(15))
  slack = slack_of(tasks) else panic("there are no circles")
  for at, days in slack.days {
    expect finish_if_longer(tasks, at, days) == slack.finish
    expect finish_if_longer(tasks, at, days + 1) == slack.finish + 1
  }
}
