import ./helpers { Sketch, plan, schedule_of, sound_plan, tangled_plan }

fn times(text: Str) -> Text {
  timings = schedule_of(plan(text)).timings
  timings
    .map(found => if found is some(timing) { "{timing.start}-{timing.end}" } else { "?" })
    .join(" ")
}

// A slow model, which lives through the project a day at a time and starts whatever can start.
fn lived_starts(tasks: [Task]) -> List<Int?> {
  var starts: List<Int?> = List.filled(tasks.size, none)
  for today in 0..=tasks.sum(task => Int(task.days)) {
    // A milestone can let another task start on the same day, so go through the list many times.
    for _ in tasks {
      for at, task in tasks {
        is_free = task.after.all(
          link => starts[link.task] is some(day) and day + tasks[link.task].days <= today
        )
        if is_free and starts[at] is none { starts[at] = today }
      }
    }
  }

  starts
}

test "a task starts when its last predecessor ends, wherever that is in the list" {
  expect times("m 0 b c; b 2 a; c 4 a; a 3; d 1") == "7-7 3-5 3-7 0-3 0-1"
}

test "a circle and what waits for it have no times, and the rest do" {
  expect times("a 1; b 1 a c; c 1 b; d 1 c a; e 2 a; f 1 f") == "0-1 ? ? ? 1-3 ?"
}

test "a circle of milestones has no times" { expect times("a 0 b; b 0 a") == "? ?" }

test "the schedule agrees with living through it" (sketches: List<Sketch>, has_circles: Bool) {
  few = sketches.first_items(12)
  tasks = if has_circles { tangled_plan(few) } else { sound_plan(few) }
  for at, lived in lived_starts(tasks) {
    expect schedule_of(tasks).timings[at].map(timing => Int(timing.start)) == lived
  }
}
