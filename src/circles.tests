import ./helpers { Sketch, plan, schedule_of, tangled_plan }

fn described(text: Str) -> List<Text> {
  tasks = plan(text)
  Circles.of(tasks).all.map(circle => circle.describe(tasks))
}

fn predecessors(task: Task) -> List<Size> { task.after.map(link => link.task) }

// A slow model: all that a task waits for, directly or not.
fn awaited_by(tasks: [Task], at: Size) -> Set<Size> {
  var found = Set.of(predecessors(tasks[at]))
  for _ in tasks {
    for earlier in found.keys() { found.extend(predecessors(tasks[earlier])) }
  }

  found
}

test "each circle is named, without the tasks that only wait for it" {
  expect described("a 1 c; b 1 a; c 1 b; d 1 c; e 1 e d")
    == ["a waits for c, which waits for b, which waits for a", "e waits for itself"]
  expect described("a 1; b 1 a").is_empty()
}

test "rings that share a task are named together" {
  expect described("a 1 b; b 1 a c; c 1 b")
    == ["a waits for b, which waits for a. Also caught up in it: c"]
}

test "just the circular tasks are named, and each ring is real" (sketches: List<Sketch>) {
  tasks = tangled_plan(sketches.first_items(12))
  circles = Circles.of(tasks)
  named = circles.all.flat_map(circle => circle.ring + circle.others)
  for at, _ in tasks {
    expect named.count(member => member == at) == Int(awaited_by(tasks, at).has(at))
  }

  for circle in circles.all {
    for place, at in circle.ring {
      expect predecessors(tasks[at]).has(circle.ring[(place + 1) % circle.ring.size])
    }
  }
}

test "each task with no times is told of a circle that it waits for" (sketches: List<Sketch>) {
  tasks = tangled_plan(sketches.first_items(12))
  circles = Circles.of(tasks)
  for at, timing in schedule_of(tasks).timings {
    expect (timing is none) == (circles.held_by[at] is not none)
    if circles.held_by[at] is some(circle) {
      expect awaited_by(tasks, at).has(circles.all[circle].ring[0])
    }
  }
}
