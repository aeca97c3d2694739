import ./comparison { Comparison }
import ./helpers { Sketch, compare, compare_tasks, position_of, sound_plan }

fn step_text(both: Comparison, step: Step) -> Text {
  reason = match reason_for_waiting(both.entries, step) {
    none => ""
    some(:new_link) => " new link {step.waiting}"
    some(:slack(at)) => " slack behind {both.entries[at].id} {step.waiting}"
    some(:overtaken(at)) => " overtook {both.entries[at].id} {step.waiting}"
    some(:dropped(at)) => " dropped {both.entries[at].id} {step.waiting}"
  }

  "{both.entries[step.entry].id} {step.own}{reason}"
}

// The walk back from m, after asking so many times for the next branch there.
fn why(original: Str, current: Str, turns: Int = 0) -> Text {
  both = compare(original, current)
  target = position_of(both, "m")
  steps = walk_back(both.entries, target, Map.of_pairs([(target, turns)])) else return "no date"
  steps.map(step => step_text(both, step)).join(", ")
}

test "each task shows what it gained or lost, and a late task with slack is left out" {
  expect why("a 3; b 5 a; c 1; m 0 b c", "a 7; b 4 a; c 9; m 0 b c") == "m 0, b -1, a 4"
}

test "a new task loses all of its days" {
  expect why("a 3; m 0 a", "a 3; n 4 a; m 0 n") == "m 0, n 4, a 0"
}

test "slack takes up part of a delay" {
  expect why("a 10; b 4; m 0 a b", "a 10; b 13; m 0 a b") == "m 0 slack behind a -6, b 9"
}

test "a new link loses days though no task got longer" {
  expect why("a 10; b 4; m 0 b", "a 10; b 4 a; m 0 b") == "m 0, b 0 new link 10, a 0"
}

test "a dropped link or a removed task gains days" {
  expect why("a 10; b 4 a; m 0 b", "a 10; b 4; m 0 b") == "m 0, b 0 dropped a -10"
  expect why("a 1; x 5 a; m 0 x", "a 1; m 0 a") == "m 0 dropped x -5, a 0"
}

test "a path that got shorter hands over to the next longest" {
  expect why("a 10; b 8; m 0 a b", "a 5; b 8; m 0 a b") == "m 0 overtook a -2, b 0"
}

test "at a tie, the original driver comes first, and each branch can be asked for" {
  (original, current) = ("b 5; a 8; m 0 b a", "b 10; a 10; m 0 b a")
  expect why(original, current, each(0, 2)) == "m 0, a 2"
  expect why(original, current, 1) == "m 0 slack behind a -3, b 5"
}

test "a milestone and the work before it aren't a tie" {
  expect why("a 1; k 0 a; m 0 a k", "a 2; k 0 a; m 0 a k", each(0, 1)) == "m 0, k 0, a 1"
}

test "circles stop a walk only in the current plan" {
  expect why("a 1; m 0 a", "a 1 m; m 0 a") == "no date"
  expect why("a 1 m; m 0 a", "a 3; m 0 a") == "m 0, a 2"
}

test "every task on a walk would delay its target" (
  was: List<Sketch>,
  now: List<Sketch>,
  turn: u8,
) {
  (original, current) = (sound_plan(was.first_items(8)), sound_plan(now.first_items(8)))
  both = compare_tasks(original, current)
  turns = Map.of(List.filled_by(both.entries.size, at => Size(at)), at => (at, Int(turn)))
  for target, entry in both.entries {
    span = entry.current?.span else continue
    steps = walk_back(both.entries, target, turns) else panic("it has a date")
    expect entry.slip() is none or entry.slip() == steps.sum(step => step.days_lost())
    for step in steps {
      expect (reason_for_waiting(both.entries, step) is none) == (step.waiting == 0)
      if step.entry == both.finish() { continue }
      var longer = copy current
      longer[step.entry].days += 1
      expect compare_tasks(original, longer).entries[target].current?.span?.end == span.end + 1
    }
  }
}

test "an unchanged plan has nothing to explain" (sketches: List<Sketch>) {
  both = compare_tasks(sound_plan(sketches), sound_plan(sketches))
  steps = walk_back(both.entries, both.finish(), Map()) else panic("there are no circles")
  expect steps.all(step => step.own == 0 and step.waiting == 0)
}
