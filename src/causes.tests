import ./helpers { Sketch, compare, compare_tasks, every_walk, position_of, sound_plan, walk_of }
import ./projects { Recipe, find }
import ./reasons { shares_of_waiting }

test "each task shows what it gained or lost, and a late task with slack is left out" {
  expect walk_of("a 3; b 5 a; c 1; m 0 b c", "a 7; b 4 a; c 9; m 0 b c").days() == "m 0, b -1, a 4"
}

test "a new task loses all of its days" {
  expect walk_of("a 3; m 0 a", "a 3; n 4 a; m 0 n").days() == "m 0, n 4, a 0"
}

test "a new link loses days though no task got longer" {
  expect walk_of("a 10; b 4; m 0 b", "a 10; b 4 a; m 0 b").days() == "m 0, b 0 new link 10, a 0"
}

test "circles stop a walk only in the current plan" {
  both = compare("a 1; m 0 a", "a 1 m; m 0 a")
  expect walk_back(both.entries, Survey.of(both.entries), position_of(both, "m"), Map()) is none
  expect walk_of("a 1 m; m 0 a", "a 3; m 0 a").days() == "m 0, a 2"
}

test "every task on a walk would delay its target" (
  was: List<Sketch>,
  now: List<Sketch>,
  turn: u8,
) {
  (original, current) = (sound_plan(was.first_items(8)), sound_plan(now.first_items(8)))
  both = compare_tasks(original, current)
  survey = Survey.of(both.entries)
  turns = Map.of(List.filled_by(both.entries.size, at => Size(at)), at => (at, Int(turn)))
  for target, entry in both.entries {
    span = entry.current?.span else continue
    steps = walk_back(both.entries, survey, target, turns) else panic("it has a date")
    if entry.original?.span is some(before) {
      expect steps.sum(step => step.days_lost()) == span.end - before.end
    }

    for step in steps {
      shares = shares_of_waiting(both.entries, survey.restored, step)
      expect (shares.is_empty() and step.removed.is_empty()) == (step.waiting == 0)
      if step.entry == both.finish() { continue }
      var longer = copy current
      longer[step.entry].days += 1
      expect compare_tasks(original, longer).entries[target].current?.span?.end == span.end + 1
    }
  }
}

test "an unchanged plan has nothing to explain" (sketches: List<Sketch>) {
  both = compare_tasks(sound_plan(sketches), sound_plan(sketches))
  steps = walk_back(both.entries, Survey.of(both.entries), both.finish(), Map())
    else panic("there are no circles")
  expect steps.all(step => step.own == 0 and step.waiting == 0)
}

test "each step has its own task's days, and no other's" (recipe: Recipe) {
  project = recipe.project()
  both = project.compared()
  (was, now) = (project.live(project.original), project.live(project.current))
  for steps in every_walk(both, each(0, 1)) {
    for place, step in steps {
      id = both.entries[step.entry].id
      expect step.own
        == (find(project.current, id)?.days else 0) - (find(project.original, id)?.days else 0)

      if was.get(id) is some(stint) {
        expect steps[place..].sum(further => further.days_lost()) == now[id].end - stint.end
      } else {
        expect step.waiting == 0
      }
    }
  }
}
