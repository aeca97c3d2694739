import ./comparison { Comparison }
import ./helpers { Sketch, compare, compare_tasks, every_walk, position_of, sound_plan, walk_of }
import ./projects { Item, Project, Recipe, find }
import ./reasons { Share, shares_of_waiting }
import ./steps { Removal }
import ./task_list { Link }

fn shares_of(both: Comparison, step: Step) -> List<Share> {
  shares_of_waiting(both.entries, Survey.of(both.entries).restored, step)
}

test "each task shows what it gained or lost, and a late task with slack is left out" {
  expect walk_of("a 3; b 5 a; c 1; m 0 b c", "a 7; b 4 a; c 9; m 0 b c").days() == "m 0, b -1, a 4"
}

test "a new task loses all of its days" {
  expect walk_of("a 3; m 0 a", "a 3; n 4 a; m 0 n").days() == "m 0, n 4, a 0"
}

test "slack takes up part of a delay" {
  expect walk_of("a 10; b 4; m 0 a b", "a 10; b 13; m 0 a b").days() == "m 0 slack behind a -6, b 9"
}

test "a new link loses days though no task got longer" {
  expect walk_of("a 10; b 4; m 0 b", "a 10; b 4 a; m 0 b").days() == "m 0, b 0 new link 10, a 0"
}

test "a dropped link or a removed task gains days" {
  expect walk_of("a 10; b 4 a; m 0 b", "a 10; b 4; m 0 b").days() == "m 0, b 0 dropped a -10"
  expect walk_of("a 1; x 5 a; m 0 x", "a 1; m 0 a").days() == "m 0 removed x -5, a 0"
}

test "of several dropped links, the one that would cost most to put back is named" {
  original = "a 10; b 10; c 2; m 0 a b c"
  expect walk_of(original, "a 4; b 10; c 2; m 0 c").days() == "m 0 dropped b -8, c 0"
  expect walk_of(original, "b 4; c 2; m 0 c").days() == "m 0 dropped a -8, c 0"
}

test "a path that got shorter hands over to the next longest" {
  expect walk_of("a 10; b 8; m 0 a b", "a 5; b 8; m 0 a b").days() == "m 0 overtook a -2, b 0"
}

test "a shorter path gets no credit if the task starts no earlier" {
  expect walk_of("a 10; b 4; m 0 a b", "a 9; b 13; m 0 a b").days() == "m 0 slack behind a -6, b 9"
  expect walk_of("a 10; b 4; m 0 a b", "a 9; b 10; m 0 a b", turns: 1).days()
    == "m 0 slack behind a -6, b 6"
}

test "a shorter path that still ties isn't said to be overtaken" {
  expect walk_of("a 10; b 8; m 0 a b", "a 8; b 8; m 0 a b", turns: 1).days()
    == "m 0 shortened a -2, b 0"
  expect walk_of("a 10; k 0; m 0 a k", "a 5; k 0 a; m 0 a k", turns: 1).days()
    == "m 0 shortened a -5 slack behind a -5, k 0 new link 10, a -5"
}

test "circles stop a walk only in the current plan" {
  both = compare("a 1; m 0 a", "a 1 m; m 0 a")
  expect walk_back(both.entries, Survey.of(both.entries), position_of(both, "m"), Map()) is none
  expect walk_of("a 1 m; m 0 a", "a 3; m 0 a").days() == "m 0, a 2"
}

test "every task on a walk would delay its target" (
  was: List<Sketch>,
  now: List<Sketch>,
  turn: u8,
) {
  (original, current) = (sound_plan(was.first_items(8)), sound_plan(now.first_items(8)))
  both = compare_tasks(original, current)
  turns = Map.of(List.filled_by(both.entries.size, at => Size(at)), at => (at, Int(turn)))
  for target, entry in both.entries {
    span = entry.current?.span else continue
    steps =
      walk_back(both.entries, Survey.of(both.entries), target, turns) else panic("it has a date")
    if entry.original?.span is some(before) {
      expect steps.sum(step => step.days_lost()) == span.end - before.end
    }

    for step in steps {
      expect (shares_of(both, step).is_empty() and step.removed.is_empty()) == (step.waiting == 0)
      if step.entry == both.finish() { continue }
      var longer = copy current
      longer[step.entry].days += 1
      expect compare_tasks(original, longer).entries[target].current?.span?.end == span.end + 1
    }
  }
}

test "an unchanged plan has nothing to explain" (sketches: List<Sketch>) {
  both = compare_tasks(sound_plan(sketches), sound_plan(sketches))
  steps = walk_back(both.entries, Survey.of(both.entries), both.finish(), Map())
    else panic("there are no circles")
  expect steps.all(step => step.own == 0 and step.waiting == 0)
}

test "each step has its own task's days, and no other's" (recipe: Recipe) {
  project = recipe.project()
  both = project.compared()
  (was, now) = (project.live(project.original), project.live(project.current))
  for steps in every_walk(both, each(0, 1)) {
    for place, step in steps {
      id = both.entries[step.entry].id
      expect step.own
        == (find(project.current, id)?.days else 0) - (find(project.original, id)?.days else 0)

      if was.get(id) is some(stint) {
        expect steps[place..].sum(further => further.days_lost()) == now[id].end - stint.end
      } else {
        expect step.waiting == 0
      }
    }
  }
}

fn ids_before(items: [Item], id: Str) -> List<Text> {
  if id == "" { items.map(item => copy item.id) } else { find(items, id)?.after else [] }
}

// Directly or not. The task has to have dates, or this might go round a circle.
fn waits_for(items: [Item], id: Str, other: Str) -> Bool {
  ids_before(items, id).any(earlier => earlier == other or waits_for(items, earlier, other))
}

// Whether one of the first step's shares is true of the project's task lists.
fn is_true(project: Project, both: Comparison, steps: [Step], share: Share) -> Bool {
  (was, now) = (project.live(project.original), project.live(project.current))

  // No current task waits for a removed one, so putting those back can only move the finish.
  removed = project.original.filter(item => find(project.current, item.id) is none)
  restored = project.live(project.current + removed)
  id = both.entries[steps[0].entry].id
  held_by = ids_before(project.original, id).filter(other => was[other].end == was[id].start)
  kept = held_by.filter(other => ids_before(project.current, id).has(other))
  (gained, earlier_by) = (-share.days_lost, was[id].start - now[id].start)
  if gained == 0 or (share.reason is :new_link) != (gained < 0) { return false }

  match share.reason {
    :link_changed(_, _) | :lag(_) | :date_changed | :new_date | :slack(:date | :project_start) =>
      false
    :new_link => steps[1..].any(step => {
      other = both.entries[step.entry].id
      find(project.original, other) is not none and not waits_for(project.original, id, other)
    })
    :slack(:link(Link { task: at, .. })) => (if kept.is_empty() { held_by } else { kept }).has(
      both.entries[at].id
    ) and gained <= steps[1..].sum(step => step.days_lost())
    :overtaken(Link { task: at, .. }) | :shortened(Link { task: at, .. }) => {
      other = both.entries[at].id
      (if kept.is_empty() { held_by } else { kept }).has(other)
        and gained <= min(earlier_by, was[other].end - restored[other].end)
        and (share.reason is :overtaken(_))
          == (kept.has(other) and restored[other].end < now[id].start)
    }
    :dropped(Link { task: at, .. }) => {
      other = both.entries[at].id
      held_by.has(other)
        and kept.is_empty()
        and (not restored.has(other) or gained <= restored[other].end - now[id].start)
    }
  }
}

// Whether only removed tasks held the step up, and this one is among them or behind them, and
// lasted as long as it's credited with.
fn is_true_removal(project: Project, both: Comparison, step: Step, removal: Removal) -> Bool {
  was = project.live(project.original)
  (id, other) = (both.entries[step.entry].id, both.entries[removal.task].id)
  held_by = ids_before(project.original, id).filter(earlier => was[earlier].end == was[id].start)
  (held_by + [other]).all(gone => find(project.current, gone) is none)
    and waits_for(project.original, id, other)
    and find(project.original, other)?.days is some(days)
    and 0 < removal.days <= days
}

test "each reason is true of the two plans, and worth its days" (recipe: Recipe) {
  for project in recipe.many_projects(20) {
    both = project.compared()
    for steps in every_walk(both, 0) + every_walk(both, 1) {
      shares = shares_of(both, steps[0])
      expect shares.sum(share => share.days_lost) - steps[0].removed_days() == steps[0].waiting
      for share in shares { expect is_true(project, both, steps, share) }
      for removal in steps[0].removed { expect is_true_removal(project, both, steps[0], removal) }
    }
  }
}
