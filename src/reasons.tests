import ./comparison { Comparison }
import ./helpers { every_walk, walk_of }
import ./projects { Item, Project, Recipe, find }
import ./steps { Removal }

// Slack and shortened paths.

test "slack takes up part of a delay" {
  expect walk_of("a 10; b 4; m 0 a b", "a 10; b 13; m 0 a b").days() == "m 0 slack behind a -6, b 9"
}

test "an overlap that reached back before the project's start was slack" {
  walk = walk_of("a 3; b 5 a-10", "a 15; b 5 a-10", from: "b")
  expect walk.summary() == "Lost 12, gained 7: +12 A, -7 slack used at B"
  expect walk.reasons()[0]
    == "Gained 7 days from slack, since it originally started with the project."
}

test "a date that was overtaken was slack" {
  expect walk_of("a 10; b 5 a @01-25", "a 20; b 5 a @01-25", from: "b").reasons()[0]
    == "Gained 5 days from slack, since it originally waited for its date."
}

test "a path that got shorter hands over to the next longest" {
  expect walk_of("a 10; b 8; m 0 a b", "a 5; b 8; m 0 a b").days() == "m 0 overtook a -2, b 0"
}

test "a shorter path gets no credit if the task starts no earlier" {
  expect walk_of("a 10; b 4; m 0 a b", "a 9; b 13; m 0 a b").days() == "m 0 slack behind a -6, b 9"
  expect walk_of("a 10; b 4; m 0 a b", "a 9; b 10; m 0 a b", turns: 1).days()
    == "m 0 slack behind a -6, b 6"
}

test "a shorter path that still ties isn't said to be overtaken" {
  expect walk_of("a 10; b 8; m 0 a b", "a 8; b 8; m 0 a b", turns: 1).days()
    == "m 0 shortened a -2, b 0"
  expect walk_of("a 10; k 0; m 0 a k", "a 5; k 0 a; m 0 a k", turns: 1).days()
    == "m 0 shortened a -5 slack behind a -5, k 0 new link 10, a -5"
}

test "a predecessor that ends earlier doesn't get the days that slack gave" {
  walk = walk_of("a 100; b 1; m 0 a b", "a 98; b 99; m 0 a b")
  expect walk.briefs()[0] == "-1 path shortened, -98 slack used"
  expect walk.reasons()[0]
    == "Gained 1 day since A ends earlier and no longer holds it up. Gained 98 days from slack."
  expect walk.summary() == "Lost 98, gained 99: -98 slack used at M, +98 B, -1 path shortened at M"
}

test "a shortened path behind an SS link is one that starts earlier" {
  expect walk_of("z 9; a 1 z; c 4; b 5 aSS c", "z 2; a 20 z; c 4; b 5 aSS c", from: "b")
      .reasons()[0]
    == "Gained 5 days since A starts earlier and no longer holds it up."
}

// Links and dates that were dropped or eased.

test "a dropped link or a removed task gains days" {
  expect walk_of("a 10; b 4 a; m 0 b", "a 10; b 4; m 0 b").days() == "m 0, b 0 dropped a -10"
  expect walk_of("a 1; x 5 a; m 0 x", "a 1; m 0 a").days() == "m 0 removed x -5, a 0"
}

test "of several dropped links, the one that would cost most to put back is named" {
  original = "a 10; b 10; c 2; m 0 a b c"
  expect walk_of(original, "a 4; b 10; c 2; m 0 c").days() == "m 0 dropped b -8, c 0"
  expect walk_of(original, "b 4; c 2; m 0 c").days() == "m 0 dropped a -8, c 0"
}

test "a dropped link only gets the days that it would cost to put it back" {
  original = "a 10; b 4; m 0 a b"

  // M still waits for A, through the new task.
  expect walk_of(original, "a 10; n 1 a; b 13; m 0 n b").briefs()[0] == "-6 slack used"
  expect walk_of(original, "a 8; b 5; m 0 b").briefs()[0]
    == "-3 link dropped, -2 path shortened, -1 slack used"
}

test "an eased link that's off the walk gets the days that it would cost to put it back" {
  walk = walk_of("a 3; b 5 a", "a 3; b 5 a-10", from: "b")
  expect walk.path() == "b" and walk.summary() == "Lost 0, gained 3: -3 link changed from A to B"
  expect walk.reasons() == ["Gained 3 days since its link changed from aFS to aFS-10."]

  other = walk_of("a 10; c 8; b 5 a c", "a 10; c 9; b 5 aSS c", from: "b")
  expect other.path() == "b c"
  expect other.summary()
    == "Lost 1, gained 2: -1 link changed from A to B, -1 slack used at B, +1 C"
}

test "an eased link shares its days with a shortened path, as a dropped one does" {
  expect walk_of("a 10; c 4; b 5 a c", "a 8; c 5; b 5 a-4 c", from: "b").briefs()[0]
    == "-3 link changed, -2 path shortened, -1 slack used"

  // While another link that held B up is still there, neither gets any.
  expect walk_of("a 9; e 9; c 4; b 5 a e c", "a 9; e 1; c 4; b 5 {each("", "aSS")} e c", from: "b")
      .briefs()[0]
    == "-5 path shortened"
}

test "a link that got tighter isn't credited" {
  expect walk_of("a 10; c 4; b 5 a c", "a 5; c 8; b 5 a+1 c", from: "b").briefs()[0]
    == "-2 path shortened, -4 slack used"
}

test "a removed or eased date that's off the walk gets the days that it would cost to put it back" {
  walk = walk_of("a 10; b 5 a @01-25", "a 12; b 5 a {each("", "@01-05")}", from: "b")
  expect walk.path() == "b a"
  expect walk.summary() == "Lost 2, gained 5: -3 date changed at B, -2 slack used at B, +2 A"
  expect walk_of("a 10; b 5 a @01-25", "a 12; b 5 a", from: "b").reasons()[0]
    == "Gained 3 days since its date, Mon 25 Jan 2027, was removed. Gained 2 days from slack."
}

// Every reason, on generated plans.

fn ids_before(items: [Item], id: Str) -> List<Text> {
  if id == "" { items.map(item => copy item.id) } else { find(items, id)?.after else [] }
}

// Directly or not. The task has to have dates, or this might go round a circle.
fn waits_for(items: [Item], id: Str, other: Str) -> Bool {
  ids_before(items, id).any(earlier => earlier == other or waits_for(items, earlier, other))
}

// Whether one of the first step's shares is true of the project's task lists.
fn is_true(project: Project, both: Comparison, steps: [Step], share: Share) -> Bool {
  (was, now) = (project.live(project.original), project.live(project.current))

  // No current task waits for a removed one, so putting those back can only move the finish.
  removed = project.original.filter(item => find(project.current, item.id) is none)
  restored = project.live(project.current + removed)
  id = both.entries[steps[0].entry].id
  held_by = ids_before(project.original, id).filter(other => was[other].end == was[id].start)
  kept = held_by.filter(other => ids_before(project.current, id).has(other))
  (gained, earlier_by) = (-share.days_lost, was[id].start - now[id].start)
  if gained == 0 or (share.reason is :new_link) != (gained < 0) { return false }

  match share.reason {
    :link_changed(_, _) | :lag(_) | :date_changed | :new_date | :slack(:date | :project_start) =>
      false
    :new_link => steps[1..].any(step => {
      other = both.entries[step.entry].id
      find(project.original, other) is not none and not waits_for(project.original, id, other)
    })
    :slack(:link(Link { task: at, .. })) => (if kept.is_empty() { held_by } else { kept }).has(
      both.entries[at].id
    ) and gained <= steps[1..].sum(step => step.days_lost())
    :overtaken(Link { task: at, .. }) | :shortened(Link { task: at, .. }) => {
      other = both.entries[at].id
      (if kept.is_empty() { held_by } else { kept }).has(other)
        and gained <= min(earlier_by, was[other].end - restored[other].end)
        and (share.reason is :overtaken(_))
          == (kept.has(other) and restored[other].end < now[id].start)
    }
    :dropped(Link { task: at, .. }) => {
      other = both.entries[at].id
      held_by.has(other)
        and kept.is_empty()
        and (not restored.has(other) or gained <= restored[other].end - now[id].start)
    }
  }
}

// Whether only removed tasks held the step up, and this one is among them or behind them, and
// lasted as long as it's credited with.
fn is_true_removal(project: Project, both: Comparison, step: Step, removal: Removal) -> Bool {
  was = project.live(project.original)
  (id, other) = (both.entries[step.entry].id, both.entries[removal.task].id)
  held_by = ids_before(project.original, id).filter(earlier => was[earlier].end == was[id].start)
  (held_by + [other]).all(gone => find(project.current, gone) is none)
    and waits_for(project.original, id, other)
    and find(project.original, other)?.days is some(days)
    and 0 < removal.days <= days
}

test "each reason is true of the two plans, and worth its days" (recipe: Recipe) {
  for project in recipe.many_projects(20) {
    both = project.compared()
    restored = Restored.of(both.entries)
    for steps in every_walk(both, 0) + every_walk(both, 1) {
      shares = shares_of_waiting(both.entries, restored, steps[0])
      expect shares.sum(share => share.days_lost) - steps[0].removed_days() == steps[0].waiting
      for share in shares { expect is_true(project, both, steps, share) }
      for removal in steps[0].removed { expect is_true_removal(project, both, steps[0], removal) }
    }
  }
}
