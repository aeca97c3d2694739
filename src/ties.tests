import ./causes { Survey, walk_back }
import ./helpers { every_walk, finish, walk_of }
import ./projects { Item, Recipe, find }

// Which branches there are.

test "at a tie, the original driver comes first, and each branch can be asked for" {
  (original, current) = ("b 5; a 8; m 0 b a", "b 10; a 10; m 0 b a")
  expect walk_of(original, current, turns: each(0, 2)).days() == "m 0, a 2"
  expect walk_of(original, current, turns: 1).days() == "m 0 slack behind a -3, b 5"
}

test "two tasks that start and end together are both branches" {
  (turns, path, cause) = each((0, "m a", "+3 A"), (1, "m b a", "+3 B"), (2, "m a", "+3 A"))
  walk = walk_of("a 5; b 5 aSS; m 0 a b", "a 8; b 8 aSS; m 0 a b", turns: turns)
  expect walk.path() == path and walk.summary() == "Lost 3, gained 0: {cause}"
}

test "a date that ties is a branch, and comes last among equals" {
  (was, now) = ("a 10; b 5 a", "a 13; b 5 a @01-21")
  (first, second) = (walk_of(was, now, from: "b"), walk_of(was, now, from: "b", turns: 1))
  expect first.path() == "b a" and first.summary() == "Lost 3, gained 0: +3 A"
  expect first.reasons()[0].ends_with("Press t for what ties with A: its date.")
  expect second.path() == "b" and second.summary() == "Lost 3, gained 0: +3 new date at B"
  expect second.reasons()[0].ends_with("Press t for what ties with its date: A.")
  expect walk_of(now, now, from: "b").path() == "b a"
}

test "a tie with no new links keeps its order, and names no new predecessor" {
  turns = each(0, 1)
  walk = walk_of("a 10; b 8; m 0 a b", "a 12; b 12; m 0 a b", turns: turns)
  expect walk.summary()
    == ["Lost 2, gained 0: +2 A", "Lost 4, gained 2: +4 B, -2 slack used at M"][turns]
  expect not walk.reasons()[0].contains("new predecessor")
}

test "a tie keeps its usual branches, and their order where they blame equally" (recipe: Recipe) {
  for project in recipe.many_projects(40, longest: [2]) {
    both = project.compared()
    ties = Ties.of(both.entries)
    for steps in every_walk(both, 0) {
      at = steps[0].entry
      blamed = steps.sum(step => max(step.waiting, 0))
      expect ties.trails[at].blamed == blamed

      (usual, branches) = (usual_branches(both.entries, at), ties.branches_at(both.entries, at))
      expect usual.all(link => branches.has(:link(link)))
      if usual.first_where(link => ties.blame(both.entries, at, :link(link)) == blamed)
          is some(first) {
        expect branches.size == usual.size and steps[1].entry == first.task
      }
    }
  }
}

// Which branch comes first.

test "a tie doesn't first blame a link that moved nothing" {
  original = "a 10; c 11; k 0; p 2 k c; q 2 a; m 0 p q"
  current = "a 13; c 11; k 0 a; p 2 k c; q 2 a; m 0 p q"
  expect walk_of(original, current).summary() == "Lost 3, gained 1: +3 A, -1 slack used at M"
  expect walk_of(original, current, turns: 1).summary()
    == "Lost 13, gained 11: -11 slack used at P, +10 new link from A to K, +3 A"
}

test "a tie doesn't first blame a changed link" {
  (was, now) = ("z 10; a 13; m 0 z aSS", "z 13; a 13; m 0 z a")
  expect walk_of(was, now).summary() == "Lost 3, gained 0: +3 Z"
  expect walk_of(was, now, turns: 1).summary()
    == "Lost 13, gained 10: +13 link changed from A to M, -10 slack used at M"
}

test "a tie doesn't first blame a changed date" {
  (was, now) = ("m 0 @01-15; a 10", each("m 0 @01-20; a 13", "a 13; m 0 @01-20"))
  expect walk_of(was, now, from: finish).summary() == "Lost 3, gained 0: +3 A"
  expect walk_of(was, now, from: finish, turns: 1).summary()
    == "Lost 3, gained 0: +3 date changed at M"
}

test "if each branch has a new link, the one with fewer days comes first" {
  original = "z 3; a 10; c 11; k 0; p 2 k c; q 2 a; m 0 p q"
  current = "z 3; a 10 z; c 11; k 0 a; p 2 k c; q 2 a; m 0 p q"
  expect walk_of(original, current).summary()
    == "Lost 3, gained 1: +3 new link from Z to A, -1 slack used at M"
}

test "a date comes first if it blames less than a new link" {
  now = "a 13; b 5 a @01-21"
  expect walk_of("a 14; b 5 @01-18", now, from: "b").summary()
    == "Lost 3, gained 0: +3 date changed at B"
  expect walk_of("a 13; b 5 @01-18", now, from: "b").summary()
    == "Lost 3, gained 0: +3 new link from A to B"
}

test "a tie at a new task counts from there back, and an earlier step abides by it" {
  original = "a 10; b 4; c 7; m 0 b"
  expect walk_of(original, "a 10; b 10; c 7; n 1 b a; m 0 n").days() == "m 0 new link 6, n 1, a 0"
  expect walk_of(original, "a 10; b 10; c 11; n 1 b a; m 0 n c").days() == "m 0 new link 3, c 4"
}

// Milestones, and the work behind them.

test "a milestone and the work before it aren't a tie" {
  expect walk_of("a 1; k 0 a; m 0 a k", "a 2; k 0 a; m 0 a k", turns: each(0, 1)).days()
    == "m 0, k 0, a 1"
}

test "a milestone only stands for work that sets its date, by the same kind of link" {
  (text, paths) = each(
    ("a 5; k 0 a+2; m 0 a+2 k", "m k a, m k a"),
    ("a 5; k 0 aSS+5; m 0 a k", "m a, m k a"),
    ("a 5; c 7; k 0 a c; m 0 a+2 k", "m k c, m a"),
    ("a 5; k 2 a; m 0 a+2 k", "m k a, m a"),
  )
  expect [0, 1].map(turns => walk_of(text, text, turns: turns).path()).join(", ") == paths
}

test "a milestone that was linked to late work doesn't stand in the way of that work" {
  (original, current) = ("a 10; k 0; m 0 a k", "a 13; k 0 a; m 0 a k")
  expect walk_of(original, current).days() == "m 0, a 3"
  expect walk_of(original, current, turns: 1).days()
    == "m 0 slack behind a -10, k 0 new link 10, a 3"
  expect walk_of(original, "a 10; n 3 a; k 0 n; m 0 n k").days() == "m 0, n 3, a 0"
  expect walk_of("a 10; k 0; j 0 k; m 0 a k j", "a 10; n 3 a; k 0 n; j 0 k; m 0 n k j").days()
    == "m 0, n 3, a 0"
  expect walk_of("a 7; k 8; j 0 k; m 0 a k j", "a 12; k 0 a; j 0 k; m 0 a k j").days()
    == "m 0 slack behind k -1, a 5"
  expect walk_of("a 10; k 0; m 0 a k m", current).days() == "m 0, a 3"
}

test "a newly linked milestone doesn't come first, even from behind another milestone" {
  expect walk_of("a 10; k 0; j 0 k; m 0 a j", "a 10; n 3 a; k 0 n; j 0 k; m 0 n j").days()
    == "m 0, n 3, a 0"
}

test "a needless link to a milestone doesn't hide the work behind it" {
  (original, current) = ("a 10; c 20; k 0 a c; m 0 a", "a 13; c 1; k 0 a c; m 0 a k")
  expect walk_of(original, current).days() == "m 0, a 3"
  expect walk_of(original, current, turns: 1).days().starts_with("m 0 new link 10, k 0")
}

test "a changed link to a tied milestone doesn't hide the work behind it" {
  (was, now) = ("Build>a 10; Payments>m 0 aSS", "Build>a 13; Payments>m 0 a")
  expect walk_of(was, now, from: finish).summary() == "Lost 3, gained 0: +3 A"
  expect walk_of(was, now, from: finish).by_phase() == "Lost 3, gained 0, by phase: +3 Build"
  expect walk_of("a 10; m 0 a-5; b 5 a m", "a 13; m 0 a; b 5 a m", from: "b").summary()
    == "Lost 3, gained 0: +3 A"
}

test "among three that tie, a changed link makes the work behind it a branch, unless it was eased" {
  (was, now) = ("z 10; a 10; k 0 aSS; m 0 z a k", "z 13; a 13; k 0 a; m 0 z a k")
  expect [0, 1, 2].map(turns => walk_of(was, now, turns: turns).path()) == ["m z", "m a", "m k a"]

  eased = "z 20; a 10; k 0 a+2; m 0 z a k"
  expect [0, 1, 2].map(turns => walk_of(eased, now, turns: turns).path()) == ["m z", "m k a", "m z"]
}

// Whether this is a milestone that only other such milestones wait for. The plan can have no
// circle.
fn holds_up_no_work(items: [Item], id: Str) -> Bool {
  find(items, id)?.days == 0
    and items.all(item => not item.after.has(id) or holds_up_no_work(items, item.id))
}

test "a milestone that no work waits for is never blamed for the finish" (recipe: Recipe) {
  for project in recipe.many_projects(50) {
    both = project.compared()
    for step in walk_back(both.entries, Survey.of(both.entries), both.finish(), Map()) else [] {
      if holds_up_no_work(project.current, both.entries[step.entry].id) { expect step.waiting <= 0 }
    }
  }
}
