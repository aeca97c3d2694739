import ./helpers { every_walk, finish, walk_of }
import ./projects { Recipe, find }

// The words for a step.

test "a task's own change and its waiting are told apart" {
  walk = walk_of("a 10; b 4; m 1 a b", "a 10; b 13; m 3 a b")
  expect walk.briefs()[0] == "+2 longer, -6 slack used"
  expect walk.reasons()[0]
    == "Lost 2 days by taking 3 instead of 1. Gained 6 days from slack, since it originally waited for A."
  expect walk.summary() == "Lost 11, gained 6: +9 B, -6 slack used at M, +2 M"
}

test "each kind of change has its words" {
  expect walk_of("m 3", "m 2").reasons()[0] == "Gained 1 day by taking 2 instead of 3."
  walk = walk_of("a 1", "m 2")
  expect walk.briefs()[0] == "+2 new task"
  expect walk.reasons()[0] == "Lost 2 days as a new task."
  expect walk.summary() == "Lost 2, gained 0: +2 M"
  expect walk_of("a 2; m 0", "a 2; m 0 a").reasons()[0]
    == "Lost 2 days by waiting for work that it originally didn't. A is a new predecessor."
  expect walk_of("a 2; m 0 a", "m 0").reasons()[0] == "Gained 2 days since A was removed."
  expect walk_of("a 2; m 0 a", "a 2; m 0").reasons()[0]
    == "Gained 2 days since A is no longer its predecessor."
  expect walk_of("a 4; b 2; m 0 a b", "a 1; b 2; m 0 a b").reasons()[0]
    == "Gained 2 days since A ends earlier and no longer holds it up."
  expect walk_of("a 4; k 0; m 0 a k", "a 1; k 0 a; m 0 a k", turns: 1).reasons()[0]
    == "Gained 3 days since A ends earlier. Gained 1 day from slack. Press t for what ties with K: A."
}

test "a tie names the other branches" {
  tied = "a 2; b 2; c 2; m 0 a b c"
  walk = walk_of(tied, tied)
  expect walk.briefs()[0] == "unchanged, tie"
  expect walk.reasons()[0]
    == "It gained and lost nothing itself. Press t for what ties with A: B, C."
  expect walk.summary() == "Nothing on the way gained or lost a day"
}

// New links.

test "a new predecessor is named even if the step only used slack" {
  walk = walk_of("a 10; b 4; m 0 a", "a 10; b 13; m 0 a b")
  expect walk.briefs()[0] == "-6 slack used"
  expect walk.reasons()[0]
    == "Gained 6 days from slack, since it originally waited for A. B is a new predecessor."
  expect walk.summary() == "Lost 9, gained 6: +9 B, -6 slack used at M (now after B)"
}

test "on any branch, just the links that the original list lacks are called new" (recipe: Recipe) {
  project = recipe.project()
  both = project.compared()
  entries = both.entries
  survey = Survey.of(entries)
  for steps in every_walk(both, each(0, 1)) {
    listed = summary(both, survey, steps) + ","
    for place, step in steps {
      (id, name) = (entries[step.entry].id, entries[step.entry].name)
      reasons = in_full(both, survey, steps, place)

      // The finish is in neither list.
      if steps.get(place + 1) is some(next)
          and find(project.original, id) is some(was)
          and not was.after.has(entries[next.entry].id) {
        other = entries[next.entry].name
        expect reasons.contains(". {other} is a new predecessor.")
        expect reasons.count("new predecessor") == 1
        expect listed.contains("new link from {other} to {name},") == (step.waiting > 0)
        expect listed.contains("slack used at {name} (now after {other}),")
          == reasons.contains("from slack")
        expect listed.count("{name} (now after") == reasons.count("from slack")
      } else {
        expect not reasons.contains("new predecessor") and step.waiting <= 0
        expect not listed.contains("{name} (now after")
      }
    }
  }
}

test "a lag to or from a new task counts whole, and a new link between old tasks includes it" {
  walk = walk_of("a 10; b 5 a", "a 10; n 4 a+3; b 5 n-1", from: "b")
  expect walk.summary() == "Lost 7, gained 1: +4 N, +3 lag from A to N, -1 lag from N to B"
  expect walk.reasons()[0] == "Gained 1 day from the new lag in nFS-1. N is a new predecessor."
  expect walk_of("a 10; b 5", "a 10; b 5 a-4", from: "b").summary()
    == "Lost 6, gained 0: +6 new link from A to B"
}

// Changed links, and SS links.

test "a longer lag is a changed link, and not a new predecessor" {
  walk = walk_of("a 10; b 5 a+2; m 0 b", "a 12; b 5 aFS+5; m 0 b")
  expect walk.summary() == "Lost 5, gained 0: +3 link changed from A to B, +2 A"
  expect walk.briefs() == ["unchanged", "+3 link changed", "+2 longer"]
  expect walk.reasons()[1] == "Lost 3 days since its link changed from aFS+2 to aFS+5."
}

test "a change of kind is measured on the predecessor's original dates" {
  walk = walk_of("a 10; b 5 a", "a {each(10, 20)}; b 5 aSS+3", from: "b")
  expect walk.path() == "b a" and walk.summary() == "Lost 0, gained 7: -7 link changed from A to B"
  expect walk_of("a 3; b 5 a", "a 3; b 5 aSS+3", from: "b").reasons()[0]
    == "It gained and lost nothing itself. Its link changed from aFS to aSS+3."
}

test "a step that an SS link leads to explains its start, whatever its duration" {
  walk = walk_of("z 2; a 10 z; b 20 aSS+3; m 0 a b", "z 4; a 15 z; b 20 aSS+3; m 0 a b")
  expect walk.path() == "m b a z" and walk.summary() == "Lost 2, gained 0: +2 Z"
  expect walk.briefs()[2] == "start only"
  expect walk.reasons()[2]
    == "It gained and lost nothing itself. Only its start counts here, not its duration."
}

// Changed dates and new ones.

test "a walk ends at a date, and gives it the working days that it moved" {
  walk =
    walk_of("a 10; b 5 a @01-13", "a 10; b 5 a @01-23", from: "b", holidays: "holiday 2027-01-25")
  expect walk.path() == "b"
  expect walk.summary() == "Lost 8, gained 3: +8 date changed at B, -3 slack used at B"
  expect walk.briefs() == ["+8 date changed, -3 slack used"]
  expect walk.reasons() == [
    "Lost 8 days since its date changed from Wed 13 Jan 2027 to Sat 23 Jan 2027. Gained 3 days from slack, since it originally waited for A. The walk ends here.",
  ]

  expect walk_of("b 5 @01-13", "b 5 @01-13", from: "b").reasons() == [
    "It gained and lost nothing itself. It can't be before Wed 13 Jan 2027, so the walk ends here.",
  ]
}

test "a date from before the project's start is measured from the start" {
  expect walk_of("b 5 @01-01", "b 5 @01-11", from: "b").summary()
    == "Lost 5, gained 0: +5 date changed at B"
  expect walk_of("b 5 @01-11", "b 5 @01-01", from: "b").summary()
    == "Lost 0, gained 5: -5 date changed at B"
}

test "a task that becomes a milestone waits for the end of the same date" {
  expect walk_of("b 5 @01-13", "b 0 @01-13", from: "b")
    .reasons()[0]
    .starts_with(
      "Gained 5 days by taking 0 instead of 5. Lost 1 day since its date changed from the start of Wed 13 Jan 2027 to the end of Wed 13 Jan 2027, as a milestone."
    )
}

test "a new date gets the extra waiting of the nearest old task" {
  walk = walk_of("a 10; b 5 a", "a 10; d 0 @01-22; b 5 a d", from: "b")
  expect walk.path() == "b d" and walk.summary() == "Lost 5, gained 0: +5 new date at D"
  expect walk.briefs() == ["unchanged", "0 new task, +5 new date"]
  expect walk.reasons() == [
    "It gained and lost nothing itself. D is a new predecessor.",
    "Lost 5 days by waiting for a date that the original lacked. It can't be before Fri 22 Jan 2027, so the walk ends here.",
  ]

  expect walk_of("a 10; b 5 a", "a 10; d 1 @01-20; n 2 d+1; b 5 a n", from: "b").summary()
    == "Lost 6, gained 0: +2 N, +2 new date at D, +1 lag from D to N, +1 D"
  expect walk_of("a 10", "a 10; d 0 @01-22", from: finish).summary()
    == "Lost 5, gained 0: +5 new date at D"
}

test "a new date gets no days if nothing waits longer for it" {
  expect walk_of("a 10; b 5 a", "a 10; d 8 @01-11; b 5 a d", from: "b").summary()
    == "Lost 8, gained 5: +8 D, -5 slack used at B (now after D)"
  expect walk_of("a 1", "d 2 @01-11", from: "d").summary() == "Lost 2, gained 0: +2 D"
}

// The summary by phase.

test "by phase, inner phases may cancel out" {
  was = "Shell>Frame>a 10; Shell>Roof>b 5 a; Fit-out>c 8 b; Fit-out>m 0 c"
  now = "Shell>Frame>a 14; Shell>Roof>b 1 a; Fit-out>c 9 b; Fit-out>m 0 c"
  expect walk_of(was, now).by_phase() == "Lost 1, gained 0, by phase: +1 Fit-out"
  expect walk_of(was, now.replace("c 9", "c 8")).by_phase()
    == "No phase gained or lost days overall"
}

test "by phase, a link's days and a date's go with their steps" {
  expect walk_of(
    "Shell>a 10 @01-11; Fit-out>b 5 a+2; Fit-out>m 0 b",
    "Shell>a 10 @01-14; Fit-out>b 5 a+6; Fit-out>m 0 b",
  ).by_phase() == "Lost 7, gained 0, by phase: +4 Fit-out, +3 Shell"
}

test "a task that changed phase counts where it is now" {
  expect walk_of(
    "Shell>a 10; Shell>b 5 a; Fit-out>m 0 b",
    "Shell>a 12; Fit-out>b 3 a; Fit-out>m 0 b",
  ).by_phase() == "Lost 2, gained 2, by phase: +2 Shell, -2 Fit-out"
}

test "days outside any phase are listed, so that the totals still give the slip" {
  expect walk_of("Shell>a 10; Shell>b 4; m 0 a b", "Shell>a 10; Shell>b 13; m 0 a b").by_phase()
    == "Lost 9, gained 6, by phase: +9 Shell, -6 outside any phase"
  expect walk_of("a 1; m 0 a", "a 4; m 0 a").by_phase()
    == "Lost 3, gained 0, by phase: +3 outside any phase"
}

// A circle in the original.

test "with a circle in the original, a walk has no total, and no step is called unchanged" {
  (now, id, first_brief) =
    each(("a 5; b 3 a", finish, "can't be compared"), ("a 5; b 3 a; m 0 b", "m", "0 new task"))
  walk = walk_of("a 5 b; b 3 a", now, from: id)
  expect walk.summary() == "No total (the original has a circle)"
  expect walk_of("a 5 b; b 3 a", now, from: id).by_phase() == walk.summary()
  expect walk.briefs() == [first_brief, "can't be compared", "can't be compared"]
  expect walk.reasons()[2] == "It can't be compared, since a circle left it no original dates."
}

test "a summary with no total still lists its causes or its figures" {
  (was, now) = ("Shell>a 5 b; Shell>b 3 a", "Shell>a 7; Shell>b 3 a")
  expect walk_of(was, now, from: finish).summary() == "No total (the original has a circle): +2 A"
  expect walk_of(was, now, from: finish).by_phase()
    == "No total (the original has a circle), by phase: +2 Shell"
}

test "a task that had a date keeps its total, though steps behind it can't be compared" {
  walk = walk_of("a 5 b; b 3 a; m 0", "a 5; b 3 a; m 0 b")
  expect walk.summary() == "Lost 8, gained 0: +8 new link from B to M"
  expect walk.briefs() == ["+8 new link", "can't be compared", "can't be compared"]
}
