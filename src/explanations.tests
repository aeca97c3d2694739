import ./helpers { every_walk, finish, walk_of }
import ./projects { Recipe, find }

test "a task's own change and its waiting are told apart" {
  walk = walk_of("a 10; b 4; m 1 a b", "a 10; b 13; m 3 a b")
  expect walk.briefs()[0] == "+2 longer, -6 slack used"
  expect walk.reasons()[0]
    == "Lost 2 days by taking 3 instead of 1. Gained 6 days from slack, since it originally waited for A."
  expect walk.summary() == "Lost 11, gained 6: +9 B, -6 slack used at M, +2 M"
}

test "each kind of change has its words" {
  expect walk_of("m 3", "m 2").reasons()[0] == "Gained 1 day by taking 2 instead of 3."
  walk = walk_of("a 1", "m 2")
  expect walk.briefs()[0] == "+2 new task"
  expect walk.reasons()[0] == "Lost 2 days as a new task."
  expect walk.summary() == "Lost 2, gained 0: +2 M"
  expect walk_of("a 2; m 0", "a 2; m 0 a").reasons()[0]
    == "Lost 2 days by waiting for work that it originally didn't. A is a new predecessor."
  expect walk_of("a 2; m 0 a", "m 0").reasons()[0] == "Gained 2 days since A was removed."
  expect walk_of("a 2; m 0 a", "a 2; m 0").reasons()[0]
    == "Gained 2 days since A is no longer its predecessor."
  expect walk_of("a 4; b 2; m 0 a b", "a 1; b 2; m 0 a b").reasons()[0]
    == "Gained 2 days since A ends earlier and no longer holds it up."
  expect walk_of("a 4; k 0; m 0 a k", "a 1; k 0 a; m 0 a k", turns: 1).reasons()[0]
    == "Gained 3 days since A ends earlier. Gained 1 day from slack. Press t for what ties with K: A."
}

test "a tie names the other branches" {
  tied = "a 2; b 2; c 2; m 0 a b c"
  walk = walk_of(tied, tied)
  expect walk.briefs()[0] == "unchanged, tie"
  expect walk.reasons()[0]
    == "It gained and lost nothing itself. Press t for what ties with A: B, C."
  expect walk.summary() == "Nothing on the way gained or lost a day"
}

test "a removed task only gets the days that it would cost to put it back" {
  original = "a 100; x 1 a; b 1; m 0 x b"
  expect walk_of(original, "a 100; b 105; m 0 a b").briefs()[0] == "-100 slack used"
  expect walk_of(original, "a 10; b 1; m 0 a b").reasons()[0]
    == "Gained 1 day since X was removed. A is a new predecessor."
  expect walk_of("a 100; x 1 a; b 50; m 0 x b", "a 10; b 50; m 0 a b").reasons()[0]
    == "Gained 51 days since the work that led to X ends earlier."
  expect walk_of("x 4; y 6 x; b 2; m 0 y b", "b 7; m 0 b").reasons()[0]
    == "Gained 3 days since Y was removed. Gained 5 days from slack."
}

test "a new predecessor is named even if the step only used slack" {
  walk = walk_of("a 10; b 4; m 0 a", "a 10; b 13; m 0 a b")
  expect walk.briefs()[0] == "-6 slack used"
  expect walk.reasons()[0]
    == "Gained 6 days from slack, since it originally waited for A. B is a new predecessor."
  expect walk.summary() == "Lost 9, gained 6: +9 B, -6 slack used at M (now after B)"
}

test "on any branch, just the links that the original list lacks are called new" (recipe: Recipe) {
  project = recipe.project()
  both = project.compared()
  entries = both.entries
  survey = Survey.of(entries)
  for steps in every_walk(both, each(0, 1)) {
    listed = summary(both, survey, steps) + ","
    for place, step in steps {
      (id, name) = (entries[step.entry].id, entries[step.entry].name)
      reasons = in_full(both, survey, steps, place)

      // The finish is in neither list.
      if steps.get(place + 1) is some(next)
          and find(project.original, id) is some(was)
          and not was.after.has(entries[next.entry].id) {
        other = entries[next.entry].name
        expect reasons.contains(". {other} is a new predecessor.")
        expect reasons.count("new predecessor") == 1
        expect listed.contains("new link from {other} to {name},") == (step.waiting > 0)
        expect listed.contains("slack used at {name} (now after {other}),")
          == reasons.contains("from slack")
        expect listed.count("{name} (now after") == reasons.count("from slack")
      } else {
        expect not reasons.contains("new predecessor") and step.waiting <= 0
        expect not listed.contains("{name} (now after")
      }
    }
  }
}

test "a longer lag is a changed link, and not a new predecessor" {
  walk = walk_of("a 10; b 5 a+2; m 0 b", "a 12; b 5 aFS+5; m 0 b")
  expect walk.summary() == "Lost 5, gained 0: +3 link changed from A to B, +2 A"
  expect walk.briefs() == ["unchanged", "+3 link changed", "+2 longer"]
  expect walk.reasons()[1] == "Lost 3 days since its link changed from aFS+2 to aFS+5."
}

test "a step that an SS link leads to explains its start, whatever its duration" {
  walk = walk_of("z 2; a 10 z; b 20 aSS+3; m 0 a b", "z 4; a 15 z; b 20 aSS+3; m 0 a b")
  expect walk.path() == "m b a z" and walk.summary() == "Lost 2, gained 0: +2 Z"
  expect walk.briefs()[2] == "start only"
  expect walk.reasons()[2]
    == "It gained and lost nothing itself. Only its start counts here, not its duration."
}

test "a change of kind is measured on the predecessor's original dates" {
  walk = walk_of("a 10; b 5 a", "a {each(10, 20)}; b 5 aSS+3", from: "b")
  expect walk.path() == "b a" and walk.summary() == "Lost 0, gained 7: -7 link changed from A to B"
  expect walk_of("a 3; b 5 a", "a 3; b 5 aSS+3", from: "b").reasons()[0]
    == "It gained and lost nothing itself. Its link changed from aFS to aSS+3."
}

test "a lag to or from a new task counts whole, and a new link between old tasks includes it" {
  walk = walk_of("a 10; b 5 a", "a 10; n 4 a+3; b 5 n-1", from: "b")
  expect walk.summary() == "Lost 7, gained 1: +4 N, +3 lag from A to N, -1 lag from N to B"
  expect walk.reasons()[0] == "Gained 1 day from the new lag in nFS-1. N is a new predecessor."
  expect walk_of("a 10; b 5", "a 10; b 5 a-4", from: "b").summary()
    == "Lost 6, gained 0: +6 new link from A to B"
}

test "a removed task is put back with its own lags" {
  expect walk_of("a 4; x 3 aSS+2; c 1; b 1 x+4 c", "a 4; c 6; b 1 c", from: "b").briefs()[0]
    == "-3 work removed, -5 slack used"
  expect walk_of("a 4; x 1 aSS+4; c 1; b 1 x+4 c", "a 4; c 6; b 1 c", from: "b").briefs()[0]
    == "-1 work removed, -2 link dropped, -5 slack used"
}

test "a walk ends at a date, and gives it the working days that it moved" {
  walk =
    walk_of("a 10; b 5 a @01-13", "a 10; b 5 a @01-23", from: "b", holidays: "holiday 2027-01-25")
  expect walk.path() == "b"
  expect walk.summary() == "Lost 8, gained 3: +8 date changed at B, -3 slack used at B"
  expect walk.briefs() == ["+8 date changed, -3 slack used"]
  expect walk.reasons() == [
    "Lost 8 days since its date changed from Wed 13 Jan 2027 to Sat 23 Jan 2027. Gained 3 days from slack, since it originally waited for A. The walk ends here.",
  ]

  expect walk_of("b 5 @01-13", "b 5 @01-13", from: "b").reasons() == [
    "It gained and lost nothing itself. It can't be before Wed 13 Jan 2027, so the walk ends here.",
  ]
}

test "a new date gets the extra waiting of the nearest old task" {
  walk = walk_of("a 10; b 5 a", "a 10; d 0 @01-22; b 5 a d", from: "b")
  expect walk.path() == "b d" and walk.summary() == "Lost 5, gained 0: +5 new date at D"
  expect walk.briefs() == ["unchanged", "0 new task, +5 new date"]
  expect walk.reasons() == [
    "It gained and lost nothing itself. D is a new predecessor.",
    "Lost 5 days by waiting for a date that the original lacked. It can't be before Fri 22 Jan 2027, so the walk ends here.",
  ]

  expect walk_of("a 10; b 5 a", "a 10; d 1 @01-20; n 2 d+1; b 5 a n", from: "b").summary()
    == "Lost 6, gained 0: +2 N, +2 new date at D, +1 lag from D to N, +1 D"
  expect walk_of("a 10", "a 10; d 0 @01-22", from: finish).summary()
    == "Lost 5, gained 0: +5 new date at D"
}

test "a new date gets no days if nothing waits longer for it" {
  expect walk_of("a 10; b 5 a", "a 10; d 8 @01-11; b 5 a d", from: "b").summary()
    == "Lost 8, gained 5: +8 D, -5 slack used at B (now after D)"
  expect walk_of("a 1", "d 2 @01-11", from: "d").summary() == "Lost 2, gained 0: +2 D"
}

test "a date from before the project's start is measured from the start" {
  expect walk_of("b 5 @01-01", "b 5 @01-11", from: "b").summary()
    == "Lost 5, gained 0: +5 date changed at B"
  expect walk_of("b 5 @01-11", "b 5 @01-01", from: "b").summary()
    == "Lost 0, gained 5: -5 date changed at B"
}

test "a task that becomes a milestone waits for the end of the same date" {
  expect walk_of("b 5 @01-13", "b 0 @01-13", from: "b")
    .reasons()[0]
    .starts_with(
      "Gained 5 days by taking 0 instead of 5. Lost 1 day since its date changed from the start of Wed 13 Jan 2027 to the end of Wed 13 Jan 2027, as a milestone."
    )
}

test "by phase, inner phases may cancel out" {
  was = "Shell>Frame>a 10; Shell>Roof>b 5 a; Fit-out>c 8 b; Fit-out>m 0 c"
  now = "Shell>Frame>a 14; Shell>Roof>b 1 a; Fit-out>c 9 b; Fit-out>m 0 c"
  expect walk_of(was, now).by_phase() == "Lost 1, gained 0, by phase: +1 Fit-out"
  expect walk_of(was, now.replace("c 9", "c 8")).by_phase()
    == "No phase gained or lost days overall"
}

test "by phase, a link's days and a date's go with their steps" {
  expect walk_of(
    "Shell>a 10 @01-11; Fit-out>b 5 a+2; Fit-out>m 0 b",
    "Shell>a 10 @01-14; Fit-out>b 5 a+6; Fit-out>m 0 b",
  ).by_phase() == "Lost 7, gained 0, by phase: +4 Fit-out, +3 Shell"
}

test "a task that changed phase counts where it is now" {
  expect walk_of(
    "Shell>a 10; Shell>b 5 a; Fit-out>m 0 b",
    "Shell>a 12; Fit-out>b 3 a; Fit-out>m 0 b",
  ).by_phase() == "Lost 2, gained 2, by phase: +2 Shell, -2 Fit-out"
}

test "days outside any phase are listed, so that the totals still give the slip" {
  expect walk_of("Shell>a 10; Shell>b 4; m 0 a b", "Shell>a 10; Shell>b 13; m 0 a b").by_phase()
    == "Lost 9, gained 6, by phase: +9 Shell, -6 outside any phase"
  expect walk_of("a 1; m 0 a", "a 4; m 0 a").by_phase()
    == "Lost 3, gained 0, by phase: +3 outside any phase"
}

test "a task that was split blames no phase" {
  (was, now) = ("Build>a 10; Handover>m 0 a", "Build>x 5; Build>y 5 x; Handover>m 0 y")
  expect walk_of(was, now).summary() == "Lost 10, gained 10: -10 A removed, +5 Y, +5 X"
  expect walk_of(was, now).by_phase() == "No phase gained or lost days overall"
}

test "with new ids, each phase has just the change in its work" {
  was = "Design>a 10; Build>b 6 a; Handover>m 0 b"
  now = "Design>x 12; Build>y 5 x; Handover>m 0 y"
  expect walk_of(was, now).summary()
    == "Lost 17, gained 16: +12 X, -10 A removed, -6 B removed, +5 Y"
  expect walk_of(was, now).by_phase() == "Lost 2, gained 1, by phase: +2 Design, -1 Build"
}

test "work that was cut is credited to its own phase" {
  (was, now) = ("Build>a 10; Build>x 5 a; Handover>m 0 x", "Build>a 10; Handover>m 0 a")
  expect walk_of(was, now).summary() == "Lost 0, gained 5: -5 X removed"
  expect walk_of(was, now).by_phase() == "Lost 0, gained 5, by phase: -5 Build"

  snagged = "Build>a 10; Snags>b 5 a"
  expect walk_of(snagged, "Build>a 10", from: finish).summary() == "Lost 0, gained 5: -5 B removed"
  expect walk_of(snagged, "Build>a 10", from: finish).by_phase()
    == "Lost 0, gained 5, by phase: -5 Snags"
}

test "a removed task takes no more than its share" {
  was = "z 8; a 10; m 0 a z"
  expect walk_of(was, "z 8; m 0 z").summary() == "Lost 0, gained 2: -2 A removed"
  expect walk_of(was, "z 12; m 0 z").summary() == "Lost 4, gained 2: +4 Z, -2 slack used at M"
  expect walk_of("a 10; x 5 a; m 0 x", "a 10; m 0").summary()
    == "Lost 0, gained 15: -10 link dropped at M, -5 X removed"
}

test "the nearest removed task goes first, and the chain stops at a task that's still there" {
  expect walk_of("a 10; b 6 a; z 8; m 0 b z", "z 8; m 0 z").summary()
    == "Lost 0, gained 8: -6 B removed, -2 A removed"
  expect walk_of("w 2; a 3 w; x 4 a; m 0 x", "a 3; m 0").reasons()[0]
    == "Gained 4 days since X was removed. Gained 3 days from the dropped link. Gained 2 days since the work that led to X ends earlier."
}

test "a removed task takes nothing for a lag, or from behind an SS link" {
  expect walk_of("a 10; m 0 a+2", "m 0").summary()
    == "Lost 0, gained 12: -10 A removed, -2 link dropped at M"
  expect walk_of("w 4; x 9 w; m 0 xSS+1", "m 0").summary()
    == "Lost 0, gained 5: -4 W removed, -1 link dropped at M"
}

test "a removed task takes nothing if something that's still there held the step up too" {
  expect walk_of("a 10; z 10; m 0 a z", "z 10; n 10; m 0 n").summary()
    == "Lost 10, gained 10: -10 slack used at M (now after N), +10 N"
  expect walk_of("a 10; m 0 a @01-15", "m 0").summary()
    == "Lost 0, gained 10: -10 link dropped at M"
}

test "a removed task that held up two steps takes its days just once, and is listed once" {
  walk = walk_of("x 10; a 5 x; c 1; b 5 x", "a 5; c 1 a; b 5 c", from: "b")
  expect walk.briefs() == ["-4 link dropped, -5 slack used", "+15 new link", "-10 work removed"]
  expect walk.reasons()[0].starts_with("Gained 4 days by losing its link when X was removed.")
  expect walk_of("x 10; z 6; a 5 x z; c 1; b 5 x", "z 6; a 5 z; c 1 a; b 5 c", from: "b").summary()
    == "Lost 15, gained 13: +15 new link from A to C, -10 X removed, -3 slack used at B (now after C)"
}

test "with a circle in the original, a walk has no total, and no step is called unchanged" {
  (now, id, first_brief) =
    each(("a 5; b 3 a", finish, "can't be compared"), ("a 5; b 3 a; m 0 b", "m", "0 new task"))
  walk = walk_of("a 5 b; b 3 a", now, from: id)
  expect walk.summary() == "No total (the original has a circle)"
  expect walk_of("a 5 b; b 3 a", now, from: id).by_phase() == walk.summary()
  expect walk.briefs() == [first_brief, "can't be compared", "can't be compared"]
  expect walk.reasons()[2] == "It can't be compared, since a circle left it no original dates."
}

test "any causes or figures follow, with no total" {
  (was, now) = ("Shell>a 5 b; Shell>b 3 a", "Shell>a 7; Shell>b 3 a")
  expect walk_of(was, now, from: finish).summary() == "No total (the original has a circle): +2 A"
  expect walk_of(was, now, from: finish).by_phase()
    == "No total (the original has a circle), by phase: +2 Shell"
}

test "a task that had a date keeps its total, though steps behind it can't be compared" {
  walk = walk_of("a 5 b; b 3 a; m 0", "a 5; b 3 a; m 0 b")
  expect walk.summary() == "Lost 8, gained 0: +8 new link from B to M"
  expect walk.briefs() == ["+8 new link", "can't be compared", "can't be compared"]
}

test "an overlap doesn't lessen what a removed task takes" {
  expect walk_of("a 10; x 5 a; m 0 x-2", "a 10; m 0").summary()
    == "Lost 0, gained 13: -8 link dropped at M, -5 X removed"
}

test "of removed tasks that tie, the one that was listed first takes the days" {
  (links, task, phase) = each(("a b", "A", "Dig"), ("b a", "B", "Fence"))
  (was, now) = ("Dig>a 5; Fence>b 5; End>m 0 {links}", "End>m 0")
  expect walk_of(was, now).summary() == "Lost 0, gained 5: -5 {task} removed"
  expect walk_of(was, now).by_phase() == "Lost 0, gained 5, by phase: -5 {phase}"
}
