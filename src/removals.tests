import ./helpers { finish, walk_of }

// Replanning.

test "a task that was split blames no phase" {
  (was, now) = ("Build>a 10; Handover>m 0 a", "Build>x 5; Build>y 5 x; Handover>m 0 y")
  expect walk_of(was, now).summary() == "Lost 10, gained 10: -10 A removed, +5 Y, +5 X"
  expect walk_of(was, now).by_phase() == "No phase gained or lost days overall"
}

test "with new ids, each phase has just the change in its work" {
  was = "Design>a 10; Build>b 6 a; Handover>m 0 b"
  now = "Design>x 12; Build>y 5 x; Handover>m 0 y"
  expect walk_of(was, now).summary()
    == "Lost 17, gained 16: +12 X, -10 A removed, -6 B removed, +5 Y"
  expect walk_of(was, now).by_phase() == "Lost 2, gained 1, by phase: +2 Design, -1 Build"
}

test "work that was cut is credited to its own phase" {
  (was, now) = ("Build>a 10; Build>x 5 a; Handover>m 0 x", "Build>a 10; Handover>m 0 a")
  expect walk_of(was, now).summary() == "Lost 0, gained 5: -5 X removed"
  expect walk_of(was, now).by_phase() == "Lost 0, gained 5, by phase: -5 Build"

  snagged = "Build>a 10; Snags>b 5 a"
  expect walk_of(snagged, "Build>a 10", from: finish).summary() == "Lost 0, gained 5: -5 B removed"
  expect walk_of(snagged, "Build>a 10", from: finish).by_phase()
    == "Lost 0, gained 5, by phase: -5 Snags"
}

// Which removed tasks take days.

test "the nearest removed task goes first, and the chain stops at a task that's still there" {
  expect walk_of("a 10; b 6 a; z 8; m 0 b z", "z 8; m 0 z").summary()
    == "Lost 0, gained 8: -6 B removed, -2 A removed"
  expect walk_of("w 2; a 3 w; x 4 a; m 0 x", "a 3; m 0").reasons()[0]
    == "Gained 4 days since X was removed. Gained 3 days from the dropped link. Gained 2 days since the work that led to X ends earlier."
}

test "of removed tasks that tie, the one that was listed first takes the days" {
  (links, task, phase) = each(("a b", "A", "Dig"), ("b a", "B", "Fence"))
  (was, now) = ("Dig>a 5; Fence>b 5; End>m 0 {links}", "End>m 0")
  expect walk_of(was, now).summary() == "Lost 0, gained 5: -5 {task} removed"
  expect walk_of(was, now).by_phase() == "Lost 0, gained 5, by phase: -5 {phase}"
}

test "a removed task takes nothing if something that's still there held the step up too" {
  expect walk_of("a 10; z 10; m 0 a z", "z 10; n 10; m 0 n").summary()
    == "Lost 10, gained 10: -10 slack used at M (now after N), +10 N"
  expect walk_of("a 10; m 0 a @01-15", "m 0").summary()
    == "Lost 0, gained 10: -10 link dropped at M"
}

// How many days they take.

test "a removed task takes no more than its share" {
  was = "z 8; a 10; m 0 a z"
  expect walk_of(was, "z 8; m 0 z").summary() == "Lost 0, gained 2: -2 A removed"
  expect walk_of(was, "z 12; m 0 z").summary() == "Lost 4, gained 2: +4 Z, -2 slack used at M"
  expect walk_of("a 10; x 5 a; m 0 x", "a 10; m 0").summary()
    == "Lost 0, gained 15: -10 link dropped at M, -5 X removed"
}

test "a removed task only gets the days that it would cost to put it back" {
  original = "a 100; x 1 a; b 1; m 0 x b"
  expect walk_of(original, "a 100; b 105; m 0 a b").briefs()[0] == "-100 slack used"
  expect walk_of(original, "a 10; b 1; m 0 a b").reasons()[0]
    == "Gained 1 day since X was removed. A is a new predecessor."
  expect walk_of("a 100; x 1 a; b 50; m 0 x b", "a 10; b 50; m 0 a b").reasons()[0]
    == "Gained 51 days since the work that led to X ends earlier."
  expect walk_of("x 4; y 6 x; b 2; m 0 y b", "b 7; m 0 b").reasons()[0]
    == "Gained 3 days since Y was removed. Gained 5 days from slack."
}

test "a removed task is put back with its own lags" {
  expect walk_of("a 4; x 3 aSS+2; c 1; b 1 x+4 c", "a 4; c 6; b 1 c", from: "b").briefs()[0]
    == "-3 work removed, -5 slack used"
  expect walk_of("a 4; x 1 aSS+4; c 1; b 1 x+4 c", "a 4; c 6; b 1 c", from: "b").briefs()[0]
    == "-1 work removed, -2 link dropped, -5 slack used"
}

test "a removed task takes nothing for a lag, or from behind an SS link" {
  expect walk_of("a 10; m 0 a+2", "m 0").summary()
    == "Lost 0, gained 12: -10 A removed, -2 link dropped at M"
  expect walk_of("w 4; x 9 w; m 0 xSS+1", "m 0").summary()
    == "Lost 0, gained 5: -4 W removed, -1 link dropped at M"
}

test "an overlap doesn't lessen what a removed task takes" {
  expect walk_of("a 10; x 5 a; m 0 x-2", "a 10; m 0").summary()
    == "Lost 0, gained 13: -8 link dropped at M, -5 X removed"
}

test "a removed task that held up two steps takes its days just once, and is listed once" {
  walk = walk_of("x 10; a 5 x; c 1; b 5 x", "a 5; c 1 a; b 5 c", from: "b")
  expect walk.briefs() == ["-4 link dropped, -5 slack used", "+15 new link", "-10 work removed"]
  expect walk.reasons()[0].starts_with("Gained 4 days by losing its link when X was removed.")
  expect walk_of("x 10; z 6; a 5 x z; c 1; b 5 x", "z 6; a 5 z; c 1 a; b 5 c", from: "b").summary()
    == "Lost 15, gained 13: +15 new link from A to C, -10 X removed, -3 slack used at B (now after C)"
}
