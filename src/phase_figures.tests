import ./helpers { Walked, finish, walk_of }

// The steps that are under no phase have the figure "none".
fn Walked.figures(self) -> Text {
  of_walk(@both.entries, @steps)
    .map(figure => "{figure.days_lost} {figure.phase else "none"}")
    .join(", ")
}

test "a phase has the days of its steps at any depth, and none from off the walk" {
  (was, now) = ("X>a 1; X>In>Deep>b 1 a; X>c 1", "X>a 3; X>In>Deep>b 5 a; X>c 2")
  expect walk_of(was, now, from: finish).figures() == "6 X"
}

test "an inner phase isn't mistaken for an outermost one of the same name" {
  expect walk_of("X>Y>a 1; Y>b 1 a", "X>Y>a 4; Y>b 2 a", from: finish).figures() == "3 X, 1 Y"
}

test "the largest comes first whatever its sign, and 0 is left out" {
  expect walk_of(
    "W>a 1; X>b 9 a; Y>c 5 b; Y>d 1 c; Z>e 1 d",
    "W>a 2; X>b 4 a; Y>c 1 b; Y>d 5 c; Z>e 4 d",
    from: finish,
  ).figures() == "-5 X, 3 Z, 1 W"
}

test "equal sizes keep the chart's order, even if a task off the walk sets that" {
  expect walk_of(
    "Z>off 1; X>a 5; Y>b 5 a; Z>c 5 b",
    "Y>off 1; Z>c 7 b; X>a 3; Y>b 7 a",
    from: finish,
  ).figures() == "2 Y, 2 Z, -2 X"
}

test "a removed task's days go to its own outermost phase, and the rest stay with the step" {
  expect walk_of("X>In>gone 4; Y>b 1 gone", "Y>b 1", from: finish).figures() == "-4 X"
  expect walk_of("gone 4; Y>b 1 gone+3", "Y>b 1", from: finish).figures() == "-4 none, -3 Y"
}

test "the finish and the tasks under no phase share a figure, which is last among equals" {
  expect walk_of("a 1; X>b 1 a; c 1 b", "a 2; X>b 4 a; c 3 b", from: finish).figures()
    == "3 X, 3 none"
  expect walk_of("X>a 10; Y>b 4", "X>a 10; Y>b 13", from: finish).figures() == "9 Y, -6 none"
  expect walk_of("a 1; X>b 1 a; c 5 b", "a 5; X>b 2 a; c 1 b", from: finish).figures() == "1 X"
}
