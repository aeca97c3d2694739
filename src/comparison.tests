import time { Date }
import ./helpers { compare, plan, position_of }

fn current_dates(both: Comparison, id: Str) -> Text {
  span = both.entries[position_of(both, id)].current?.span else return "none"
  (first, last) = both.dates(span)
  "{Date.from_day_number(first)} {Date.from_day_number(last)}"
}

test "tasks are matched by id, whatever their order" {
  both = compare("a 2; gone 1 a; b 3 gone", "b 3 fresh; fresh 4 a; a 1")
  expect both.entries.map(entry => copy entry.id) == ["b", "fresh", "a", "gone", ""]
  expect both.entries.map(entry => entry.slip()) == [2, none, -1, none, 2]
  expect both.entries[0].original?.after == [3] and both.entries[0].current?.after == [1]
  expect both.entries[1].original is none and both.entries[3].current is none
}

test "a task's dates skip days off, and a milestone falls on the last day of work" {
  text = "go 0; a 5 go; m 0 a; b 5 m"
  both = compare(text, text)
  expect current_dates(both, "go") == "2027-01-04 2027-01-04"
  expect current_dates(both, "a") == "2027-01-04 2027-01-08"
  expect current_dates(both, "m") == "2027-01-08 2027-01-08"
  expect current_dates(both, "b") == "2027-01-12 2027-01-18"
  expect current_dates(both, "") == "2027-01-18 2027-01-18"
}

test "a plan of one milestone has a date" {
  expect current_dates(compare("m 0", "m 0"), "m") == "2027-01-04 2027-01-04"
}

test "what's critical comes from the current plan" {
  both = compare("a 5; b 2; gone 9", "a 5; b 6")
  expect both.entries.map(entry => entry.is_critical()) == [false, true, false, true]
}

test "with a circle, the finish has no date and nothing is called critical" {
  both = compare("a 9; b 1; c 1 b", "a 9; b 1 c; c 1 b")
  expect both.entries.map(entry => entry.slip()) == [0, none, none, none]
  expect not both.entries.any(entry => entry.is_critical())
  expect both.current_circles == ["b waits for c, which waits for b"]
  expect both.original_circles.is_empty() and current_dates(both, "") == "none"
}

test "a plan that runs past the year 9999 is refused" {
  days = calendar.parse("start 9999-12-30")
  expect Comparison.of(plan("a 3"), plan("a 1"), days) fails OutOfDates {}
  expect Comparison.of(plan("a 1"), plan("a 3"), days) fails OutOfDates {}
}
