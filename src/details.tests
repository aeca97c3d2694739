import ./helpers { compare, compare_tasks, monday_off }
import ./outline { rows_of }
import ./projects { Recipe, date_of, month_of, path_in }
import ./task_list

// The examples that use these two have the second Monday off.
fn finish_line(original: Str, current: Str) -> Text {
  headline(rows_of(compare(original, current, monday_off))[0])
}

fn details(original: Str, current: Str, name: Str) -> List<Text> {
  both = compare(original, current, monday_off)
  of_row(both, rows_of(both).first_where(row => row.name == name) else panic("no such row"))
}

test "the headline counts working days, and not the weekend or the holiday between" {
  expect finish_line("a 5", "a 6")
    == "Project finish: Tue 12 Jan 2027, 1 working day late (was Fri 8 Jan 2027)"
  expect finish_line("a 7", "a 5")
    == "Project finish: Fri 8 Jan 2027, 2 working days early (was Wed 13 Jan 2027)"
  expect finish_line("a 5", "a 5") == "Project finish: Fri 8 Jan 2027, as planned"
}

test "the headline invents no date for a plan with a circle" {
  expect finish_line("a 5", "a 5; b 1 b") == "Project finish has no date"
  expect finish_line("a 5 a", "a 5")
    == "Project finish: Fri 8 Jan 2027, with no original date to compare"
}

test "a task shows its slip, its slack and both versions" {
  expect details("a 1; b 1; long 9", "a 1; b 2 a; long 9", "B") == [
    "B [b] · 2 working days late · 6 days of slack",
    "Now  Tue 5 Jan 2027 to Wed 6 Jan 2027, 2 days, after a",
    "Was  Mon 4 Jan 2027, 1 day",
  ]
  expect details("a 1", "b 1", "A")
    == ["A [a]", "Now  not in the plan", "Was  Mon 4 Jan 2027, 1 day"]
}

test "each version shows its kinds, its lags and its date as it was entered" {
  expect details("a 2; c 1; b 1 a+2 c", "a 2; c 1; b 1 aSS c-1 @01-09", "B")[1..] == [
    "Now  Tue 12 Jan 2027, 1 day, not before Sat 9 Jan 2027, after aSS cFS-1",
    "Was  Fri 8 Jan 2027, 1 day, after aFS+2 c",
  ]
  expect details("m 0 @01-01", "m 0 @01-05", "M")[1..] == [
    "Now  Tue 5 Jan 2027, not before Tue 5 Jan 2027",
    "Was  at the start of Mon 4 Jan 2027, not before Fri 1 Jan 2027",
  ]
}

test "a link to a removed task with an id such as 1-2 becomes an overlap" {
  both = compare("1 10; 1-2 20 1; 2 5 1-2", "1 10; 2 5 1-2")
  rows = rows_of(both)
  expect headline(rows[0]).starts_with("Project finish: Wed 20 Jan 2027, 22 working days early")

  lines = of_row(both, rows[2])
  expect lines[0].starts_with("2 [2]")
  expect lines[1].ends_with("after 1FS-2") and lines[2].ends_with("after 1-2")
}

test "a lag with a decimal comma is a whole lag and a second link" {
  tasks = task_list.parse("id,name,days,predecessors\n1,,3,\n5,,2,\n7,,1,\"1+1,5\"")
  both = compare_tasks(tasks, tasks)
  expect of_row(both, rows_of(both)[3])[1] == "Now  Fri 8 Jan 2027, 1 day, after 1FS+1 5"
}

test "a milestone before any work is told from one after the first day" {
  expect details("m 0", "a 1; m 0 a", "M") == [
    "M [m] · 1 working day late · critical",
    "Now  Mon 4 Jan 2027, after a",
    "Was  at the start of Mon 4 Jan 2027",
  ]
}

test "a task that a circle holds up names it, and the others' slack is unknown" {
  (original, current) = ("X>m 0", "a 1 b; b 1 a; X>m 0 b; free 9")
  expect details(original, current, "M")[1]
    == "Now  no dates, since a waits for b, which waits for a"
  expect details(original, current, "X")[1] == "Now  no dates, because of circular predecessors"
  expect details(original, current, "FREE")[0] == "FREE [free] · slack unknown"
}

test "the warning says which plan has a circle" {
  expect circle_warning(compare("a 1", "a 1")) is none
  expect circle_warning(compare("a 1 a", "a 1"))
    == "Circle, in the original plan: a waits for itself"
  expect circle_warning(compare("a 1 a", "b 1 b"))
    == "Circle 1 of 2, in the current plan: b waits for itself"
}

fn in_words(day: Int) -> Text {
  date = date_of(day)
  weekday = "Mon Tue Wed Thu Fri Sat Sun".words().list()[date.weekday() - 1]
  "{weekday} {date.day} {month_of(day)} {date.year}"
}

fn expected_dates(extent: Extent) -> Text {
  dates = extent.dates() else return if extent is :absent { "not in the plan" } else { "no dates" }
  opening = if dates.end == 0 { "at the start of " } else { "" }
  opening + Set.of([in_words(dates.first), in_words(dates.last)]).keys().join(" to ")
}

test "a row's details give its own dates and slip, around any days off" (recipe: Recipe) {
  project = recipe.project(has_terms: each(false, true))
  both = project.compared()
  rows = rows_of(both)
  for at, row in rows {
    path = path_in(rows, at)
    (was, now) = (project.extent(project.original, path), project.extent(project.current, path))
    lines = of_row(both, row)
    expect lines[1].cut(',').0 == "Now  {expected_dates(now)}"
    expect lines[2].cut(',').0 == "Was  {expected_dates(was)}"

    if was is :dated(before) and now is :dated(after) and before.last != after.last {
      (from, to) = (min(before.last, after.last), max(before.last, after.last))
      between = List.filled_by(to - from, n => from + n).count(day => not project.is_day_off(day))

      // The start of the first day is a day earlier than its end.
      moved = between + Int(min(before.end, after.end) == 0)
      direction = if after.last > before.last { "late" } else { "early" }
      expect lines[0].contains(" {moved.with_noun("working day", "working days")} {direction}")
    }
  }
}
