import time { Date }
import ./helpers { compare, compare_tasks, monday_off, plan, position_of }
import ./outline { rows_of }
import ./projects { Recipe, Stint, Terms, find }

fn current_dates(both: Comparison, id: Str) -> Text {
  span = both.entries[position_of(both, id)].current?.span else return "none"
  (first, last) = both.dates(span)
  "{Date.from_day_number(first)} {Date.from_day_number(last)}"
}

// The slip that each entry's row shows.
fn slips(both: Comparison) -> List<Int?> {
  rows_of(both).sorted_by(row => row.entry else panic("there are no phases")).map(row => row.slip())
}

test "tasks are matched by id, whatever their order" {
  both = compare("a 2; gone 1 a; b 3 gone", "b 3 fresh; fresh 4 a; a 1")
  expect both.entries.map(entry => copy entry.id) == ["b", "fresh", "a", "gone", ""]
  expect slips(both) == [2, none, -1, none, 2]
  expect both.entries[0].original?.after == [Link { task: 3 }]
    and both.entries[0].current?.after == [Link { task: 1 }]
  expect both.entries[1].original is none and both.entries[3].current is none
}

test "a task's dates skip days off, and a milestone falls on the last day of work" {
  text = "go 0; a 5 go; m 0 a; b 5 m"
  both = compare(text, text, monday_off)
  expect current_dates(both, "go") == "2027-01-04 2027-01-04"
  expect current_dates(both, "a") == "2027-01-04 2027-01-08"
  expect current_dates(both, "m") == "2027-01-08 2027-01-08"
  expect current_dates(both, "b") == "2027-01-12 2027-01-18"
  expect current_dates(both, "") == "2027-01-18 2027-01-18"
}

test "a plan of one milestone has a date" {
  expect current_dates(compare("m 0", "m 0"), "m") == "2027-01-04 2027-01-04"
}

test "what's critical comes from the current plan" {
  both = compare("a 5; b 2; gone 9", "a 5; b 6")
  expect both.entries.map(entry => entry.is_critical()) == [false, true, false, true]
}

test "with a circle, the finish has no date and nothing is called critical" {
  both = compare("a 9; b 1; c 1 b", "a 9; b 1 c; c 1 b")
  expect slips(both) == [0, none, none, none]
  expect not both.entries.any(entry => entry.is_critical())
  expect both.current_circles == ["b waits for c, which waits for b"]
  expect both.original_circles.is_empty() and current_dates(both, "") == "none"
}

test "a plan that runs past the year 9999 is refused" {
  days = calendar.parse("start 9999-12-30")
  expect Comparison.of(plan("a 3"), plan("a 1"), days) fails OutOfDates {}
  expect Comparison.of(plan("a 1"), plan("a 3"), days) fails OutOfDates {}
}

fn slack_of(both: Comparison, id: Str) -> Int? {
  both.entries[position_of(both, id)].current?.slack
}

// A task's dates, in a calendar with no holidays.
fn dates_in(text: Str, id: Str) -> Text { current_dates(compare(text, text), id) }

test "a task waits for its date, and a day off means the next working day" {
  tasks = plan("a 10; b 5 a @01-23")
  both = compare_tasks(tasks, tasks, holidays: "holiday 2027-01-25")
  expect current_dates(both, "b") == "2027-01-26 2027-02-01" and slack_of(both, "a") == 5
  expect dates_in("a 12; b 5 a", "b") == "2027-01-20 2027-01-26"
  expect dates_in("a 10; b 5 a @01-13", "b") == "2027-01-18 2027-01-22"
}

test "a milestone is never before its date, and what waits for it starts the day after" {
  expect dates_in("a 10; d 0 @01-22; b 5 a d", "d") == "2027-01-22 2027-01-22"
  expect dates_in("a 10; d 0 @01-22; b 5 a d", "b") == "2027-01-25 2027-01-29"
  expect dates_in("d 0 @01-23", "d") == "2027-01-25 2027-01-25"
  expect dates_in("a 10; d 0 a @01-15; b 1 d", "b") == "2027-01-18 2027-01-18"
  expect dates_in("d 0 @01-05; b 1 d", "b") == "2027-01-06 2027-01-06"
}

test "a date on or before the first working day holds nothing up" {
  date = each("@01-01", "@01-03", "@01-04")
  expect dates_in("d 0 {date}; b 1 d {date}", each("d", "b")) == "2027-01-04 2027-01-04"
}

test "a date that takes a plan past the year 9999 is refused" {
  days = calendar.parse("start 2027-01-04\nholiday 9999-12-31")
  last = "id,name,days,predecessors,not_before\na,A,{each(0, 1)},,9999-12-3"
  expect current_dates(Comparison.of(plan("a 1"), task_list.parse("{last}0"), days), "a")
    == "9999-12-30 9999-12-30"
  expect Comparison.of(plan("a 1"), task_list.parse("{last}1"), days) fails OutOfDates {}
}

test "a lag counts from a predecessor's end, or from its start" {
  expect dates_in("a 12; b 5 aFS+5; m 0 b", "b") == "2027-01-27 2027-02-02"
  expect dates_in("z 4; a 15 z; b 20 aSS+3; m 0 a b", "b") == "2027-01-13 2027-02-09"
  expect dates_in("z 4; a 15 z; b 20 aSS+3; m 0 a b", "a") == "2027-01-08 2027-01-28"
  expect dates_in("a 10; b 5 aSS+3", "b") == "2027-01-07 2027-01-13"
  expect dates_in("a 10; n 4 a+3; b 5 n-1", "n") == "2027-01-21 2027-01-26"
  expect dates_in("a 10; n 4 a+3; b 5 n-1", "b") == "2027-01-26 2027-02-01"
  expect dates_in("a 10; b 5 a-4", "b") == "2027-01-12 2027-01-18"
}

test "an overlap starts nothing before the project" {
  expect dates_in("a 3; b 5 a-10", "b") == "2027-01-04 2027-01-08"
}

test "a milestone falls on the working day before a task with its links would start" {
  expect dates_in("z 5; a 3 z; m 0 aSS", "m") == "2027-01-08 2027-01-08"
  expect dates_in("a 3; m 0 a+3", "m") == "2027-01-11 2027-01-11"
}

test "slack is about putting off the whole task" {
  (text, id, slack) = each(
    ("z 4; a 15 z; b 20 aSS+3; m 0 a b", "a", 0),
    ("a 10; b 5 aSS+3", "b", 2),
    ("a 3; b 5 a-10", "a", 2),
  )
  expect slack_of(compare(text, text), id) == slack
}

test "an id that looks like an overlap still means its own task" {
  text = "a 3; a-2 6; b 1 a-2; c 1 a-2+1"
  expect dates_in(text, "b") == "2027-01-12 2027-01-12"
  expect dates_in(text, "c") == "2027-01-13 2027-01-13"
}

test "any link can form a circle, and a date gives its tasks no dates" {
  text = "a 3 bSS @01-11; b 2 a-5; c 4"
  expect compare(text, text).current_circles == ["a waits for b, which waits for a"]
  expect dates_in(text, each("a", "b")) == "none" and dates_in(text, "c") == "2027-01-04 2027-01-07"
}

test "a lag that takes a plan past the year 9999 is refused" {
  days = calendar.parse("start 9999-12-27")
  expect Comparison.of(plan("a 1"), plan("a 1; m 0 a+4"), days).working_days.size == 5
  expect Comparison.of(plan("a 1"), plan("a 1; m 0 a+5"), days) fails OutOfDates {}
}

fn stint_of(both: Comparison, version: Version?) -> Stint? {
  span = try version?.span
  (first, last) = both.dates(span)
  Stint { start: span.start, end: span.end, first, last }
}

test "each entry has its own task's links and dates, in any order and calendar" (recipe: Recipe) {
  project = recipe.project(has_terms: each(false, true))
  both = project.compared()
  ids = Set.of((project.original + project.current).map(item => copy item.id))
  expect both.entries.map(entry => copy entry.id).sorted() == [""] + ids.keys().sorted()

  is_current = each(false, true)
  items = if is_current { project.current } else { project.original }
  lived = project.live(items)
  for entry in both.entries {
    version = if is_current { entry.current } else { entry.original }
    expect stint_of(both, version) == lived.get(entry.id)
    expect version is none or (version?.circle is none) == lived.has(entry.id)

    after = version.map(known => known.after.map(link => copy both.entries[link.task].id))
    if entry.id == "" {
      expect after == items.map(item => copy item.id)
    } else {
      expect after == find(items, entry.id)?.after
      expect version?.not_before.map(day => Int(day)) == find(items, entry.id)?.not_before
      for link in version?.after else [] {
        expect find(items, entry.id)?.link_to(both.entries[link.task].id)
          == Terms { is_from_start: link.from is :start, lag: link.lag }
      }

      expect version.map(known => Int(known.days)) == find(items, entry.id)?.days
    }
  }
}

test "an entry is critical just if putting it off a day would move the finish" (recipe: Recipe) {
  project = recipe.project(has_terms: each(false, true))
  both = project.compared()
  for entry in both.entries[..both.finish()] {
    expect entry.is_critical() == (project.cost_of_delay(entry.id, 1, "") == 1)
    if entry.current?.slack is some(slack) {
      expect project.cost_of_delay(entry.id, slack, "") == 0
      expect project.cost_of_delay(entry.id, slack + 1, "") == 1
    } else {
      expect entry.current is none or not project.live(project.current).has("")
    }
  }
}

test "with plain links, it's critical just if a day more would move the finish" (recipe: Recipe) {
  project = recipe.project()
  both = project.compared()
  for entry in both.entries[..both.finish()] {
    expect entry.is_critical() == (project.knock_on(entry.id, 1, "") == 1)
    if entry.current?.slack is some(slack) {
      expect project.knock_on(entry.id, slack, "") == 0
      expect project.knock_on(entry.id, slack + 1, "") == 1
    } else {
      expect entry.current is none or not project.live(project.current).has("")
    }
  }
}
