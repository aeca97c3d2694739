// The working calendar, which turns counts of working days into dates.
//
// A `Day` is a date as a number, so that the next day is one more.
import time { Date }
import ./task_list { Mistake, Task }

pub type Day = time.DayNumber

// Dates have four-digit years, so this is 31 December 9999.
pub const last_day = 2_932_896

pub data Calendar { start: Day, holidays: Set<Int> }

// Day 0 was a Thursday, so days 2 and 3 were a weekend.
pub fn is_weekend(day: Int) -> Bool { day.floor_mod(7) is 2 | 3 }

pub fn Calendar.is_working(self, day: Int) -> Bool {
  not is_weekend(day) and not @holidays.has(day)
}

// Whether every day from `from` up to, but not including, `until` is a day off.
spec fn Calendar.rests(self, from: Int, until: Int) -> Bool {
  every day in from..until { day.floor_mod(7) is 2 | 3 or @holidays.has(day) }
}

// How many working days there are from the start up to, but not including, `until`.
pub spec fn Calendar.worked_before(self, until: Int) -> Int {
  claim result >= 0
  decreases max(until - @start, 0)

  if until <= @start { return 0 }
  @worked_before(until - 1) + if @rests(until - 1, until) { 0 } else { 1 }
}

// Whether this is the project's nth working day, counting from 1.
pub spec fn Calendar.is_nth_day(self, n: Int, day: Int) -> Bool {
  day >= @start and not @rests(day, day + 1) and @worked_before(day) == n - 1
}

// Whether `first` and `last` are the dates of work that starts and ends at these times.
pub spec fn Calendar.are_dates_of(self, start: Int, end: Int, first: Int, last: Int) -> Bool {
  @is_nth_day(max(end, 1), last)
    and if start == end { first == last } else { @is_nth_day(start + 1, first) }
}

// Returns the project's first `count` working days, or none if the dates run out first.
pub fn Calendar.working_days(self, count: Size) -> List<Day>? {
  // No work is put on a weekend or a holiday, or before the start.
  claim if result is some(days) {
    days.size == count and every day in days { day >= @start and not @rests(day, day + 1) }
  }

  // The days are in order, and no working day is skipped.
  claim if result is some(days) {
    (count == 0 or @rests(@start, days[0]))
      and every i in 1..days.size { days[i - 1] < days[i] and @rests(days[i - 1] + 1, days[i]) }
  }

  claim if result is some(days) {
    every i, day in days { @is_nth_day(i + 1, day) }
  }

  // It only gives up if there aren't that many by the end of the year 9999.
  claim (result is none) == (count > @worked_before(last_day + 1))

  var days = List<Day>(), day: Int = @start
  while days.size < count {
    invariant @start <= day <= last_day + 1 and days.size == @worked_before(day)

    if day > last_day { return none }
    if @is_working(day) { days.push(day) }
    day += 1
  }

  days
}

// Whether `release` is the first time at which this task's date lets it start. A task may start
// with that day, but a milestone falls on the day before its time, and so waits a day longer. The
// exception is time 0, when a milestone is on the first working day already.
pub spec fn Calendar.is_release_of(self, task: Task, release: Size?) -> Bool {
  if task.not_before is some(day) and day >= @start {
    worked = @worked_before(day)
    release == if task.days == 0 and worked > 0 { worked + 1 } else { worked }
  } else {
    release is none
  }
}

// Returns the time from which each task's date lets it start. That's none if it has no date, or one
// before the project's start.
pub fn Calendar.releases(self, tasks: [Task]) -> List<Size?> {
  claim result.size == tasks.size
  claim every at, task in tasks { @is_release_of(task, result[at]) }

  counts = @counts_through(tasks.filter_map(task => task.not_before).max() else @start)
  var releases = List<Size?>()
  for task in tasks {
    if task.not_before is some(day) and day >= @start {
      worked = counts[day - @start]
      releases.push(if task.days == 0 and worked > 0 { worked + 1 } else { worked })
    } else {
      releases.push(none)
    }
  }

  releases
}

// For each day from the start to `last`, returns how many working days come before it.
fn Calendar.counts_through(self, last: Day) -> List<Size> {
  claim every i, count in result { count == @worked_before(@start + i) }

  var counts = List<Size>(), worked: Size = 0
  while @start + counts.size <= last {
    day = @start + counts.size
    counts.push(worked)
    if @is_working(day) { worked += 1 }
  }

  counts
}

// A task's date allows exactly the times that put its first day on or after that date.
pub proof fn release_keeps_the_date(
  calendar: Calendar,
  task: Task,
  release: Size?,
  start: Size,
  first: Day,
  last: Day,
) {
  require calendar.is_release_of(task, release)
  require calendar.are_dates_of(start, start + task.days, first, last)
  claim (start >= (release else 0)) == (first >= (task.not_before else first))
}

// Reads lines such as "start 2027-03-01" and "holiday 2027-12-24 to 2027-12-31  # Shutdown".
pub fn parse(text: Str) -> Calendar {
  var start: Day? = none, holidays = Set<Int>()
  for index, content in text.replace("\r\n", "\n").replace("\r", "\n").lines() {
    line = index + 1
    (before_comment, _) = content.cut('#')
    match before_comment.words().list() {
      [] => {}
      ["start", date] => {
        if start is not none { fail Mistake { line, message: "the start is already given" } }
        start = parse_day(date, line)
      }
      ["holiday", date] => holidays.add(parse_day(date, line))
      ["holiday", from, "to", until] => {
        (first, last) = (parse_day(from, line), parse_day(until, line))
        if last < first {
          fail Mistake { line, message: "the holiday ends before it begins" }
        }

        for day in first..=last { holidays.add(day) }
      }
      else => {
        message = "expected start DATE, holiday DATE or holiday DATE to DATE"
        fail Mistake { line, message }
      }
    }
  }

  given = start else fail Mistake { line: 1, message: "there is no line such as start 2027-03-01" }
  Calendar { start: given, holidays }
}

pub fn parse_day(text: Str, line: Int) -> Day {
  date = Date.parse(text)
    else fail Mistake { line, message: "{text} isn't a date such as 2027-03-01" }
  date.day_number()
}
