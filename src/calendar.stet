// The working calendar, which turns counts of working days into dates.
//
// A `Day` is a date as a number, so that the next day is one more.
import time { Date }
import ./task_list { Mistake }

pub type Day = time.DayNumber

// Dates have four-digit years, so this is 31 December 9999.
pub const last_day = 2_932_896

pub data Calendar { start: Day, holidays: Set<Int> }

// Day 0 was a Thursday, so days 2 and 3 were a weekend.
pub fn is_weekend(day: Int) -> Bool { day.floor_mod(7) is 2 | 3 }

pub fn Calendar.is_working(self, day: Int) -> Bool {
  not is_weekend(day) and not @holidays.has(day)
}

// Whether every day from `from` up to, but not including, `until` is a day off.
spec fn Calendar.rests(self, from: Int, until: Int) -> Bool {
  every day in from..until { day.floor_mod(7) is 2 | 3 or @holidays.has(day) }
}

// How many working days there are from the start up to, but not including, `until`.
pub spec fn Calendar.worked_before(self, until: Int) -> Int {
  claim result >= 0
  decreases max(until - @start, 0)

  if until <= @start { return 0 }
  @worked_before(until - 1) + if @rests(until - 1, until) { 0 } else { 1 }
}

// Whether this is the project's nth working day, counting from 1.
pub spec fn Calendar.is_nth_day(self, n: Int, day: Int) -> Bool {
  day >= @start and not @rests(day, day + 1) and @worked_before(day) == n - 1
}

// Whether `first` and `last` are the dates of work that starts and ends at these times.
pub spec fn Calendar.are_dates_of(self, start: Int, end: Int, first: Int, last: Int) -> Bool {
  @is_nth_day(max(end, 1), last)
    and if start == end { first == last } else { @is_nth_day(start + 1, first) }
}

// Returns the project's first `count` working days, or none if the dates run out first.
pub fn Calendar.working_days(self, count: Size) -> List<Day>? {
  // No work is put on a weekend or a holiday, or before the start.
  claim if result is some(days) {
    days.size == count and every day in days { day >= @start and not @rests(day, day + 1) }
  }

  // The days are in order, and no working day is skipped.
  claim if result is some(days) {
    (count == 0 or @rests(@start, days[0]))
      and every i in 1..days.size { days[i - 1] < days[i] and @rests(days[i - 1] + 1, days[i]) }
  }

  claim if result is some(days) {
    every i, day in days { @is_nth_day(i + 1, day) }
  }

  // It only gives up if there aren't that many by the end of the year 9999.
  claim (result is none) == (count > @worked_before(last_day + 1))

  var days = List<Day>(), day: Int = @start
  while days.size < count {
    invariant @start <= day <= last_day + 1 and days.size == @worked_before(day)

    if day > last_day { return none }
    if @is_working(day) { days.push(day) }
    day += 1
  }

  days
}

// Reads lines such as "start 2027-03-01" and "holiday 2027-12-24 to 2027-12-31  # Shutdown".
pub fn parse(text: Str) -> Calendar {
  var start: Day? = none, holidays = Set<Int>()
  for index, content in text.replace("\r\n", "\n").replace("\r", "\n").lines() {
    line = index + 1
    (before_comment, _) = content.cut('#')
    match before_comment.words().list() {
      [] => {}
      ["start", date] => {
        if start is not none { fail Mistake { line, message: "the start is already given" } }
        start = parse_day(date, line)
      }
      ["holiday", date] => holidays.add(parse_day(date, line))
      ["holiday", from, "to", until] => {
        (first, last) = (parse_day(from, line), parse_day(until, line))
        if last < first {
          fail Mistake { line, message: "the holiday ends before it begins" }
        }

        for day in first..=last { holidays.add(day) }
      }
      else => {
        message = "expected start DATE, holiday DATE or holiday DATE to DATE"
        fail Mistake { line, message }
      }
    }
  }

  given = start else fail Mistake { line: 1, message: "there is no line such as start 2027-03-01" }
  Calendar { start: given, holidays }
}

fn parse_day(text: Str, line: Int) -> Day {
  date = Date.parse(text)
    else fail Mistake { line, message: "{text} isn't a date such as 2027-03-01" }
  date.day_number()
}
