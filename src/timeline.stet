// The chart's horizontal axis: which days each column shows, and how they're labeled.
import time { Date }
import ./calendar { Day }

pub type Period = day | week | month | quarter | year | two_years | decade

// `day_count` calendar days take up `columns` columns. `unit` is labeled on the lower line of the
// axis, and `heading` on the upper. Phases from `open_depth` down are folded.
pub table Zoom | columns: Int | day_count: Int | unit: Period | heading: Period?
    | open_depth: Size? {
  days      | 3 | 1   | :day       | :month | none
  weeks     | 1 | 1   | :week      | :month | none
  months    | 1 | 4   | :month     | :year  | none
  quarters  | 1 | 10  | :quarter   | :year  | 1
  years     | 1 | 30  | :year      | none   | 0
  two_years | 1 | 90  | :two_years | none   | 0
  decades   | 1 | 300 | :decade    | none   | 0
}

// Blank columns before the project's first day and after its last.
const margin = 2

// A window `width` columns wide onto the days from `first` to `last`. Its left edge is `left`
// columns from day 0.
pub type Timeline {
  first: Day,
  last: Day,
  pub readonly zoom: Zoom,
  pub readonly width: Size,
  left: Int,
}

// Shows the whole project, as closely as it can.
pub fn Timeline.fitted(first: Day, last: Day, width: Size) -> Timeline {
  var timeline = Timeline { first, last, zoom: :days, width, left: 0 }
  for zoom in Zoom.all {
    timeline.zoom = zoom

    // Beyond years, the labels thin out, so one margin is given up before that.
    margins = if Int(zoom) < Int(Zoom.years) { 2 * margin } else { margin }
    if timeline.last_column(last) - timeline.first_column(first) + margins < width { break }
  }

  timeline.pan(0)
  timeline
}

// A day's columns in the window. They're outside 0..width if it's out of sight.
pub fn Timeline.first_column(self, day: Int) -> Int {
  (day * @zoom.columns).floor_div(@zoom.day_count) - @left
}

pub fn Timeline.last_column(self, day: Int) -> Int { @first_column(day) + @zoom.columns - 1 }

// The first day that a column shows.
pub fn Timeline.day_at(self, column: Int) -> Int {
  ((@left + column) * @zoom.day_count).floor_div(@zoom.columns)
}

pub fn Timeline.shows(self, day: Int) -> Bool {
  0 <= @first_column(day) and @last_column(day) < @width
}

// Moves the window to the right, or to the left if `columns` is negative, as far as the project
// goes.
pub fn Timeline.pan(edit self, columns: Int) {
  to_start = @first_column(@first) - margin
  to_end = @last_column(@last) + margin + 1 - @width
  @left += max(min(columns, to_end), to_start)
}

pub fn Timeline.resize(edit self, width: Size) {
  @width = width
  @pan(0)
}

// Zooms out by so many levels, or in if that's negative. `anchor` stays where it is if it's in
// sight, and otherwise the middle of the window does.
pub fn Timeline.zoom_by(edit self, levels: Int, anchor: Day?) {
  zoom = Zoom.all.get(Int(@zoom) + levels) else return
  day = if anchor is some(wanted) and @shows(wanted) { wanted } else { @day_at(@width / 2) }
  column = min(@first_column(day), @width - zoom.columns)
  @zoom = zoom
  @pan(@first_column(day) - column)
}

// Brings the end of a bar into sight, with as much of the rest as fits.
pub fn Timeline.bring_into_view(edit self, first: Day, last: Day) {
  if @shows(last) { return }
  length = @last_column(last) - @first_column(first) + 1
  spare = max((@width - length) / 2, margin)
  @pan(@last_column(last) + spare + 1 - @width)
}

pub data Label { column: Int, text: Text }

// Returns a label for each period that begins in the window.
pub fn Timeline.ticks(self, period: Period) -> List<Label> {
  var labels = List<Label>()
  for number in @day_at(0)..=@day_at(@width) {
    date = Date.from_day_number(Day.of(number) else continue)
    column = @first_column(number)
    if 0 <= column < @width and period.begins_on(date) {
      labels.push(Label { column, text: @label_for(period, date) })
    }
  }

  labels
}

// Like `ticks`, but it also names the period that's under way at the left edge, if there's room.
// One that's named after its first day or year is left out, as the name would be in the wrong
// place.
pub fn Timeline.labels(self, period: Period) -> List<Label> {
  labels = @ticks(period)
  if period is :week | :two_years | :decade { return labels }
  day = Day.of(@day_at(0)) else return labels
  text = @label_for(period, Date.from_day_number(day))
  has_room = (labels.first()?.column else @width) > text.size
  if has_room { [Label { column: 0, text }] + labels } else { labels }
}

fn Period.begins_on(self, date: Date) -> Bool {
  match self {
    :day => true
    :week => date.weekday() == 1
    :month => date.day == 1
    :quarter => date.day == 1 and date.month % 3 == 1
    :year => date.day == 1 and date.month == 1
    :two_years => date.day == 1 and date.month == 1 and date.year % 2 == 0
    :decade => date.day == 1 and date.month == 1 and date.year % 10 == 0
  }
}

fn Timeline.label_for(self, period: Period, date: Date) -> Text {
  month = time.month_names[date.month - 1][..3]
  match period {
    :day | :week => "{date.day}"
    :month => if @zoom.heading == :month { "{month} {date.year}" } else { month }
    :quarter => "Q{(date.month + 2) / 3}"
    :year | :two_years | :decade => "{date.year}"
  }
}
