// Monday 4 January 2027.
const monday = 20_822

fn axis(timeline: Timeline, period: Period) -> Text {
  timeline.labels(period).map(label => "{label.text}@{label.column}").join(" ")
}

fn fitted(days: Int) -> Timeline { Timeline.fitted(monday, monday + days - 1, 40) }

test "it starts at the closest zoom that shows the whole project" {
  expect [10, 30, 120, 300, 900, 2700, 9000].map(days => fitted(days).zoom)
    == [:days, :weeks, :months, :quarters, :years, :two_years, :decades]
  expect fitted(each(1, 30, 300, 9000)).first_column(monday) == margin
}

test "each zoom labels its periods where they begin" {
  expect axis(fitted(10), :day).starts_with("3@0 4@2 5@5 6@8")
  expect axis(fitted(30), :week) == "4@2 11@9 18@16 25@23 1@30 8@37"
  expect axis(fitted(30), :month) == "Jan 2027@0 Feb 2027@30"
  expect axis(fitted(120), :month) == "Jan@1 Feb@9 Mar@16 Apr@24 May@31 Jun@39"
  expect axis(fitted(300), :quarter) == "Q1@1 Q2@10 Q3@20 Q4@29 Q1@38"
  expect axis(fitted(900), :year) == "2027@1 2028@14 2029@26 2030@38"
  expect axis(fitted(2700), :two_years) == "2028@6 2030@14 2032@22 2034@30 2036@38"
  expect axis(fitted(9000), :decade) == "2030@6 2040@18 2050@30"
}

test "panning stops at each end of the project" {
  var timeline = fitted(9000)
  timeline.zoom_by(-2, none)
  timeline.pan(1_000_000)
  expect timeline.last_column(monday + 8999) == 39 - margin
  timeline.pan(-1_000_000)
  expect timeline.first_column(monday) == margin
}

test "zooming keeps its anchor in sight, and stops at days and decades" (
  offset: u8,
  outs: List<Bool>,
) {
  var timeline = fitted(300)
  anchor: Day = monday + Int(offset)
  for is_out in outs {
    expected = (Int(timeline.zoom) + if is_out { 1 } else { -1 }).clamp(0, 6)
    timeline.zoom_by(if is_out { 1 } else { -1 }, anchor)
    expect timeline.shows(anchor) and Int(timeline.zoom) == expected
  }
}

test "any bar's end can be brought into view, and any window labeled" (a: Day, b: Day, zoom: Zoom) {
  (first, last) = (min(a, b), max(a, b))
  var timeline = Timeline.fitted(first, last, 40)
  timeline.zoom_by(Int(zoom) - Int(timeline.zoom), none)
  for day in [last, first] {
    timeline.bring_into_view(first, day)
    expect timeline.shows(day)
    column = timeline.first_column(day)
    expect timeline.day_at(column) <= day < timeline.day_at(column + zoom.columns)
    expect timeline.labels(zoom.unit).all(label => 0 <= label.column < 40)
  }
}

// A terminal of 80 columns leaves 47 for the chart.
test "any project of up to 36 years fits a terminal of 80 columns" (first: Day) {
  for length in 0..=36 * 366 by 9 {
    last = Day.of(first + length) else break
    timeline = Timeline.fitted(first, last, 47)
    expect timeline.shows(first) and timeline.shows(last)
  }
}

test "a project that years can show, if only just, opens no wider" (first: Day) {
  for length in 1200..1400 {
    last = Day.of(first + length) else break
    columns = last.floor_div(30) - first.floor_div(30) + 1
    expect (Timeline.fitted(first, last, 47).zoom is :years) == (columns <= 45)
  }
}
