// The sentences around the chart: the finish above it, and the selected row below.
import ./comparison { Comparison, Entry, Version }
import ./outline { Extent, Row }
import ./wording { days, full_date, link_text }

// When a row ends, and how that compares with the original plan.
pub fn headline(row: Row) -> Text {
  now = row.current.dates() else return "{row.name} has no date"
  opening = "{row.name}: {full_date(now.last)}"
  (some(was), some(slip)) =
    (row.original.dates(), row.slip()) else return "{opening}, with no original date to compare"

  if slip == 0 {
    "{opening}, as planned"
  } else {
    "{opening}, {lateness(slip)} (was {full_date(was.last)})"
  }
}

fn lateness(slip: Int) -> Text {
  if slip == 0 { return "ends as planned" }
  "{slip.abs().with_noun("working day", "working days")} {if slip > 0 { "late" } else { "early" }}"
}

// Three lines: how the row stands, and its dates in each plan.
pub fn of_row(both: Comparison, row: Row) -> List<Text> {
  slip = if row.slip() is some(late) { " · {lateness(late)}" } else { "" }
  at = row.entry else return [
    "{row.name}{slip}",
    "Now  {dates_text(row.current)}",
    "Was  {dates_text(row.original)}",
  ]

  entry = both.entries[at]
  title = if at == both.finish() { entry.name } else { "{entry.name} [{entry.id}]" }
  [
    "{title}{slip}{slack_text(entry)}",
    "Now  {version_text(both, at, entry.current, both.current_circles)}",
    "Was  {version_text(both, at, entry.original, both.original_circles)}",
  ]
}

fn slack_text(entry: Entry) -> Text {
  now = entry.current else return ""
  if entry.is_critical() { return " · critical" }
  if now.slack is some(slack) { " · {days(slack)} of slack" } else { " · slack unknown" }
}

fn dates_text(extent: Extent) -> Text {
  match extent {
    :absent => "not in the plan"
    :undated => "no dates, because of circular predecessors"
    :dated(dates) if dates.end == 0 => "at the start of {full_date(dates.last)}"
    :dated(dates) if dates.first == dates.last => full_date(dates.last)
    :dated(dates) => "{full_date(dates.first)} to {full_date(dates.last)}"
  }
}

fn version_text(both: Comparison, at: Size, version: Version?, circles: [Text]) -> Text {
  dates = dates_text(Extent.of(both, version))
  present = version else return dates
  if present.circle is some(circle) { return "no dates, since {circles[circle]}" }

  length = if present.days == 0 { "" } else { ", {days(present.days)}" }
  date = if present.not_before is some(day) { ", not before {full_date(day)}" } else { "" }
  if present.after.is_empty() or at == both.finish() { return dates + length + date }

  links = present.after.map(link => if link.is_plain() {
    copy both.entries[link.task].id
  } else {
    link_text(both.entries, link)
  })

  "{dates}{length}{date}, after {links.join(" ")}"
}

// A line that names the first circle, if either plan has any.
pub fn circle_warning(both: Comparison) -> Text? {
  count = both.current_circles.size + both.original_circles.size
  plan = if both.current_circles.is_empty() { "original" } else { "current" }
  first = try (both.current_circles.first() else both.original_circles.first())
  "{if count == 1 { "Circle" } else { "Circle 1 of {count}" }}, in the {plan} plan: {first}"
}
