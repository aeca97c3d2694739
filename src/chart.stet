// Paints the time axis and the bars. A row takes two lines: the current plan's bar sits at the foot
// of the first, and the original's shadow hangs from the top of the second.
import extra/tui { Frame, Style }
import ./app { App }
import ./calendar { Day }
import ./outline { Dates, Row }
import ./timeline { Label }
import ./wording

pub const axis_lines = 2
pub const row_lines = 2

pub const faint = Style { dim: true }
pub const strong = Style { bold: true }
pub const warning = Style { color: :yellow }
pub const critical = Style { color: :red }
pub const ordinary = Style { color: :cyan }
pub const summary = Style { color: :blue }
pub const shadow = Style { color: :numbered(244) }

// The characters that one plan is drawn in. A bar thins to `resting` on a day off.
type Pen { working: Str, resting: Str, milestone: Str }

const current_pen = Pen { working: "▄", resting: "▁", milestone: "◆" }
const original_pen = Pen { working: "▀", resting: "▔", milestone: "◇" }

pub fn paint(edit frame: Frame, app: App) {
  paint_axis(edit frame, app)
  for place, at in app.on_screen() {
    paint_row(edit frame, app, at, axis_lines + place * row_lines)
  }
}

fn paint_axis(edit frame: Frame, app: App) {
  zoom = app.timeline.zoom
  if zoom.heading is some(period) {
    put_labels(edit frame, 0, app.timeline.labels(period), strong)
  }

  put_labels(edit frame, 1, app.timeline.labels(zoom.unit), Style {})

  // Close up, the days off mark the weeks. Further out, each period has a line.
  if zoom.day_count == 1 {
    for column in 0..frame.columns {
      if is_day_off(app, column) { put_down(edit frame, column, "·") }
    }
  } else {
    for tick in app.timeline.ticks(zoom.unit) { put_down(edit frame, tick.column, "┊") }
  }
}

// A label that would be cut off is left out, since half of "28" would read as another day.
fn put_labels(edit frame: Frame, line: Int, labels: [Label], style: Style) {
  for label in labels {
    if label.column + label.text.size <= frame.columns {
      frame.put(label.column, line, label.text, style)
    }
  }
}

fn put_down(edit frame: Frame, column: Int, mark: Str) {
  for line in axis_lines..frame.rows { frame.put(column, line, mark, faint) }
}

// A column that shows several days is never a day off.
fn is_day_off(app: App, column: Int) -> Bool {
  app.timeline.zoom.day_count == 1 and not app.both.calendar.is_working(app.timeline.day_at(column))
}

fn paint_row(edit frame: Frame, app: App, at: Size, line: Int) {
  row = app.rows[at]
  if row.original is :dated(dates) {
    is_milestone = row.entry is some(entry) and app.both.entries[entry].original?.days == 0
    paint_bar(edit frame, app, line + 1, dates, is_milestone, original_pen, shadow)
  } else if row.original is :undated {
    frame.put(0, line + 1, " had no dates ", shadow)
  }

  if row.current is :dated(dates) {
    is_milestone = row.entry is some(entry) and app.both.entries[entry].is_milestone()
    if at == app.selected() { paint_leader(edit frame, app, line, dates.first) }
    paint_bar(edit frame, app, line, dates, is_milestone, current_pen, bar_style(app, row))
  } else if row.current is :undated {
    frame.put(0, line, " no dates: circular predecessors ", warning)
  }

  if app.folds.is_folded(app.rows, at) { paint_hidden_milestones(edit frame, app, at, line) }
}

fn bar_style(app: App, row: Row) -> Style {
  entry = row.entry else return summary
  if app.both.entries[entry].is_critical() { critical } else { ordinary }
}

// Leads the eye from the selected name to its bar.
fn paint_leader(edit frame: Frame, app: App, line: Int, first: Day) {
  length = app.timeline.first_column(first).clamp(0, frame.columns)
  frame.put(0, line, "╌".repeat(length), faint)
}

fn paint_bar(
  edit frame: Frame,
  app: App,
  line: Int,
  dates: Dates,
  is_milestone: Bool,
  pen: Pen,
  style: Style,
) {
  last = app.timeline.last_column(dates.last)
  first = if is_milestone { last } else { app.timeline.first_column(dates.first) }
  if last < 0 { return frame.put(0, line, "◂", style) }
  if first >= frame.columns { return frame.put(frame.columns - 1, line, "▸", style) }

  if is_milestone {
    frame.put(last, line, pen.milestone, style)
    date = wording.short_date(dates.last)
    fits_after = last + 2 + date.size <= frame.columns
    column = if fits_after { last + 1 } else { last - date.size - 1 }
    if column >= 0 {
      frame.put(column, line, if fits_after { " {date}" } else { "{date} " }, style)
    }

    return
  }

  for column in max(first, 0)..min(last + 1, frame.columns) {
    frame.put(column, line, if is_day_off(app, column) { pen.resting } else { pen.working }, style)
  }
}

// A folded phase keeps its milestones on its bar and its shadow.
fn paint_hidden_milestones(edit frame: Frame, app: App, phase: Size, line: Int) {
  // A phase with no dates has a message where its bar would be.
  has_bar = app.rows[phase].current is :dated(_)
  has_shadow = app.rows[phase].original is :dated(_)
  for row in app.rows[phase..app.rows[phase].next] {
    entry = app.both.entries[row.entry else continue]
    if has_bar and entry.current?.days == 0 and row.current is :dated(dates) {
      frame.put(
        app.timeline.last_column(dates.last),
        line,
        current_pen.milestone,
        bar_style(app, row),
      )
    }

    if has_shadow and entry.original?.days == 0 and row.original is :dated(dates) {
      frame.put(app.timeline.last_column(dates.last), line + 1, original_pen.milestone, shadow)
    }
  }
}
