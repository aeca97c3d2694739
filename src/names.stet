// Paints the column of names to the left of the bars.
import extra/tui { Frame, Style }
import ./app { App }
import ./chart { axis_lines, faint, row_lines, strong }
import ./explanations
import ./outline { Row }
import ./wording

pub fn paint(edit frame: Frame, app: App) {
  (number, count) = app.position()
  frame.put(1, 0, "Zoom: {app.timeline.zoom.name.replace("_", " ")}", faint)
  (noun, heading) = if app.walk is none { ("Row", "Slip") } else { ("Step", "Days lost") }
  frame.put(1, 1, "{noun} {number} of {count}", faint)
  put_right(edit frame, 1, heading, faint)
  for place, at in app.on_screen() {
    paint_row(edit frame, app, at, axis_lines + place * row_lines)
  }
}

fn paint_row(edit frame: Frame, app: App, at: Size, line: Int) {
  row = app.rows[at]
  step = app.step_at(at)
  indent = if step is none { min(2 * row.depth, frame.columns / 3) } else { 0 }
  (figure, figure_style) = if step is some(own) {
    days_figure(own.days_lost())
  } else {
    slip_figure(row)
  }

  name = tui.truncate(row.name, max(frame.columns - indent - figure.size - 4, 0))
  style = Style { bold: row.is_phase() or at == 0, reverse: at == app.selected() }

  frame.put(0, line, " ".repeat(frame.columns), style)
  frame.put(indent, line, "{fold_mark(app, at)} {name}", style)
  put_right(edit frame, line, figure, Style { ..figure_style, reverse: style.reverse })
  note = tui.truncate(note_for(app, at), max(frame.columns - indent - 2, 0))
  frame.put(indent + 2, line + 1, note, faint)
}

fn put_right(edit frame: Frame, line: Int, text: Str, style: Style) {
  frame.put(frame.columns - text.size - 1, line, "{text} ", style)
}

fn fold_mark(app: App, at: Size) -> Str {
  if app.folds.is_folded(app.rows, at) { "▸" } else if app.rows[at].is_phase() { "▾" } else { " " }
}

fn slip_figure(row: Row) -> (Text, Style) {
  if row.original is :absent { return ("new", chart.warning) }
  if row.current is :absent { return ("", faint) }
  if row.slip() is some(slip) { days_figure(slip) } else { ("?", chart.warning) }
}

// Red stands for critical, so lost days are yellow.
fn days_figure(lost: Int) -> (Text, Style) {
  if lost == 0 { return ("0", faint) }
  (wording.signed(lost), Style { ..strong, color: if lost > 0 { :yellow } else { :green } })
}

fn note_for(app: App, at: Size) -> Text {
  if app.walk is some(walk) and app.step_at(at) is some(step) {
    return explanations.brief(app.both, walk.survey, step)
  }

  row = app.rows[at]
  if row.entry is some(entry) { return wording.standing(app.both.entries[entry]) }
  if row.current is :absent { return "removed" }

  tasks = app.rows[at..row.next]
    .filter(inner => inner.current is not :absent)
    .filter_map(inner => inner.entry)
  critical = tasks.count(entry => app.both.entries[entry].is_critical())
  count = tasks.size.with_noun("task", "tasks")
  if critical == 0 { count } else { "{count}, {critical} critical" }
}
