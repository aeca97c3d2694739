// How the screen is laid out, and what each key does.
import extra/term_ui as ui
import extra/tui { Run, Style }
import ./app { App }
import ./chart
import ./details
import ./explanations
import ./names
import ./pages

pub type Page = help | circles

// `notice` takes the place of the line of keys, until the next key is pressed.
pub data Screen { app: App, page: Page? = none, notice: Text? = none }

// This runs again after every key, so the state only changes in a handler, or in a way that can be
// repeated.
pub fn show(edit screen: Screen) {
  ui.intercept_keys(_ => {
    screen.notice = none
    false
  })

  if screen.page is some(page) { page_screen(edit screen, page) } else { chart_screen(edit screen) }
  if is_typed('q', "quit") { ui.quit() }
}

fn page_screen(edit screen: Screen, page: Page) {
  match page {
    :help => pages.help()
    :circles => pages.circles(screen.app.both)
  }

  ui.key_help()
  if ui.is_pressed(:escape, help: "back") or is_typed('?') or is_typed('o') { screen.page = none }
}

fn chart_screen(edit screen: Screen) {
  ui.with_size((columns, lines) => chart_with_words(edit screen.app, columns, lines))
  if screen.notice is some(text) { ui.label(text, style: chart.warning) } else { ui.key_help() }

  if screen.app.walk is none { chart_keys(edit screen) } else { walk_keys(edit screen.app) }
  moving_keys(edit screen.app)
  has_circles = details.circle_warning(screen.app.both) is not none
  if is_typed('o', if has_circles { "circles" } else { "" }) { screen.page = :circles }
  if is_typed('?', "help") { screen.page = :help }
}

fn chart_with_words(edit app: App, columns: Size, lines: Size) {
  selection = details.of_row(app.both, app.rows[app.selected()])

  // The axis, the selected row, the separator and that row's dates never give way to a walk's
  // words.
  room = lines - (chart.axis_lines + chart.row_lines + 1 + selection.size)
  words = walk_words(app, columns, room)
  if words is some([headline, summary, _]) {
    headline.show()
    summary.show()
  } else {
    ui.label(details.headline(app.rows[0]), style: chart.strong)
    if details.circle_warning(app.both) is some(text) { ui.label(text, style: chart.warning) }
  }

  chart_area(edit app)
  ui.separator()
  show_selection(app, selection, columns, room)
  if words is some([_, _, reasons]) { reasons.show() }
}

// The most lines that a walk's words can have.
const headline_lines = 3
const summary_lines = 2
const reasons_lines = 6

// A date and a lag don't both fit in 80 columns. So "Now" and "Was" may each take a second line for
// them, if a walk's words could never need it.
fn show_selection(app: App, selection: [Text], columns: Size, room: Int) {
  is_plain = app.rows[app.selected()].entry.map(at => app.both.entries[at].is_plain()) else true
  wraps = not is_plain and room >= headline_lines + summary_lines + reasons_lines + 2
  ui.label(selection[0])
  for line in selection[1..] {
    if wraps { Paragraph(line, Style {}, columns, max_lines: 2).show() } else { ui.label(line) }
  }
}

// If the text needs more than its `lines`, it ends in an ellipsis.
type Paragraph { text: Text, style: Style, lines: Size }

fn Paragraph.new(take text: Text, style: Style, columns: Size, max_lines: Size) -> Paragraph {
  lines = tui.wrap([Run { text }], columns).size.clamp(1, max_lines)
  Paragraph { text, style, lines }
}

fn Paragraph.show(self) {
  ui.column(height: :fixed(@lines), () => ui.text(@text, style: @style))
}

// On a walk, returns the headline, the summary and the selected step's reasons. The longest gives
// way until they fit in `room` lines, or each is down to one.
fn walk_words(app: App, columns: Size, room: Int) -> [Paragraph; 3]? {
  walk = try app.walk
  (number, _) = app.position()
  summary = explanations.summary(app.both, walk.survey, walk.steps)
  reasons = explanations.in_full(app.both, walk.survey, walk.steps, number - 1)
  var words = [
    Paragraph(
      details.headline(app.rows[walk.rows[0]]),
      chart.strong,
      columns,
      max_lines: headline_lines,
    ),
    Paragraph(summary, Style {}, columns, max_lines: summary_lines),
    Paragraph(reasons, chart.strong, columns, max_lines: reasons_lines),
  ]

  while words.sum(paragraph => paragraph.lines) > max(room, words.size) {
    edit longest = words.max_by(paragraph => paragraph.lines) else panic("there are three")
    longest.lines -= 1
  }

  // The summary by phase takes over the other's lines, and only grows into spare room. So switching
  // between them never changes how much is shown of the headline or the reasons.
  if app.sums_by_phase {
    text = explanations.summary_by_phase(app.both, walk.steps)
    var by_phase = Paragraph(text, Style {}, columns, max_lines: summary_lines)
    spare = max(room - words.sum(paragraph => paragraph.lines), 0)
    by_phase.lines = by_phase.lines.clamp(words[1].lines, words[1].lines + spare)
    words[1] = by_phase
  }

  // Most steps fit in two lines, so the chart seldom jumps from one step to the next.
  if words.sum(paragraph => paragraph.lines) < room { words[2].lines = max(words[2].lines, 2) }
  words
}

fn chart_area(edit app: App) {
  ui.with_size((columns, lines) => {
    names_width = min(columns * 2 / 5, 48)
    page_size = max(lines - chart.axis_lines, 0) / chart.row_lines
    app.lay_out(max(columns - names_width - 1, 0), page_size)
    ui.row(height: :fill, () => {
      ui.canvas(width: :fixed(names_width), (edit frame) => names.paint(edit frame, app))
      ui.separator()
      ui.canvas((edit frame) => chart.paint(edit frame, app))
    })
  })
}

fn is_typed(key: Char, help: Str = "") -> Bool { ui.is_pressed(:char(key), help: help) }

fn chart_keys(edit screen: Screen) {
  edit app = screen.app
  if is_typed('w', "why") {
    app.start_walk() catch _ {
      screen.notice = "This has no date in the current plan, so there is none to explain."
    }
  }

  if is_typed('m', "milestone") { app.go_to_milestone(1) }
  if is_typed('M') { app.go_to_milestone(-1) }
  if is_typed(' ', "fold") or ui.is_pressed(:enter) { app.toggle_fold() }
  if is_typed('c') { app.fold_all(true) }
  if is_typed('e') { app.fold_all(false) }
}

fn walk_keys(edit app: App) {
  if is_typed('w', "step back") { app.move_by(1) }
  if is_typed('n', "next change") { app.skip_to_change() }
  if is_typed('t') { app.take_other_branch() }
  if is_typed('p') { app.switch_summary() }
  if ui.is_pressed(:enter) { app.end_walk(stays_on_task: true) }
  if ui.is_pressed(:escape, help: "chart") { app.end_walk(stays_on_task: false) }
}

fn moving_keys(edit app: App) {
  if ui.is_pressed(:down) or is_typed('j') { app.move_by(1) }
  if ui.is_pressed(:up) or is_typed('k') { app.move_by(-1) }
  if ui.is_pressed(:page_down) { app.move_by_pages(1) }
  if ui.is_pressed(:page_up) { app.move_by_pages(-1) }
  if ui.is_pressed(:home) { app.move_to_top() }
  if ui.is_pressed(:end) { app.move_to_bottom() }
  if ui.is_pressed(:right) or is_typed('l') { app.pan(1) }
  if ui.is_pressed(:left) or is_typed('h') { app.pan(-1) }
  if is_typed('+', "in") or is_typed('=') { app.zoom_out_by(-1) }
  if is_typed('-', "out") { app.zoom_out_by(1) }
  if is_typed('f') { app.show_overview() }
}
