// How the screen is laid out, and what each key does.
import extra/term_ui as ui
import extra/tui { Style }
import ./app { App }
import ./chart
import ./details
import ./names
import ./pages
import ./paragraph { Paragraph }
import ./walk_words { WalkWords }

pub type Page = help | circles

// `notice` takes the place of the line of keys, until the next key is pressed.
pub data Screen { app: App, page: Page? = none, notice: Text? = none }

// This runs again after every key, so the state only changes in a handler, or in a way that can be
// repeated.
pub fn show(edit screen: Screen) {
  ui.intercept_keys(_ => {
    screen.notice = none
    false
  })

  if screen.page is some(page) { page_screen(edit screen, page) } else { chart_screen(edit screen) }
  if is_typed('q', "quit") { ui.quit() }
}

fn page_screen(edit screen: Screen, page: Page) {
  match page {
    :help => pages.help()
    :circles => pages.circles(screen.app.both)
  }

  ui.key_help()
  if ui.is_pressed(:escape, help: "back") or is_typed('?') or is_typed('o') { screen.page = none }
}

fn chart_screen(edit screen: Screen) {
  ui.with_size((columns, lines) => chart_with_words(edit screen.app, columns, lines))
  if screen.notice is some(text) { ui.label(text, style: chart.warning) } else { ui.key_help() }

  if screen.app.walk is none { chart_keys(edit screen) } else { walk_keys(edit screen.app) }
  selection_keys(edit screen.app)
  timeline_keys(edit screen.app)
  has_circles = details.circle_warning(screen.app.both) is not none
  if is_typed('o', if has_circles { "circles" } else { "" }) { screen.page = :circles }
  if is_typed('?', "help") { screen.page = :help }
}

fn chart_with_words(edit app: App, columns: Size, lines: Size) {
  selection = details.of_row(app.both, app.rows[app.selected()])

  // The axis, the selected row, the separator and that row's dates never give way to a walk's
  // words.
  room = lines - (chart.axis_lines + chart.row_lines + 1 + selection.size)
  words = WalkWords.of(app, columns, room)
  if words is some(shown) {
    shown.headline.show()
    shown.summary.show()
  } else {
    ui.label(details.headline(app.rows[0]), style: chart.strong)
    if details.circle_warning(app.both) is some(text) { ui.label(text, style: chart.warning) }
  }

  chart_area(edit app)
  ui.separator()
  show_selection(app, selection, columns, spare: room - walk_words.max_lines)
  if words is some(shown) { shown.reasons.show() }
}

// A date and a lag don't both fit in 80 columns. So "Now" and "Was" may each take a second line for
// them, out of the `spare` ones that a walk's words could never need.
fn show_selection(app: App, selection: [Text], columns: Size, spare: Int) {
  (title, versions) = (selection[0], selection[1..])
  is_plain = app.rows[app.selected()].entry.map(at => app.both.entries[at].is_plain()) else true
  wraps = not is_plain and spare >= versions.size
  ui.label(title)
  for line in versions {
    if wraps { Paragraph(line, Style {}, columns, max_lines: 2).show() } else { ui.label(line) }
  }
}

fn chart_area(edit app: App) {
  ui.with_size((columns, lines) => {
    names_width = min(columns * 2 / 5, 48)
    page_size = max(lines - chart.axis_lines, 0) / chart.row_lines
    app.lay_out(max(columns - names_width - 1, 0), page_size)
    ui.row(height: :fill, () => {
      ui.canvas(width: :fixed(names_width), (edit frame) => names.paint(edit frame, app))
      ui.separator()
      ui.canvas((edit frame) => chart.paint(edit frame, app))
    })
  })
}

fn is_typed(key: Char, help: Str = "") -> Bool { ui.is_pressed(:char(key), help: help) }

fn chart_keys(edit screen: Screen) {
  edit app = screen.app
  if is_typed('w', "why") {
    app.start_walk() catch _ {
      screen.notice = "This has no date in the current plan, so there is none to explain."
    }
  }

  if is_typed('m', "milestone") { app.go_to_milestone(1) }
  if is_typed('M') { app.go_to_milestone(-1) }
  if is_typed(' ', "fold") or ui.is_pressed(:enter) { app.toggle_fold() }
  if is_typed('c') { app.fold_all(true) }
  if is_typed('e') { app.fold_all(false) }
}

fn walk_keys(edit app: App) {
  if is_typed('w', "step back") { app.move_by(1) }
  if is_typed('n', "next change") { app.skip_to_change() }
  if is_typed('t') { app.take_other_branch() }
  if is_typed('p') { app.switch_summary() }
  if ui.is_pressed(:enter) { app.end_walk(stays_on_task: true) }
  if ui.is_pressed(:escape, help: "chart") { app.end_walk(stays_on_task: false) }
}

fn selection_keys(edit app: App) {
  if ui.is_pressed(:down) or is_typed('j') { app.move_by(1) }
  if ui.is_pressed(:up) or is_typed('k') { app.move_by(-1) }
  if ui.is_pressed(:page_down) { app.move_by_pages(1) }
  if ui.is_pressed(:page_up) { app.move_by_pages(-1) }
  if ui.is_pressed(:home) { app.move_to_top() }
  if ui.is_pressed(:end) { app.move_to_bottom() }
}

fn timeline_keys(edit app: App) {
  if ui.is_pressed(:right) or is_typed('l') { app.pan(1) }
  if ui.is_pressed(:left) or is_typed('h') { app.pan(-1) }
  if is_typed('+', "in") or is_typed('=') { app.zoom_out_by(-1) }
  if is_typed('-', "out") { app.zoom_out_by(1) }
  if is_typed('f') { app.show_overview() }
}
