// Reads the painted screen cell by cell, and compares it with the model's dates.
import extra/term_ui as ui
import ./outline { Extent }
import ./projects { Item, Project, Recipe, date_of, find, month_of }
import ./timeline { Zoom }
import ./view { Screen }

data Cell { mark: Char, is_red: Bool }

// The part of the screen that has the axis and the rows. `days` has the first day that each column
// shows, and one more for the column after the last.
data Painting { names: List<Text>, chart: List<List<Cell>>, zoom: Zoom, days: List<Int> }

fn text_of(cells: [Cell]) -> Text { cells.map(cell => "{cell.mark}").join("") }

fn painted(edit session: ui.Session, edit state: Screen) -> Painting {
  frame = session.render((edit provider) => with ui.View = edit provider { view.show(edit state) })
  var names = List<Text>(), chart = List<List<Cell>>()
  for runs in frame.runs() {
    var cells = runs.flat_map(run => run.text.char_list()
      .map(mark => Cell { mark, is_red: run.style.color is :red }))
    cells.grow_to(frame.columns, Cell { mark: ' ', is_red: false })
    divider = cells.find_where(cell => cell.mark == '│') else continue
    names.push(text_of(cells[..divider]))
    chart.push(copy cells[divider + 1..])
  }

  // Only the scale is taken from the program. The axis and the bars both have to agree with it.
  timeline = state.app.timeline
  days = List.filled_by(chart[0].size + 1, column => timeline.day_at(column))
  Painting { names, chart, zoom: timeline.zoom, days }
}

fn Painting.width(self) -> Int { @days.size - 1 }

// The last day that a column shows.
fn Painting.last_day(self, column: Int) -> Int { max(@days[column + 1] - 1, @days[column]) }

// The column where a day ends, if that's in sight.
fn Painting.end_of(self, day: Int) -> Int? {
  List.filled_by(@width(), column => @days[column] <= day < @days[column + 1]).find(true)
}

table days_in_three_columns(zoom: Zoom) -> Int {
  :days      => 1
  :weeks     => 3
  :months    => 12
  :quarters  => 30
  :years     => 90
  :two_years => 270
  :decades   => 900
}

// What the day's period is called on a line of the axis, and whether the day begins that period.
fn period_of(day: Int, zoom: Zoom, line: Int) -> (Text, Bool) {
  if Day.of(day) is none { return ("", false) }
  date = date_of(day)
  match (zoom, line) {
    (:days | :weeks, 0) => ("{month_of(day)} {date.year}", date.day == 1)
    (:days, _) => ("{date.day}", true)
    (:weeks, _) => ("{date.day}", date.weekday() == 1)
    (:months, 1) => (month_of(day), date.day == 1)
    (:quarters, 1) =>
      ("Q{(date.month - 1) / 3 + 1}", date.day == 1 and date.month is 1 | 4 | 7 | 10)
    (:years | :two_years | :decades, 0) => ("", false)
    (:two_years, _) if date.year % 2 != 0 => ("", false)
    (:decades, _) if date.year % 10 != 0 => ("", false)
    else => ("{date.year}", date.day == 1 and date.month == 1)
  }
}

// Each period is named in the column where it begins, if there's room, and nothing else is there.
fn Painting.check_axis(self, line: Int) {
  var expected = "", first_tick = @width()
  for column in 0..@width() {
    // At the zoom of days, only the first of a day's three columns begins it.
    if @zoom is :days and @days[column] != (@days.get(column + 2) else @days[column]) { continue }
    for day in @days[column]..=@last_day(column) {
      (name, is_first) = period_of(day, @zoom, line)
      if not is_first or column > 0 and @days[column - 1] == day { continue }
      first_tick = min(first_tick, column)
      if column + name.size <= @width() { expected = expected.pad_end(column) + name }
    }
  }

  // The period that's under way is named at the left edge, but not a week, as that looks like a
  // date, nor a run of years.
  (under_way, _) = period_of(@days[0], @zoom, line)
  expected = expected.pad_end(@width())
  if under_way.size < first_tick and (@zoom, line) is not (:weeks | :two_years | :decades, 1) {
    expected = under_way + expected[under_way.size..]
  }

  expect text_of(@chart[line]) == expected
}

// Such as "▄▁◆": a working day, a day off and a milestone. Arrows point to what's out of sight.
fn Painting.expected_bar(
  self,
  project: Project,
  dates: Dates,
  is_milestone: Bool,
  pen: [Char],
) -> List<Char> {
  var marks = List.filled(@width(), ' ')
  if is_milestone {
    if @end_of(dates.last) is some(column) { marks[column] = pen[2] }
  } else {
    for column, edit mark in marks {
      if @days[column] <= dates.last and @last_day(column) >= dates.first {
        is_resting = @zoom is :days | :weeks and project.is_day_off(@days[column])
        mark = pen[Int(is_resting)]
      }
    }
  }

  if marks.all(mark => mark == ' ') {
    if dates.last < @days[0] { marks[0] = '◂' } else { marks[marks.size - 1] = '▸' }
  }

  marks
}

// Checks a row's bar in the current plan, or its shadow in the original.
fn Painting.check_bar(self, project: Project, path: [Text], line: Int, is_folded: Bool) {
  is_current = line % 2 == 0
  (items, pen) = if is_current {
    (project.current, "▄▁◆".char_list())
  } else {
    (project.original, "▀▔◇".char_list())
  }

  ids = project.ids_under(items, path)
  is_phase = path.last() is some(name) and name.size == 2 and name.starts_with("P")
  milestones = ids.filter(id => (find(items, id)?.days else 0) == 0)
  text = text_of(@chart[line])
  drawn = @chart[line].map(cell => if "▄▁◆▀▔◇◂▸".contains("{cell.mark}") { cell.mark } else { ' ' })
  extent = project.extent(items, path)
  expect text.contains("no dates") == (extent is :undated)
  dates = extent.dates() else {
    expect drawn.all(mark => mark == ' ')
    return
  }

  is_milestone = not is_phase and not milestones.is_empty()
  var expected = @expected_bar(project, dates, is_milestone, pen)
  if is_folded {
    lived = project.live(items)
    for id in milestones {
      if @end_of(lived[id].last) is some(column) { expected[column] = pen[2] }
    }
  }

  expect drawn == expected
  if is_milestone and @end_of(dates.last) is not none {
    date = "{date_of(dates.last).day} {month_of(dates.last)}"
    expect text.contains("{pen[2]} {date}") or text.contains("{date} {pen[2]}")
  }

  if not is_phase {
    is_critical = is_current and project.is_critical(ids[0])
    for column, cell in @chart[line] {
      if drawn[column] != ' ' { expect cell.is_red == is_critical }
    }

    if is_current and not @names[1].contains("Step") {
      expect @names[line + 1].contains("critical") == is_critical
    }
  }
}

fn slip_figure(project: Project, path: [Text]) -> Text {
  match (project.extent(project.original, path), project.extent(project.current, path)) {
    (:absent, _) => "new"
    (_, :absent) => ""
    (:dated(was), :dated(now)) => "{if now.end > was.end { "+" } else { "" }}{now.end - was.end}"
    else => "?"
  }
}

fn Painting.check(self, project: Project, app: App) {
  for column in 3..=@width() {
    expect @days[column] - @days[column - 3] == days_in_three_columns(@zoom)
  }

  @check_axis(0)
  @check_axis(1)
  for place, at in app.on_screen() {
    (line, path) = (2 + 2 * place, projects.path_in(app.rows, at))
    expect @names[line].contains(" {path[path.size - 1]} ")
    if app.walk is none {
      expect @names[line].ends_with(" {slip_figure(project, path)} ")
    }

    @check_bar(project, path, line, @names[line].contains("▸"))
    @check_bar(project, path, line + 1, @names[line].contains("▸"))
  }
}

const keys: [Str; 12] = ["l", "l", "l", "h", "j", "j", "k", "m", " ", "e", "w", "\r"]

test "bars, shadows and milestones stand under their own dates, wherever she looks" (
  recipe: Recipe,
  choices: [u8; 6],
  columns: u8,
  has_terms: Bool,
) {
  zoom = each(Zoom.all)

  // The tasks are long enough that most projects have to be panned through.
  project = recipe.project(longest: 5 * days_in_three_columns(zoom) + 5, has_terms: has_terms)
  var state = Screen { app: App.new(project.compared()) }
  var session = ui.Session.new((70 + Int(columns) % 30, 24))
  painted(edit session, edit state).check(project, state.app)

  for typed in ["++++++" + "-".repeat(Int(zoom))]
      + choices[..].map(at => Text(keys[at % keys.size])) {
    session.send_keys(typed)
    painting = painted(edit session, edit state)
    expect painting.zoom == zoom
    painting.check(project, state.app)
  }
}

// A task and its milestone, from 4 January 2027.
fn long_project(was_days: Int, now_days: Int) -> Project {
  plans = [was_days, now_days].map(days => Item { id: "a", phases: [], days, after: [] })
  milestone = Item { id: "m", phases: [], days: 0, after: ["a"] }
  Project {
    original: [plans[0], milestone],
    current: [plans[1], milestone],
    start: 20_822,
    holidays: [],
  }
}

test "five years or thirty are all in sight on opening, and again after f" {
  (project, was_mark, now_mark) = each(
    (long_project(1300, 1400), "◇ 26 Dec", "◆ 14 May"),
    (long_project(2600, 7800), "◇ 19 Dec", "◆ 24 Nov"),
  )
  var state = Screen { app: App.new(project.compared()) }, session = ui.Session.new((80, 24))
  for typed in ["", "+++lf"] {
    session.send_keys(typed)
    painting = painted(edit session, edit state)
    expect painting.end_of(project.start) is not none
    expect text_of(painting.chart[6]).contains(now_mark)
    expect text_of(painting.chart[7]).contains(was_mark)
    painting.check(project, state.app)
  }
}
