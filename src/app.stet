// What the user is looking at, and how she can change that. This module draws nothing.
import ./calendar { Day }
import ./causes { Survey }
import ./comparison { Comparison }
import ./outline { Dates, Folds, Row }
import ./steps { Step }
import ./timeline { Timeline }

// A walk back through what determines a date. `rows` has the row for each of `steps`, and `turns`
// has her choices at ties. `origin` is the row that she had chosen, which may be a phase.
pub data Walk {
  steps: List<Step>,
  rows: List<Size>,
  turns: Map<Size, Int>,
  origin: Size,
  survey: Frozen<Survey>,
}

// The selected row has no date in the current plan.
pub data NothingToExplain {}

pub type App {
  pub readonly both: Frozen<Comparison>,
  pub readonly rows: Frozen<List<Row>>,
  pub readonly timeline: Timeline,
  pub readonly folds: Folds = Folds {},
  // While there is a walk, its rows are listed in place of the phases and their tasks.
  pub readonly walk: Walk? = none,
  // Whether a walk is summed up by phase, and not by cause. It outlasts the walk.
  pub readonly sums_by_phase: Bool = false,
  // The row that she chose. Zooming out may fold it away, and zooming in then returns to it.
  chosen: Size = 0,
  top: Size = 0,        // How many of the listed rows are above the screen.
  page_size: Size = 1,  // How many rows the screen has room for.
}

pub fn App.new(take both: Comparison) -> App {
  rows = outline.rows_of(both)
  App { timeline: whole_project(both, 0), both: Frozen.of(both), rows: Frozen.of(rows) }
}

fn whole_project(both: Comparison, width: Size) -> Timeline {
  days = both.working_days
  Timeline.fitted(days[0], days[days.size - 1], width)
}

// The rows that can be scrolled through, from top to bottom.
pub fn App.listed(self) -> List<Size> {
  if @walk is some(walk) { walk.rows } else { @folds.visible(@rows) }
}

pub fn App.selected(self) -> Size {
  if @walk is none { @folds.stand_in(@rows, @chosen) } else { @chosen }
}

fn App.place_in(self, listed: [Size]) -> Size {
  listed.find(@selected()) else panic("the selected row is listed")
}

// This is as of the last `lay_out`, so call that first.
pub fn App.on_screen(self) -> List<Size> { copy @listed()[@top..].first_items(@page_size) }

// The selected row's number, and how many are listed.
pub fn App.position(self) -> (Size, Size) {
  listed = @listed()
  (@place_in(listed) + 1, listed.size)
}

// Takes the room that the screen has for bars, and scrolls so that the selected row is on it.
pub fn App.lay_out(edit self, width: Size, page_size: Size) {
  is_first = @timeline.width == 0
  @timeline.resize(width)
  if is_first { @show_overview() }

  @page_size = max(page_size, 1)
  listed = @listed()
  place = @place_in(listed)

  // A row or two stay in sight beyond the selection, so that she can see what comes next.
  margin = min((@page_size - 1) / 3, 2)
  wanted = @top.clamp(place + margin + 1 - @page_size, place - margin)
  @top = wanted.clamp(0, max(listed.size - @page_size, 0))
}

// Fits the whole project in the window, and lets the zoom decide the folds again.
pub fn App.show_overview(edit self) {
  @timeline = whole_project(@both, @timeline.width)
  @folds = Folds { open_depth: @timeline.zoom.open_depth }
}

// Moves the selection down, or up if `count` is negative, and stops at the ends.
pub fn App.move_by(edit self, count: Int) {
  listed = @listed()
  @select(listed[(@place_in(listed) + count).clamp(0, listed.size - 1)])
}

pub fn App.move_by_pages(edit self, count: Int) {
  @top = max(@top + count * @page_size, 0)
  @move_by(count * @page_size)
}

pub fn App.move_to_top(edit self) { @move_by(-@rows.size) }

pub fn App.move_to_bottom(edit self) { @move_by(@rows.size) }

fn App.select(edit self, row: Size) {
  @chosen = row
  if @walk is none { @folds.uncover(@rows, row) }
  @follow_selection()
}

fn App.follow_selection(edit self) {
  if @selected_dates() is some(dates) { @timeline.bring_into_view(dates.first, dates.last) }
}

fn App.selected_dates(self) -> Dates? {
  row = @rows[@selected()]
  row.current.dates() else row.original.dates()
}

// Selects the next milestone down the chart, or up it if `direction` is -1, and goes round at the
// ends. The finish is one, so there's always one to find.
pub fn App.go_to_milestone(edit self, direction: Int) {
  var at = @selected()
  loop {
    at = (at + direction).floor_mod(@rows.size)
    if @rows[at].entry is some(entry) and @both.entries[entry].is_milestone() { break }
  }

  @select(at)
}

// Pans a quarter of the window to the right, or to the left if `direction` is -1.
pub fn App.pan(edit self, direction: Int) { @timeline.pan(direction * @timeline.width.ceil_div(4)) }

pub fn App.zoom_out_by(edit self, levels: Int) {
  anchor: Day? = @selected_dates()?.last
  @timeline.zoom_by(levels, anchor)
  @folds.open_depth = @timeline.zoom.open_depth
}

// Folds or opens the selected phase. On a task, it folds the phase that the task is in.
pub fn App.toggle_fold(edit self) {
  at = @selected()
  phase = (if @rows[at].is_phase() { some(at) } else { @rows[at].parent }) else return
  @folds.chosen[phase] = not @folds.is_folded(@rows, phase)
  @chosen = phase
}

pub fn App.fold_all(edit self, is_folded: Bool) {
  for at, row in @rows {
    if row.is_phase() { @folds.chosen[at] = is_folded }
  }
}

// Starts a walk back from the selected task. From a phase, it starts at the task that ends last.
pub fn App.start_walk(edit self) {
  at = @selected()
  dates = @rows[at].current.dates() else fail NothingToExplain {}
  last = @rows[at..@rows[at].next].last_where(
    row => not row.is_phase() and row.current.dates()?.end == dates.end
  )
  target = last?.entry else panic("a phase ends when one of its tasks does")
  walk = @walk_from(target, Map(), @chosen)
  @walk = walk
  @select(walk.rows[0])
}

fn App.walk_from(self, target: Size, take turns: Map<Size, Int>, origin: Size) -> Walk {
  survey = Frozen.of(Survey.of(@both.entries))
  steps = causes.walk_back(@both.entries, survey, target, turns) else panic("the target has a date")
  var row_of = Map<Size, Size>()
  for at, row in @rows {
    if row.entry is some(entry) { row_of[entry] = at }
  }

  rows = steps.map(step => row_of.get(step.entry) else panic("every entry has a row"))
  Walk { steps, rows, turns, origin, survey }
}

// The step that a row stands for, if there's a walk and the row is on it.
pub fn App.step_at(self, row: Size) -> Step? {
  walk = try @walk
  walk.steps[try walk.rows.find(row)]
}

// Goes back to the next task that gained or lost days, if there is one.
pub fn App.skip_to_change(edit self) {
  walk = @walk else return
  further = walk.steps[@place_in(walk.rows) + 1..]
  @move_by((further.find_where(step => step.has_days()) else return) + 1)
}

// If several predecessors tie for the selected task's date, goes on through the next of them.
pub fn App.take_other_branch(edit self) {
  walk = @walk else return
  var turns = copy walk.turns
  turns.increment(walk.steps[@place_in(walk.rows)].entry)
  @walk = @walk_from(walk.steps[0].entry, turns, walk.origin)
}

pub fn App.switch_summary(edit self) { @sums_by_phase = not @sums_by_phase }

// Returns to the chart, either at the selected task or at the one that the walk started from.
pub fn App.end_walk(edit self, stays_on_task: Bool) {
  walk = @walk.take() else return
  if stays_on_task { @folds.uncover(@rows, @chosen) } else { @chosen = walk.origin }
  @follow_selection()
}
