// Arranges the tasks under their phases, as the chart's rows.
import ./calendar { Calendar, Day }
import ./comparison { Comparison, Version }

// `end` is in working days since the project began.
pub data Dates { first: Day, last: Day, end: Size }

// Where a task or a phase lies in one of the plans.
pub type Extent = absent | undated | dated(Dates)

// Whether this has the calendar's dates for the version's times, and no dates if it has no times.
pub spec fn Extent.is_that_of(self, calendar: Calendar, version: Version?) -> Bool {
  match self {
    :absent => version is none
    :undated => version is some(present) and present.span is none
    :dated(dates) => version?.span is some(span)
      and dates.end == span.end
      and calendar.are_dates_of(span.start, span.end, dates.first, dates.last)
  }
}

pub fn Extent.of(both: Comparison, version: Version?) -> Extent {
  claim result.is_that_of(both.calendar, version)

  present = version else return :absent
  span = present.span else return :undated
  (first, last) = both.dates(span)
  :dated(Dates { first, last, end: span.end })
}

pub fn Extent.dates(self) -> Dates? {
  if self is :dated(dates) { dates } else { none }
}

// The extent of a phase that holds both.
fn Extent.joined(self, other: Extent) -> Extent {
  // One task without dates leaves its phase without any, since it might be the one that ends last.
  claim (result is :undated) == (self is :undated or other is :undated)

  match (self, other) {
    (:undated, _) | (_, :undated) => :undated
    (:absent, _) => other
    (_, :absent) => self
    (:dated(a), :dated(b)) => :dated(Dates {
      first: min(a.first, b.first),
      last: max(a.last, b.last),
      end: max(a.end, b.end),
    })
  }
}

pub data Row {
  name: Text,
  entry: Size?,  // A phase has none.
  depth: Size,
  parent: Size?,  // The row of the phase that it's directly in.
  next: Size,     // The first row that comes after it and isn't inside it.
  original: Extent = :absent,
  current: Extent = :absent,
}

pub fn Row.is_phase(self) -> Bool { @entry is none }

// How many working days later it ends than it did, if both are known.
pub fn Row.slip(self) -> Int? { (try @current.dates()).end - (try @original.dates()).end }

// Whether a row that isn't a phase has its entry's name, and its dates in both plans.
pub spec fn Row.shows_its_entry(self, both: Comparison) -> Bool {
  at = @entry else return true
  both.entries.get(at) is some(entry)
    and @name == entry.name
    and @original.is_that_of(both.calendar, entry.original)
    and @current.is_that_of(both.calendar, entry.current)
}

spec fn has_rows_for(rows: [Row], entries: [Size]) -> Bool {
  every at in entries {
    any row in rows { row.entry == at }
  }
}

// The finish comes first. Tasks keep their order, and a phase stands where its first task does.
pub fn rows_of(both: Comparison) -> List<Row> {
  claim every row in result { row.shows_its_entry(both) }
  claim every at in 0..both.entries.size {
    any row in result { row.entry == at }
  }

  var rows = List<Row>(), open = List<Size>()
  order = [both.finish()] + in_phase_order(both)
  for done, at in order {
    invariant every row in rows { row.shows_its_entry(both) }
    invariant every phase in open { phase < rows.size and rows[phase].is_phase() }
    invariant has_rows_for(rows, order[..done])

    entry = both.entries[at]
    var depth = 0
    while depth < open.size and entry.phases.get(depth) == rows[open[depth]].name { depth += 1 }
    open.truncate(depth)
    for name in entry.phases[depth..] {
      invariant every row in rows { row.shows_its_entry(both) }
      invariant every inner in open { inner < rows.size and rows[inner].is_phase() }
      invariant has_rows_for(rows, order[..done])

      rows.push(Row { name, entry: none, depth: open.size, parent: open.last(), next: 0 })
      open.push(rows.size - 1)
    }

    (original, current) = (Extent.of(both, entry.original), Extent.of(both, entry.current))
    next = rows.size + 1
    rows.push(Row {
      name: entry.name,
      entry: at,
      depth: open.size,
      parent: open.last(),
      next,
      original,
      current,
    })

    for phase in open {
      invariant every row in rows { row.shows_its_entry(both) }
      invariant has_rows_for(rows, order[..done + 1])

      edit row = rows[phase]
      row.next = next
      row.original = row.original.joined(original)
      row.current = row.current.joined(current)
    }
  }

  rows
}

// Returns the tasks' positions with each phase's together, even if the file has them apart.
fn in_phase_order(both: Comparison) -> List<Size> {
  claim every at in 0..both.finish() { result.has(at) }

  var first_tasks = Map<List<Text>, Size>(), keys = List<List<Size>>()
  for at, entry in both.entries[..both.finish()] {
    invariant keys.size == at and every i, done in keys { done.last() == i }

    var key = List<Size>()
    for depth in 1..=entry.phases.size {
      key.push(first_tasks.get_or_insert(copy entry.phases[..depth], at))
    }

    keys.push(key + [at])
  }

  keys.sorted().map(key => key[key.size - 1])
}

// The user's own choices of which phases are folded, by row. The rest are folded from `open_depth`
// down, if there is one.
pub data Folds { chosen: Map<Size, Bool> = Map(), open_depth: Size? = none }

pub fn Folds.is_folded(self, rows: [Row], at: Size) -> Bool {
  by_depth = @open_depth is some(depth) and rows[at].depth >= depth
  rows[at].is_phase() and (@chosen.get(at) else by_depth)
}

pub fn Folds.visible(self, rows: [Row]) -> List<Size> {
  var shown = List<Size>(), at: Size = 0
  while at < rows.size {
    shown.push(at)
    at = if @is_folded(rows, at) { rows[at].next } else { at + 1 }
  }

  shown
}

// Returns the row itself if it's visible, and otherwise the visible phase that hides it.
pub fn Folds.stand_in(self, rows: [Row], at: Size) -> Size {
  var shown = at, inner = at
  while rows[inner].parent is some(phase) {
    if @is_folded(rows, phase) { shown = phase }
    inner = phase
  }

  shown
}

// Opens whichever phases hide the row.
pub fn Folds.uncover(edit self, rows: [Row], at: Size) {
  var inner = at
  while rows[inner].parent is some(phase) {
    if @is_folded(rows, phase) { @chosen[phase] = false }
    inner = phase
  }
}
