// Generated projects, and a slow model of their dates that shares no code with the program.
//
// The two lists are shuffled apart, so a predecessor can be anywhere, and each project has its own
// calendar. The program gets them as the text of its three files.
import random
import time { Date }
import ./calendar
import ./comparison { Comparison }
import ./outline { Dates, Extent, Row }
import ./task_list

// A link's kind and lag.
pub data Terms { is_from_start: Bool = false, lag: Int = 0 }

// A line of a task list. `terms` is by the predecessor's id, and `not_before` is a day number.
pub data Item {
  id: Text,
  phases: List<Text>,
  days: Int,
  after: List<Text>,
  terms: Map<Text, Terms> = Map(),
  not_before: Int? = none,
}

pub fn Item.link_to(self, id: Str) -> Terms? {
  if @after.has(id) { @terms.get(id) else Terms {} } else { none }
}

// When a task with this link may start.
pub fn Terms.ready_after(self, start: Int, end: Int) -> Int {
  if @is_from_start { start + @lag } else { end + @lag }
}

// `start` and the ends of each holiday are day numbers.
pub data Project {
  original: List<Item>,
  current: List<Item>,
  start: Int,
  holidays: List<(Int, Int)>,
}

pub type TaskCount = Int where 1 <= it <= 9
pub data Recipe { seed: u64, task_count: TaskCount }

// Around a new year, a leap day, day 0 and the first date that can be written.
const starts: [Str; 4] = ["2026-12-14", "2028-02-14", "1969-12-15", "0001-01-01"]

// A task takes up to `longest` days. With few, a plan is full of ties. Without `has_terms`, it has
// no lags, SS links or dates.
pub fn Recipe.project(self, longest: Size = 4, has_terms: Bool = false) -> Project {
  var rng = random.new(@seed)
  original = List.filled_by(@task_count, at => random_item(edit rng, at, longest))

  // Most tasks carry over, some with a change. A few are removed, and a few are new.
  var current = List<Item>()
  for at, item in original {
    other = random_item(edit rng, at, longest)
    current.push(match rng.below(8) {
      0 | 1 | 2 => Item { ..item, days: other.days }
      3 => Item { ..item, after: other.after }
      4 => other
      else => item
    })
  }

  near = Date.parse(starts[rng.below(starts.size)]) else panic("it's a date")
  start = near.day_number() + rng.below(21)
  holidays = List.filled_by(rng.below(5), _ => {
    first = start + rng.below(3 * longest)
    (first, first + if rng.below(3) == 0 { rng.below(10) } else { 0 })
  })

  var project = Project {
    original: as_filed(edit rng, original),
    current: as_filed(edit rng, current),
    start,
    holidays,
  }

  if has_terms {
    project.add_terms(edit rng, longest, first_date: max(start - 2, near.day_number()))
  }

  project
}

// Some cases need several changes that meet, so a run may try many projects. They take each of
// `longest` in turn.
pub fn Recipe.many_projects(
  self,
  count: Size,
  longest: [Size] = [4],
  has_terms: Bool = false,
) -> List<Project> {
  List.filled_by(
    count,
    at => Recipe { ..self, seed: @seed +% u64(at) }.project(longest[at % longest.size], has_terms),
  )
}

// Most links and dates carry over to the current plan.
fn Project.add_terms(edit self, edit rng: random.Rng, longest: Size, first_date: Int) {
  for edit item in @original {
    item.not_before = random_date(edit rng, longest, first_date)
    for id in item.after { item.terms[id] = random_terms(edit rng, longest) }
  }

  for edit item in @current {
    was = find(@original, item.id)
    item.not_before = if was is some(old_item) and rng.below(2) == 0 {
      old_item.not_before
    } else {
      random_date(edit rng, longest, first_date)
    }

    for id in item.after {
      kept = if rng.below(3) == 0 { none } else { was?.terms.get(id) }
      item.terms[id] = kept else random_terms(edit rng, longest)
    }
  }
}

fn random_terms(edit rng: random.Rng, longest: Size) -> Terms {
  lag = if rng.below(2) == 0 { 0 } else { rng.below(2 * longest + 1) - longest }
  Terms { is_from_start: rng.below(3) == 0, lag }
}

fn random_date(edit rng: random.Rng, longest: Size, first_date: Int) -> Int? {
  if rng.below(3) == 0 { first_date + rng.below(3 * longest + 4) } else { none }
}

// The same project, but these tasks have new ids in the current plan, so their old ones are
// removed.
pub fn Project.with_new_ids(self, ids: [Text]) -> Project {
  current = @current.map(item => Item {
    ..item,
    id: renamed(item.id, ids),
    after: item.after.map(id => renamed(id, ids)),
    terms: Map.of_pairs(item.terms.map((id, terms) => (renamed(id, ids), terms))),
  })

  Project { ..self, current }
}

fn renamed(id: Str, ids: [Text]) -> Text {
  if ids.has(id) { id.replace("t", "n") } else { id }
}

// It only waits for tasks with lower numbers.
fn random_item(edit rng: random.Rng, number: Size, longest: Size) -> Item {
  Item {
    id: "t{number}",
    phases: List.filled_by(rng.below(4), _ => "P{rng.below(2)}"),
    days: if rng.below(5) == 0 { 0 } else { 1 + rng.below(longest) },
    after: List.filled_by(if number == 0 { 0 } else { rng.below(4) }, _ => "t{rng.below(number)}"),
  }
}

// Shuffles the tasks and leaves some out. Now and then, it adds a link that may close a circle.
fn as_filed(edit rng: random.Rng, take items: List<Item>) -> List<Item> {
  rng.shuffle(edit items)
  items.truncate(max(items.size - rng.below(3), 1))
  ids = items.map(item => copy item.id)
  for edit item in items {
    if rng.below(25) == 0 { item.after.push(ids[rng.below(ids.size)]) }
    item.after = Set.of(item.after.filter(id => ids.has(id))).keys()
  }

  items
}

pub fn date_of(day: Int) -> Date { Date.from_day_number(day) }

const months = "Jan Feb Mar Apr May Jun Jul Aug Sep Oct Nov Dec"

pub fn month_of(day: Int) -> Text { Text(months.words().list()[date_of(day).month - 1]) }

// A task's name is its id in capitals, and then `padding`.
fn as_csv(items: [Item], padding: Str) -> Text {
  var text = "phase,id,name,days,predecessors,not_before\n"
  for Item { id, phases, days, after, terms, not_before } in items {
    links = after.map(other => other + ending(terms.get(other) else Terms {})).join(" ")
    date = not_before.map(day => "{date_of(day)}") else ""
    text.add("{phases.join(" > ")},{id},{id.upper_ascii()}{padding},{days},{links},{date}\n")
  }

  text
}

fn ending(terms: Terms) -> Text {
  lag = if terms.lag == 0 { "" } else { "{if terms.lag > 0 { "+" } else { "" }}{terms.lag}" }
  "{if terms.is_from_start { "SS" } else { "" }}{lag}"
}

// What the program makes of the project's files.
pub fn Project.compared(self, padding: Str = "") -> Comparison {
  var days = "start {date_of(@start)}\n"
  for (first, last) in @holidays {
    days.add("holiday {date_of(first)}{if last > first { " to {date_of(last)}" } else { "" }}\n")
  }

  Comparison.of(
    task_list.parse(as_csv(@original, padding)),
    task_list.parse(as_csv(@current, padding)),
    calendar.parse(days),
  ) catch _ {
    panic("the files have no mistakes")
  }
}

pub fn Project.is_day_off(self, day: Int) -> Bool {
  date_of(day).weekday() >= 6 or @holidays.any(((first, last)) => first <= day <= last)
}

fn Project.working_day_from(self, day: Int) -> Int {
  if @is_day_off(day) { @working_day_from(day + 1) } else { day }
}

// `start` and `end` count the days that the project had worked. `first` and `last` are dates.
pub data Stint { start: Int, end: Int, first: Int, last: Int }

// The working day that follows `worked` others. `known` has those that were found so far.
fn Project.working_day(self, edit known: List<Int>, worked: Int) -> Int {
  while known.size <= worked {
    known.push(@working_day_from((known.last() else (@start - 1)) + 1))
  }

  known[worked]
}

// Tries each task on one working day after another, from when its links allow it until its date
// does too. Returns each task that got done, by its id. If they all did, the finish is there too,
// with the empty id. The task `held` doesn't start until the project has worked `until` days.
pub fn Project.live(self, items: [Item], held: Str = "", until: Int = 0) -> Map<Text, Stint> {
  var done = Map<Text, Stint>(), known = List<Int>()
  while items.first_where(item => is_next(item, done)) is some(item) {
    var start = if item.id == held { until } else { 0 }
    for id in item.after {
      terms = item.terms.get(id) else Terms {}
      start = max(start, terms.ready_after(done[id].start, done[id].end))
    }

    while item.not_before is some(day) and @stint_from(edit known, start, item.days).first < day {
      start += 1
    }

    done[item.id] = @stint_from(edit known, start, item.days)
  }

  if done.size == items.size {
    done[""] = @stint_from(edit known, done.values().map(stint => stint.end).max() else 0, 0)
  }

  done
}

// A milestone falls on the working day before a task would start, if there is one.
fn Project.stint_from(self, edit known: List<Int>, start: Int, days: Int) -> Stint {
  last = @working_day(edit known, max(start + days - 1, 0))
  first = if days == 0 { last } else { @working_day(edit known, start) }
  Stint { start, end: start + days, first, last }
}

fn is_next(item: Item, done: Map<Text, Stint>) -> Bool {
  not done.has(item.id) and item.after.all(id => done.has(id))
}

pub fn find(items: [Item], id: Str) -> read Item? { items.first_where(item => item.id == id) }

// How many working days later `target` ends in the current plan if `id` takes `extra` days more.
// This is none if `target` has no date.
pub fn Project.knock_on(self, id: Str, extra: Int, target: Str) -> Int? {
  longer = @current.map(item => Item { ..item, days: item.days + extra * Int(item.id == id) })
  (try @live(longer).get(target)).end - (try @live(@current).get(target)).end
}

// The same, if the whole of `id` is put off by `extra` days.
pub fn Project.cost_of_delay(self, id: Str, extra: Int, target: Str) -> Int? {
  lived = @live(@current)
  delayed = @live(@current, held: id, until: (try lived.get(id)).start + extra)
  (try delayed.get(target)).end - (try lived.get(target)).end
}

// The finish itself is critical too.
pub fn Project.is_critical(self, id: Str) -> Bool {
  if id == "" { @live(@current).has("") } else { @cost_of_delay(id, 1, "") == 1 }
}

// A path is the names of a row's phases, and then its own. A task is listed where it is now, and a
// removed one where it was.
fn Project.path_of(self, id: Str) -> List<Text> {
  item = (find(@current, id) else find(@original, id)) else panic("there is no {id}")
  item.phases + [id.upper_ascii()]
}

// The path of one of the program's rows.
pub fn path_in(rows: [Row], at: Size) -> List<Text> {
  (if rows[at].parent is some(phase) { path_in(rows, phase) } else { [] }) + [copy rows[at].name]
}

const finish_path: List<Text> = ["Project finish"]

// The path of every row that the chart should have.
pub fn Project.paths(self) -> List<List<Text>> {
  var paths = Set.of([finish_path])
  for item in @original + @current {
    path = @path_of(item.id)
    for size in 1..=path.size { paths.add(copy path[..size]) }
  }

  paths.keys()
}

pub fn begins(path: [Text], outer: [Text]) -> Bool { path.first_items(outer.size) == outer }

// The ids of those of these tasks that a row stands for.
pub fn Project.ids_under(self, items: [Item], path: [Text]) -> List<Text> {
  if path == finish_path { return [""] }
  items.map(item => copy item.id).filter(id => begins(@path_of(id), path))
}

// Where a row should lie in one of the plans.
pub fn Project.extent(self, items: [Item], path: [Text]) -> Extent {
  (ids, lived) = (@ids_under(items, path), @live(items))
  if not ids.all(id => lived.has(id)) { return :undated }
  stints = ids.filter_map(id => lived.get(id))
  earliest = stints.min_by(stint => stint.first) else return :absent
  latest = stints.max_by(stint => stint.end) else return :absent
  :dated(Dates { first: earliest.first, last: latest.last, end: latest.end })
}
