// Checks walks through projects that have lags, SS links and dates, against a slow model of their
// causes that shares no code with the program.
import random
import ./causes { Survey }
import ./comparison { Comparison, Entry }
import ./explanations
import ./helpers { every_walk }
import ./outline
import ./projects { Item, Project, Recipe, Stint, Terms, date_of, find, month_of }
import ./reasons { share_of_driver_change }
import ./steps { Step }

// One of the plans, with its times. The finish is the last item, and has the empty id.
data Plan { items: List<Item>, times: Map<Text, Stint> }

fn Plan.of(project: Project, items: [Item]) -> Plan {
  finish = Item { id: "", phases: [], days: 0, after: items.map(item => copy item.id) }
  Plan { items: items + [finish], times: project.live(items) }
}

fn Plan.link(self, earlier: Str, later: Str) -> Terms? { find(@items, later)?.link_to(earlier) }

fn Plan.has(self, id: Str) -> Bool { find(@items, id) is not none }

// When a task with this link to `earlier` could start.
fn Plan.ready_after(self, earlier: Str, terms: Terms) -> Int? {
  @times.get(earlier).map(stint => terms.ready_after(stint.start, stint.end))
}

// The predecessors whose links let a task start just when it does.
fn Plan.holding(self, id: Str) -> List<Text> {
  (find(@items, id)?.after else []).filter(
    other => @link(other, id) is some(terms) and @ready_after(other, terms) == @times[id].start
  )
}

// `restored` is the current plan with the removed tasks put back.
data Model { project: Project, was: Plan, now: Plan, restored: Plan }

fn Model.of(project: Project) -> Model {
  removed = project.original.filter(item => find(project.current, item.id) is none)
  Model {
    project,
    was: Plan.of(project, project.original),
    now: Plan.of(project, project.current),
    restored: Plan.of(project, project.current + removed),
  }
}

// When a task could start if it only had its date to wait for, unless that's before the project.
fn Model.date_time(self, plan: Plan, id: Str) -> Int? {
  item = try find(plan.items, id)
  if (try item.not_before) < @project.start { return none }
  @project.live([Item { ..item, after: [] }])[id].start
}

// A path has ids, from a task back. It ends at the last one's date, or else at the project's start.
data Path { ids: List<Text>, ends_at_date: Bool }

fn Path.rest(self) -> Path { Path { ids: copy @ids[1..], ends_at_date: @ends_at_date } }

fn Model.ends_at_new_date(self, path: Path) -> Bool {
  path.ends_at_date and find(@was.items, path.ids[path.ids.size - 1])?.not_before is none
}

// When the path's first task would have started if it had taken this link to the second.
fn Model.was_ready_by(self, path: Path, terms: Terms) -> Int {
  start = @was.times.get(path.ids[1])?.start else @was_ready(path.rest())
  terms.ready_after(start, start + (find(@was.items, path.ids[1])?.days else 0))
}

// When the path would have let its first task start, in the original plan.
fn Model.was_ready(self, path: Path) -> Int {
  id = path.ids[0]
  if path.ids.size == 1 {
    if not path.ends_at_date { return 0 }
    return @date_time(if @ends_at_new_date(path) { @now } else { @was }, id) else 0
  }

  other = path.ids[1]
  terms = (@was.link(other, id) else @now.link(other, id)) else panic("the path has this link")
  are_old = @was.has(id) and @was.has(other)
  @was_ready_by(path, if are_old { terms } else { Terms { ..terms, lag: 0 } })
}

// How much longer the path's first task waits for the rest of it than it did.
fn Model.waiting(self, path: Path) -> Int {
  @was.times.get(path.ids[0]).map(stint => @was_ready(path) - stint.start) else 0
}

fn name_of(id: Str) -> Text {
  if id == "" { "Project finish" } else { id.upper_ascii() }
}

// Something that originally held a task up. `ready` is when it would let the task start now.
data Holder { is_kept: Bool, ready: Int?, cause: Text, removed_id: Text? = none }

fn Model.holders(self, id: Str) -> List<Holder> {
  var holders = @was.holding(id).map(other => {
    terms = @was.link(other, id) else panic("it held the task up")
    ready = @restored.ready_after(other, terms)
    removed_id: Text? = if @now.has(other) { none } else { other }
    eased = @now.link(other, id) else return Holder {
      is_kept: false,
      ready,
      cause: "link dropped at {name_of(id)}",
      removed_id,
    }

    is_kept = (@now.ready_after(other, eased) else 0) >= (ready else 0)
    Holder { is_kept, ready, cause: "link changed from {name_of(other)} to {name_of(id)}" }
  })

  if @date_time(@was, id) is some(ready) and ready == @was.times[id].start {
    is_kept = (@date_time(@now, id) else -1) >= ready
    holders.push(Holder { is_kept, ready, cause: "date changed at {name_of(id)}" })
  }

  holders
}

// Shares out the days by which the path's first task waits less, before removed tasks take any. The
// dropped or eased link comes first, and slack last.
fn Model.gains(self, path: Path) -> List<(Int, Text)> {
  (id, gained) = (path.ids[0], -@waiting(path))
  is_newly_linked = id != "" and path.ids.size > 1 and @was.link(path.ids[1], id) is none
  after = if is_newly_linked { " (now after {name_of(path.ids[1])})" } else { "" }
  slack = "slack used at {name_of(id)}{after}"

  holders = @holders(id)
  named = holders.first_where(holder => holder.is_kept)
    else holders.max_by(holder => holder.ready else -1000)
    else return [(-gained, slack)]
  start = max(named.ready else return [(-gained, named.cause)], @now.times[id].start)
  cost = min(start - @now.times[id].start, gained)
  shortened = min(max(@was.times[id].start - start, 0), gained - cost)
  [
    (-cost, named.cause),
    (-shortened, "path shortened at {name_of(id)}"),
    (cost + shortened - gained, slack),
  ]
}

// The removed task `id` and the removed ones behind it, each with what its duration added to the
// start of the task after it.
fn Model.removed_chain(self, id: Str, later: Str) -> List<(Text, Int)> {
  is_from_start = @was.link(id, later)?.is_from_start else panic("it held that task up")
  added = if is_from_start { 0 } else { @was.times[id].end - @was.times[id].start }
  earlier = @was.holding(id).first_where(other => not @now.has(other))
  [(Text(id), added)] + (earlier.map(other => @removed_chain(other, id)) else [])
}

// The days that each removed task takes on the whole path.
fn Model.removals(self, path: Path) -> Map<Text, Int> {
  id = path.ids.first() else return Map()
  var taken = @removals(path.rest())
  if @waiting(path) >= 0 { return taken }
  holders = @holders(id)
  if holders.any(holder => holder.removed_id is none) { return taken }
  nearest = holders.max_by(holder => holder.ready else -1000)?.removed_id else return taken

  always_had_next = path.ids.size > 1 and @was.link(path.ids[1], id) is not none
  var left = if always_had_next { -@gains(path)[0].0 } else { -@waiting(path) }
  for (other, added) in @removed_chain(nearest, id) {
    while left > 0 and (taken.get(other) else 0) < added {
      taken.increment(other)
      left -= 1
    }
  }

  taken
}

// Removed tasks take their days from the dropped link, then from slack, and last from the path.
fn Model.gains_left_over(self, path: Path) -> List<(Int, Text)> {
  var gains = @gains(path)
  for _ in @removals(path.rest()).values().sum()..@removals(path).values().sum() {
    from = [0, 2, 1].first_where(at => gains[at].0 < 0) else panic("they took days that it had")
    gains[from].0 += 1
  }

  gains
}

// All of a path's causes, some of which have no days.
fn Model.causes(self, path: Path) -> List<(Int, Text)> {
  @causes_at_steps(path, true) + @removals(path).map((id, days) => (-days, "{name_of(id)} removed"))
}

fn Model.causes_at_steps(self, path: Path, counts_duration: Bool) -> List<(Int, Text)> {
  (id, name) = (path.ids[0], name_of(path.ids[0]))
  var causes = List<(Int, Text)>()
  if counts_duration {
    causes.push(((find(@now.items, id)?.days else 0) - (find(@was.items, id)?.days else 0), name))
  }

  waiting = @waiting(path)
  if waiting < 0 {
    causes += @gains_left_over(path)
  } else if @ends_at_new_date(path) and not path.ids[1..].any(other => @was.times.has(other)) {
    causes.push((waiting, "new date at {name_of(path.ids[path.ids.size - 1])}"))
  } else if waiting > 0 {
    causes.push((waiting, "new link from {name_of(path.ids[1])} to {name}"))
  }

  other = path.ids.get(1)
    else return causes + [(@now.times[id].start - @was_ready(path), "date changed at {name}")]

  terms = @now.link(other, id) else panic("the path has this link")
  cause = if @was.link(other, id) is none { "lag" } else { "link changed" }
  change = @was_ready_by(path, terms) - @was_ready(path)
  causes.push((change, "{cause} from {name_of(other)} to {name}"))
  causes + @causes_at_steps(path.rest(), not terms.is_from_start)
}

// The days that a path's causes blame on new or changed links and dates.
fn Model.blame(self, path: Path) -> Int {
  labels = ["new link", "new date", "link changed", "date changed"]
  @causes_at_steps(path, true)
    .filter(cause => labels.any(label => cause.1.starts_with(label)))
    .sum(cause => max(cause.0, 0))
}

fn projects_with_terms(recipe: Recipe) -> List<Project> {
  recipe.many_projects(20, longest: [2, 3, 4], has_terms: true)
}

// The same, and some more in which most tasks have new ids, so that whole chains are removed.
fn replanned_projects(recipe: Recipe) -> List<Project> {
  var rng = random.new(recipe.seed)
  projects = projects_with_terms(recipe)
  projects + projects[..10].map(
    project => project.with_new_ids(
      project.current.map(item => copy item.id).filter(_ => rng.below(3) > 0)
    )
  )
}

fn path_of(both: Comparison, steps: [Step]) -> Path {
  ids = steps.map(step => copy both.entries[step.entry].id)
  Path { ids, ends_at_date: steps[steps.size - 1].driver is :date }
}

test "on any branch, the summary has just the model's causes, and they add up" (recipe: Recipe) {
  turn = each(0, 1, 2)
  for project in replanned_projects(recipe) {
    (both, model) = (project.compared(), Model.of(project))
    survey = Survey.of(both.entries)
    for steps in every_walk(both, turn) {
      path = path_of(both, steps)
      causes = model.causes(path).filter(cause => cause.0 != 0)
      (_, listed) = explanations.summary(both, survey, steps).cut_text(": ")
      expect (listed.map(text => text.split_text(", ").map(cause => Text(cause))) else []).sorted()
        == causes.map(((days, cause)) => "{if days > 0 { "+" } else { "" }}{days} {cause}").sorted()

      total = steps.sum(step => step.days_lost())
      expect total == causes.sum(cause => cause.0)
      if model.was.times.get(path.ids[0]) is some(was) {
        expect total == model.now.times[path.ids[0]].end - was.end
      }
    }
  }
}

// The outermost phase that a cause's step is under now, or that its removed task was under. A cause
// names that task last, apart from any remark.
fn Model.phase_of(self, cause: Str) -> Text {
  (named, _) = cause.trim_suffix(" removed").cut_text(" (")
  item = @restored.items.first_where(item => named.ends_with(name_of(item.id)))
    else panic("{cause} names a task")
  item.phases.first() else "outside any phase"
}

// Whether the original plan has the task, but no dates for it.
fn Model.was_undated(self, id: Str) -> Bool { @was.has(id) and not @was.times.has(id) }

const no_total = "No total (the original has a circle)"

fn Model.lacks_total(self, path: Path) -> Bool {
  not @was.times.has(path.ids[0]) and path.ids.any(id => @was_undated(id))
}

// `phases` are the outermost ones, in the chart's order.
fn Model.summary_by_phase(self, path: Path, phases: [Text]) -> Text {
  causes = @causes(path)
  var left = (phases + ["outside any phase"])
    .map(
      phase => (causes.filter(cause => @phase_of(cause.1) == phase).sum(cause => cause.0), phase)
    )
    .filter(figure => figure.0 != 0)
  var lost = 0, gained = 0, listed = List<Text>()
  while left.find_where(figure => left.all(other => other.0.abs() <= figure.0.abs())) is some(at) {
    (days, phase) = left.remove(at)
    if days > 0 { lost += days } else { gained -= days }
    listed.push("{if days > 0 { "+" } else { "" }}{days} {phase}")
  }

  if @lacks_total(path) {
    return if listed.is_empty() { no_total } else { "{no_total}, by phase: {listed.join(", ")}" }
  }

  if listed.is_empty() { return "No phase gained or lost days overall" }
  "Lost {lost}, gained {gained}, by phase: {listed.join(", ")}"
}

test "on any branch, the summary by phase adds up the model's causes" (recipe: Recipe) {
  turn = each(0, 1, 2)
  for project in replanned_projects(recipe) {
    (both, model) = (project.compared(), Model.of(project))
    phases = outline.rows_of(both)
      .filter(row => row.is_phase() and row.depth == 0)
      .map(row => copy row.name)
    for steps in every_walk(both, turn) {
      expect explanations.summary_by_phase(both, steps)
        == model.summary_by_phase(path_of(both, steps), phases)
    }
  }
}

test "a walk never gives a total, or calls a step unchanged, where a circle hides the answer" (
  recipe: Recipe,
) {
  for drawn in projects_with_terms(recipe) {
    // Besides any circles that it has, one task of the original waits for itself.
    var project = copy drawn
    edit looped = project.original[0]
    looped.after.push_unique(looped.id)
    (both, model) = (project.compared(), Model.of(project))
    survey = Survey.of(both.entries)
    for steps in every_walk(both, 0) {
      path = path_of(both, steps)
      (opening, _) = explanations.summary(both, survey, steps).cut_text(": ")
      expect (opening == no_total) == model.lacks_total(path)

      words =
        explanations.brief(both, survey, steps[0]) + explanations.in_full(both, survey, steps, 0)
      is_undated = model.was_undated(path.ids[0])
      expect words.contains("can't be compared") == (is_undated and not steps[0].has_days())
      expect not is_undated or not (words.contains("unchanged") or words.contains("lost nothing"))
    }
  }
}

// Puts a chain of `count` new tasks in the place of `whole`, with the same days in all.
fn split(items: [Item], whole: Item, count: Size) -> List<Item> {
  parts = List.filled_by(count, at => Item {
    ..whole,
    id: "part{at}",
    days: (whole.days + at) / count,
    after: if at == 0 { whole.after } else { ["part{at - 1}"] },
  })

  others = items.filter(item => item.id != whole.id).map(item => Item {
    ..item,
    after: item.after.map(id => if id == whole.id { "part{count - 1}" } else { copy id }),
  })

  others + parts
}

test "splitting any task, or giving it a new id, blames no phase and credits no slack" (
  recipe: Recipe,
) {
  (project, count) = (recipe.project(), each(1, 2, 3))

  // With a circle, a task may have no original dates to compare with.
  if not project.live(project.original).has("") { return }
  for whole in project.original {
    both = Project { ..project, current: split(project.original, whole, count) }.compared()
    survey = Survey.of(both.entries)
    for steps in every_walk(both, 0) {
      if both.entries[steps[0].entry].original is none { continue }
      expect not explanations.summary(both, survey, steps).contains("slack")
      expect explanations.summary_by_phase(both, steps) == "No phase gained or lost days overall"
    }
  }
}

test "putting off any task on a walk would delay its target, and nothing else ends it" (
  recipe: Recipe,
) {
  turn = each(0, 1)
  for project in projects_with_terms(recipe)[..5] {
    (both, model) = (project.compared(), Model.of(project))
    for steps in every_walk(both, turn) {
      path = path_of(both, steps)
      for id in path.ids {
        if id != "" { expect project.cost_of_delay(id, 1, path.ids[0]) == 1 }
      }

      last = path.ids[path.ids.size - 1]
      expect model.now.times[last].start
        == if path.ends_at_date { model.date_time(model.now, last) } else { some(0) }
    }
  }
}

// Whether a walk from `at` can go on to `id`, directly or through milestones.
fn is_reached(both: Comparison, survey: Survey, at: Size, id: Str) -> Bool {
  survey.ties.branches_at(both.entries, at).any(driver => {
    :link(link) = driver else return false
    entry = both.entries[link.task]
    entry.id == id or (entry.is_milestone() and is_reached(both, survey, link.task, id))
  })
}

test "all that ties can be reached, and none of it blames less than the first" (recipe: Recipe) {
  // Plans with only plain links and short tasks have the most ties.
  for project in projects_with_terms(recipe) + recipe.many_projects(40, longest: [2]) {
    (both, model) = (project.compared(), Model.of(project))
    survey = Survey.of(both.entries)
    walks = every_walk(both, 0)
    paths = Map.of(walks, steps => (copy both.entries[steps[0].entry].id, path_of(both, steps)))
    for steps in walks {
      (at, path) = (steps[0].entry, path_of(both, steps))
      id = path.ids[0]
      if path.ids.size > 1 { expect path.rest() == paths[path.ids[1]] }

      blamed = model.blame(path)
      expect blamed == steps.sum(step => {
        is_lag = share_of_driver_change(both.entries, step)?.reason is some(:lag(_))
        max(step.waiting, 0) + if is_lag { 0 } else { max(step.driver_change, 0) }
      })

      is_dated = model.date_time(model.now, id) == model.now.times[id].start
      expect survey.ties.branches_at(both.entries, at).has(:date) == is_dated
      if is_dated {
        expect blamed <= model.blame(Path { ids: [id], ends_at_date: true })
      }

      for other in model.now.holding(id) {
        expect is_reached(both, survey, at, other)

        // A date only comes first if it blames strictly less.
        through = Path { ..paths[other], ids: [copy id] + paths[other].ids }
        expect blamed + Int(path.ids.size == 1) <= model.blame(through)
      }
    }
  }
}

// Whether a milestone that ties for `id` didn't set its original start, and has since been linked
// to `work`, or has lost days to a change in that link.
fn Model.was_moved_onto(self, milestone: Str, work: Str, id: Str) -> Bool {
  (some(was), some(start)) =
    (@was.times.get(milestone), @was.times.get(id)?.start) else return false
  if was.start + (@now.link(milestone, id)?.lag else 0) >= start { return false }
  former = @was.link(work, milestone) else return true
  (@now.link(work, milestone).map(terms => @was.ready_after(work, terms) else 0) else 0)
    > (@was.ready_after(work, former) else 0)
}

test "work that ties is a branch of its own, if milestones were only moved onto it" (
  recipe: Recipe,
) {
  for project in projects_with_terms(recipe) {
    (both, model) = (project.compared(), Model.of(project))
    survey = Survey.of(both.entries)
    for at, Entry { id, .. } in both.entries {
      if not model.now.times.has(id) { continue }
      tied = model.now.holding(id)
      milestones = tied.filter(other => find(project.current, other)?.days == 0)
      for work in tied {
        in_front = milestones.filter(other => model.now.holding(other).has(work))
        if in_front.all(milestone => model.was_moved_onto(milestone, work, id)) {
          expect survey.ties.branches_at(both.entries, at)
            .any(driver => driver is :link(link) and both.entries[link.task].id == work)
        }
      }
    }
  }
}

fn in_words(day: Int) -> Text { " {date_of(day).day} {month_of(day)} {date_of(day).year}" }

fn as_written(id: Str, terms: Terms) -> Text {
  lag = if terms.lag == 0 { "" } else { "{if terms.lag > 0 { "+" } else { "" }}{terms.lag}" }
  " {id}{if terms.is_from_start { "SS" } else { "FS" }}{lag}"
}

test "a step's reasons give its link or its date in each plan" (recipe: Recipe) {
  turn = each(0, 1)
  for project in projects_with_terms(recipe) {
    (both, model) = (project.compared(), Model.of(project))
    survey = Survey.of(both.entries)
    for steps in every_walk(both, turn) {
      path = path_of(both, steps)
      id = path.ids[0]
      reasons = explanations.in_full(both, survey, steps, 0)
      other = path.ids.get(1) else {
        (was, now) = (find(project.original, id)?.not_before, find(project.current, id)?.not_before)
        expect reasons.contains("walk ends here") == path.ends_at_date
        expect not path.ends_at_date or (now is some(day) and reasons.contains(in_words(day)))
        if explanations.brief(both, survey, steps[0]).contains("date changed") {
          expect was is some(day) and reasons.contains(in_words(day))
        }

        continue
      }

      now = model.now.link(other, id) else panic("the path has this link")
      was = model.was.link(other, id)
      expect reasons.contains("is a new predecessor")
        == (id != "" and model.was.has(id) and was is none)
      if was is some(former) and former != now {
        expect reasons.contains("from{as_written(other, former)} to{as_written(other, now)}.")
      }

      expect explanations.in_full(both, survey, steps, 1).contains("not its duration")
        == now.is_from_start
    }
  }
}
