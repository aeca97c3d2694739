// A Session runs the view with no terminal.
import extra/tui { Frame }
import ./comparison { Comparison }
import ./projects { Recipe }
import ./task_list { Task }
import ./helpers { Sketch, compare, compare_tasks, monday_off, sound_plan, tangled_plan }
import ./explanations

// Two small plans in which one task got longer, one shorter, one is new and one was removed.
fn garden() -> Comparison {
  compare(
    "Plan>draw 3; Plan>agreed 0 draw; Build>walls 5 agreed; Build>fence 2; Build>shed 1",
    "Plan>draw 6; Plan>agreed 0 draw; Build>walls 4 agreed; Build>fence 2; Build>gate 1 fence",
    monday_off,
  )
}

fn render(edit session: ui.Session, edit state: Screen) -> Frame {
  session.render((edit provider) => with ui.View = edit provider { show(edit state) })
}

// The keys are sent one by one, since Escape and the next key together would read as Alt and that
// key.
fn screen(both: Comparison, keys: Str, size: (Int, Int) = (80, 30)) -> Text {
  var state = Screen { app: App.new(both) }, session = ui.Session.new(size)
  for key in keys.chars { session.send_keys("{key}") }
  render(edit session, edit state).text()
}

// The two lines of the row whose name holds this text.
fn row_in(text: Str, name: Str) -> List<Text> {
  lines = text.lines()
  at = lines.find_where(line => line.cut_text("│").0.contains(name) and line.contains("│"))
    else return []
  [lines[at], lines[at + 1]]
}

// Bars, shadows and names.

test "the original is a shadow beneath the current bar, and both thin on days off" {
  expect row_in(screen(garden(), ""), "WALLS") == [
    "    WALLS                    +2 │··     ··· ▄▄▄▁▁▄    ··     ··     ··     ··",
    "    4 days, critical            │··   ▀▀▔▔▔▀▀▀ ··     ··     ··     ··     ··",
  ]
}

test "a milestone has both of its dates, under the right days of the axis" {
  text = screen(garden(), "+")
  expect row_in(text, "Row 1")[0].ends_with("│4  5  6  7  8  9  10 11 12 13 14 15 16 17 18 19")
  expect row_in(text, "AGREED") == [
    "    AGREED                   +3 │               ·········  ◆ 12 Jan  ······",
    "    milestone, critical         │        ◇ 6 Jan·········            ······",
  ]
}

test "a new task has no shadow, and a removed one has only that" {
  text = screen(garden(), "")
  expect row_in(text, "GATE") == [
    "    GATE                    new │··  ▄  ···    ··     ··     ··     ··     ··",
    "    1 day, slack 7              │··     ···    ··     ··     ··     ··     ··",
  ]
  expect row_in(text, "SHED") == [
    "    SHED                        │··     ···    ··     ··     ··     ··     ··",
    "    removed                     │··▀    ···    ··     ··     ··     ··     ··",
  ]
}

test "only a critical task's bar is red" {
  var state = Screen { app: App.new(garden()) }
  var session = ui.Session.new((80, 30))
  frame = render(edit session, edit state)
  text = frame.text()
  var red = List<Str>()
  for at, runs in frame.runs() {
    if runs.any(run => run.style.color is :red) { red.extend(text.lines()[at].words().list()[..1]) }
  }

  expect red == ["Project", "DRAW", "AGREED", "WALLS"]
}

test "a phase's count of tasks leaves out the removed ones" {
  expect row_in(screen(garden(), ""), "Build")[1].starts_with("  3 tasks, 1 critical")
}

test "zoomed out to years, phases are folded and keep their milestones" {
  text = screen(garden(), "---")
  expect text.contains("2027         2028") and not text.contains("WALLS")
  expect row_in(text, "▸ Plan")[0].contains("◆") and row_in(text, "▸ Plan")[1].contains("◇")
}

test "an arrow points to a bar that's out of sight" {
  expect row_in(screen(garden(), "+llll", (50, 30)), "FENCE")[0].contains("│◂")
  expect row_in(screen(garden(), "+hhhh", (40, 30)), "WALLS")[0].ends_with("▸")
}

// The words around the chart.

test "the finish is above the chart, and the selected row's dates are below it" {
  text = screen(garden(), "jj")
  lines = text.lines()
  expect lines[0] == "Project finish: Mon 18 Jan 2027, 2 working days late (was Thu 14 Jan 2027)"
  expect lines[26] == "DRAW [draw] · 3 working days late · critical"
}

test "at 80 by 24, a task's date and its lags are both in sight" {
  both = compare("a 10; b 12 a+2 @01-13", "a 10; b 12 aSS+3 @01-27", monday_off)
  text = screen(both, "jj", (80, 24))
  shown = text.words().list().join(" ")
  expect shown.contains("12 days, not before Wed 27 Jan 2027, after aSS+3 Was")
  expect shown.contains("12 days, not before Wed 13 Jan 2027, after aFS+2")
}

// Circles.

test "a circle is named on the first screen" {
  expect screen(compare("a 1", "a 1 a"), "")
    .contains("Circle, in the current plan: a waits for itself")
}

test "a task on a circle has a shadow, but no bar" {
  lines = row_in(screen(compare("loop 2", "loop 2 loop"), ""), "LOOP")
  expect lines[0].contains("? │ no dates: circular predecessors") and lines[1].contains("▀▀▀")
}

test "a circle in one plan doesn't take a folded phase's milestones off the other" {
  (sound, tangled) = ("X>a 2; X>m 0 a; X>b 2 m", "X>a 2; X>m 0 a; X>b 2 b")
  lines = row_in(screen(compare(sound, tangled), "c"), "▸ X")
  expect lines[0].contains("│ no dates: circular predecessors") and lines[1].contains("◇")
  swapped = row_in(screen(compare(tangled, sound), "c"), "▸ X")
  expect swapped[0].contains("◆") and swapped[1].contains("│ had no dates")
}

test "o names every circle of both plans in full" {
  expect screen(compare("x 1 x", "a 1 b; b 1 a; c 1 c"), "o").starts_with("""
    Current plan: 2 circles of predecessors
    • a waits for b, which waits for a
    • c waits for itself

    Original plan: 1 circle of predecessors
    • x waits for itself
    """)
}

// Help.

test "? shows the keys, and then returns to the chart as it was" {
  expect screen(garden(), "?").contains("follow the next branch of a tie")
  expect screen(garden(), "jj?j?") == screen(garden(), "jj")
}

test "the help page lists p, and still fits in 80 by 24" {
  text = screen(garden(), "?", (80, 24))
  expect text.contains("p            sum up the walk by phase") and text.contains("lost and gained")
}

// Starting a walk, and leaving it.

test "w walks back from a milestone, showing what each task gained or lost" {
  text = screen(garden(), "www")
  lines = text.lines()
  expect lines[1] == "Lost 3, gained 1: +3 DRAW, -1 WALLS"
  expect lines[3..12].map(line => Text(line.cut_text("│").0.trim())) == [
    "Step 3 of 4          Days lost",
    "Project finish              0",
    "unchanged",
    "WALLS                      -1",
    "-1 shorter",
    "AGREED                      0",
    "unchanged",
    "DRAW                       +3",
    "+3 longer",
  ]
  expect screen(garden(), "wnn").contains("Lost 3 days by taking 6 instead of 3.")
  expect screen(garden(), "mw").starts_with("AGREED: Tue 12 Jan 2027, 3 working days late")
}

test "w says when there is no date to explain, until the next key" {
  expect screen(compare("a 1", "a 1 a"), "w").contains("there is none to explain")
  expect not screen(compare("a 1", "a 1 a"), "wj").contains("there is none to explain")
}

test "a walk from a phase explains the task that ends last, and not the phase's own slip" {
  both = compare("P>a 14; P>b 10", "P>a 14; P>b 14")
  expect screen(both, "j", (80, 24)).lines().has("P · ends as planned")

  walked = screen(both, "jw", (80, 24)).lines()
  expect walked[0].starts_with("B: ") and walked[1] == "Lost 4, gained 0: +4 B"
  expect screen(both, "jwt", (80, 24)).lines() == walked
}

test "a walk from a phase that had no dates has a total, if the task that ends last had some" {
  both = compare("P>a 5 a; P>b 9", "P>a 5; P>b 11")
  expect screen(both, "j", (80, 24)).lines().has("Was  no dates, because of circular predecessors")
  expect screen(both, "jw", (80, 24)).lines()[1] == "Lost 2, gained 0: +2 B"
}

test "Escape leaves the walk where it began, and Enter at the selected task" {
  expect screen(garden(), "ww\x1b") == screen(garden(), "")
  expect screen(garden(), "ww\r") == screen(garden(), "jjjjj")
}

test "Escape returns to the phase that a walk began on" {
  expect screen(garden(), "jw\x1b") == screen(garden(), "j")
}

// What a walk says.

test "the figure beside a step counts its waiting as well as its own days" {
  text = screen(compare("a 10; b 4; roof 1 a b", "a 10; b 13; roof 3 a b", monday_off), "w")
  expect row_in(text, "ROOF").map(line => line.cut_text("│").0.words().list().join(" "))
    == ["ROOF -4", "+2 longer, -6 slack used"]
}

test "a step keeps its days lost, and names each removed task that takes them" {
  both = compare("a 10; b 6 a; roof 0 b", "x 12; y 5 x; roof 0 y", monday_off)
  text = screen(both, "mw", (80, 24))
  expect row_in(text, "ROOF").map(line => line.cut_text("│").0.words().list().join(" "))
    == ["ROOF -16", "-16 work removed"]
  expect text.words()
    .list()
    .join(" ")
    .contains(
      "Gained 16 days since 2 tasks were removed. Y is a new predecessor. The removed tasks are B (6 days), A (10 days)."
    )
}

test "a new link is named by both of its ends, at its own step" {
  both = compare("a 10; b 14", "a 2; b 14 a", monday_off)
  at_finish = screen(both, "w", (80, 24))
  expect at_finish.contains("\nLost 10, gained 8: +10 new link from A to B, -8 A\n")
  expect not at_finish.contains("new predecessor")
  expect screen(both, "ww", (80, 24)).words().list().join(" ").contains("A is a new predecessor.")
}

test "moving a milestone's date from the first day to the second costs two days" {
  both = compare("m 0 @01-04", "m 0 @01-05")
  expect screen(both, "mw", (80, 24)).lines()[..2] == [
    "M: Tue 5 Jan 2027, 2 working days late (was Mon 4 Jan 2027)",
    "Lost 2, gained 0: +2 date changed at M",
  ]
}

test "a new date hides a gain from before it" {
  both = compare("a 10; b 5 a; m 0 b", "a 2; b 5 a @01-18; m 0 b")
  expect screen(both, "mw", (80, 24)).lines()[..2]
    == ["M: Fri 22 Jan 2027, as planned", "Nothing on the way gained or lost a day"]
}

// Room for a walk's words.

fn without_spaces(text: Str) -> Text { text.words().list().join("") }

// A step's reasons, without its list of removed tasks, which can be of any length.
fn bounded_reasons(app: App, place: Size) -> Text {
  walk = app.walk else panic("she's on a walk")
  reasons = explanations.in_full(app.both, walk.survey, walk.steps, place)
  Text(reasons.cut_text("The removed tasks are").0)
}

// Whether the screen has both lines of the axis, and both of the selected row.
fn shows_selection(text: Str, app: App) -> Bool {
  charted = text.lines().filter(line => line.contains("│"))
  place = app.on_screen().find(app.selected()) else return false
  charted.size >= 4 + 2 * place
    and charted[0].starts_with(" Zoom")
    and charted[1].contains("Days lost")
    and charted[2 + 2 * place].contains(app.rows[app.selected()].name.first_bytes(6))
}

// Returns what follows these words, which have to come first, whole or cut short by an ellipsis.
fn after_words(shown: Str, words: Str) -> Text? {
  whole = without_spaces(words)
  if shown.strip_prefix(whole) is some(rest) { return Text(rest) }
  (kept, rest) = shown.cut_text("…")
  if not kept.is_empty() and whole.starts_with(kept) { Text(try rest) } else { none }
}

test "a long summary of the causes goes on to a second line" {
  text = screen(garden(), "w", (30, 30))
  expect text.contains("\nLost 3, gained 1: +3 DRAW, -1\nWALLS\n")
}

test "long names don't push a step's days or a milestone's slip off the screen" {
  (steel, done) = ("structural_steel_fabrication_and_delivery", "practical_completion_east_wing")
  was = "{steel} 10; b 4; {done} 1 {steel} b"
  both = compare(was, "{steel} 8; b 5; {done} 3 b", monday_off)
  text = screen(both, "jjjw", (80, 24)).words().list().join(" ")
  expect text.contains("Gained 1 day from slack.")
  expect text.contains("3 working days early (was Tue 19 Jan 2027)")
}

test "a changed date leaves room for four more reasons, even with a long name" {
  (was, now) = ("a 14; x 1 a; b 2 x+2 @01-06", "a 3; b 0 @01-07")
  plans = [was, now].map(text => helpers.plan(text)
    .map(task => Task { ..task, name: task.name + " of the wing".repeat(6) }))
  var state = Screen { app: App.new(compare_tasks(plans[0], plans[1], monday_off)) }
  var session = ui.Session.new((80, 24))
  session.send_keys("ww")
  expect without_spaces(render(edit session, edit state).text()).contains("slack.Thewalkendshere.")
}

test "with names of up to 80 characters, a walk's headline and reasons are shown whole" (
  was: List<Sketch>,
  now: List<Sketch>,
) {
  padding = " of the wing".repeat(each(0, 3, 6))
  plans = [was, now].map(sketches => sound_plan(sketches.first_items(8))
    .map(task => Task { ..task, name: task.name + padding }))
  var state = Screen { app: App.new(compare_tasks(plans[0], plans[1], monday_off)) }
  var session = ui.Session.new((80, 24))
  state.app.move_by(plans[1].size)
  state.app.start_walk()
  walk = copy state.app.walk else panic("she has just started one")
  for place, _ in walk.steps {
    shown = without_spaces(render(edit session, edit state).text())
    expect shown.starts_with(without_spaces(details.headline(state.app.rows[walk.rows[0]])))

    // A tie can have any number of branches, so their names may be cut short.
    (reasons, tie) = bounded_reasons(state.app, place).cut_text("Press t")
    expect shown.contains(without_spaces(reasons + if tie is none { "" } else { "Press t" }))
    session.send_keys("w")
  }
}

test "at 80 by 24, the reasons of a step with lags and dates are shown whole" (recipe: Recipe) {
  project = recipe.project(has_terms: true)
  var state = Screen { app: App.new(project.compared(" of the wing".repeat(each(0, 3, 6)))) }
  var session = ui.Session.new((80, 24))
  state.app.start_walk() catch _ { return }
  walk = copy state.app.walk else panic("she has just started one")
  for place, _ in walk.steps {
    text = render(edit session, edit state).text()
    (reasons, _) = bounded_reasons(state.app, place).cut_text("Press t")
    expect without_spaces(text).contains(without_spaces(reasons))
    expect shows_selection(text, state.app)

    session.resize((40, 14))
    expect shows_selection(render(edit session, edit state).text(), state.app)
    session.resize((80, 24))
    session.send_keys("w")
  }
}

test "at 40 by 14, each step of a walk keeps its bars" {
  var state = Screen {
    app: App.new(compare("a 100; b 1; m 0 a b", "a 98; b 99; m 0 a b", monday_off)),
  }

  var session = ui.Session.new((40, 14))
  for typed in ["mw", "w"] {
    session.send_keys(typed)
    text = render(edit session, edit state).text()
    expect shows_selection(text, state.app)
  }
}

test "from 40 by 14 up, a walk's words give way to the selected step, with an ellipsis" (
  was: List<Sketch>,
  now: List<Sketch>,
  columns: u8,
  lines: u8,
) {
  padding = " of the wing".repeat(each(0, 2, 9))
  plans = [was, now].map(sketches => sound_plan(sketches.first_items(8))
    .map(task => Task { ..task, name: task.name + padding }))
  var state = Screen { app: App.new(compare_tasks(plans[0], plans[1], monday_off)) }
  var session = ui.Session.new((80, 24))
  state.app.move_by(plans[1].size)
  state.app.start_walk()
  walk = copy state.app.walk else panic("she has just started one")
  both = copy state.app.both
  for place, _ in walk.steps {
    for size in [(40, 14), (40 + Int(columns) % 60, 14 + Int(lines) % 8)] {
      session.resize(size)
      text = render(edit session, edit state).text()
      expect shows_selection(text, state.app)

      shown = text.lines()
      axis = shown.find_where(line => line.contains("│")) else panic("there's an axis")
      rule = shown.find_where(line => line.starts_with("─")) else panic("there's a separator")
      headline = details.headline(state.app.rows[walk.rows[0]])
      expect after_words(without_spaces(shown[..axis].join("")), headline) is some(rest)
        and after_words(rest, explanations.summary(both, walk.survey, walk.steps)) == ""

      keys = shown.find_where(line => line.starts_with("w step back")) else panic("keys are listed")
      below = without_spaces(shown[rule + 4..keys].join(""))
      expect after_words(below, explanations.in_full(both, walk.survey, walk.steps, place)) == ""
      expect shown[size.1 - 1].contains("quit")
    }

    session.send_keys("w")
  }
}

// The summary by phase.

test "p switches a walk's summary to phases and back, and does nothing outside a walk" {
  was = "Shell>a 10; Shell>b 5 a; Fit-out>c 8 b; Fit-out>m 0 c"
  now = "Shell>a 14; Shell>b 6 a; Fit-out>c 6 b; Fit-out>m 0 c"
  both = compare(was, now)
  expect screen(both, "mp", (80, 24)) == screen(both, "m", (80, 24))
  expect screen(both, "mpw", (80, 24)).lines()[1] == "Lost 5, gained 2: +4 A, -2 C, +1 B"

  (by_cause, by_phase) =
    (screen(both, "mpww", (80, 24)).lines(), screen(both, "mpwwp", (80, 24)).lines())
  expect by_phase[1] == "Lost 5, gained 2, by phase: +5 Shell, -2 Fit-out"
  expect by_phase.any(line => line.starts_with("C [c]")) and by_phase[2..] == by_cause[2..]
  expect screen(both, "mpwwpp", (80, 24)).lines() == by_cause
}

test "the summary by phase follows t, and lasts through later steps and walks" {
  was = "Shell>a 5; Fit-out>b 4; Fit-out>m 0 a b"
  now = "Shell>a 8; Fit-out>b 8; Fit-out>m 0 a b"
  both = compare(was, now)
  expect screen(both, each("mwp", "mwpw"), (80, 24)).lines()[1]
    == "Lost 3, gained 0, by phase: +3 Shell"
  expect screen(both, "mwpt", (80, 24)).lines()[1] == "Lost 3, gained 0, by phase: +3 Fit-out"

  // A p between the walks doesn't switch it back.
  from_b = screen(both, each("mwpt\x1bkw", "mwpt\x1bkpw"), (80, 24)).lines()
  expect from_b[0].starts_with("B: ") and from_b[1] == "Lost 4, gained 0, by phase: +4 Fit-out"
}

test "a shorter summary by phase leaves the chart where it was" {
  both = compare("X>a 1; X>b 1 a; X>c 1 b; X>d 1 c", "X>a 2; X>b 2 a; X>c 2 b; X>d 2 c")
  by_cause = screen(both, "w", (36, 20)).lines()
  by_phase = screen(both, "wp", (36, 20)).lines()
  expect by_phase[3..5] == ["Lost 4, gained 0, by phase: +4 X", ""]
  expect by_phase[..3] == by_cause[..3] and by_phase[5..] == by_cause[5..]
}

test "a long summary by phase gets a second line, and then an ellipsis" {
  was = "Groundwork>a 1; Superstructure>b 1 a; Commissioning>c 1 b; Landscaping>m 0 c"
  now = "Groundwork>a 4; Superstructure>b 3 a; Commissioning>c 2 b; Landscaping>m 1 c"
  both = compare(was, now)
  expect screen(both, "wp", (80, 24)).lines()[1..3] == [
    "Lost 7, gained 0, by phase: +3 Groundwork, +2 Superstructure, +1 Commissioning,",
    "+1 Landscaping",
  ]

  narrow = screen(both, "wp", (44, 24)).lines()
  expect narrow[2].starts_with("Lost 7") and narrow[3].ends_with("…") and narrow[4].contains("Zoom")
}

// The words above a walk's chart and the lines below it, with no spaces.
fn around_chart(text: Str) -> (Text, Text) {
  shown = text.lines()
  axis = shown.find_where(line => line.contains("│")) else panic("there's an axis")
  rule = shown.find_where(line => line.starts_with("─")) else panic("there's a separator")
  (without_spaces(shown[..axis].join("")), without_spaces(shown[rule..].join("")))
}

test "from 40 by 14 up, p changes only the summary" (recipe: Recipe, columns: u8, lines: u8) {
  project = recipe.project(has_terms: true)
  var state = Screen { app: App.new(project.compared(" of the wing".repeat(each(0, 3)))) }
  var session = ui.Session.new(each((40, 14), (40 + Int(columns) % 60, 14 + Int(lines) % 12)))
  state.app.start_walk() catch _ { return }
  walk = copy state.app.walk else panic("she has just started one")
  headline = details.headline(state.app.rows[walk.rows[0]])
  summary = explanations.summary_by_phase(state.app.both, walk.steps)
  for row in walk.rows {
    (above, below) = around_chart(render(edit session, edit state).text())
    by_cause = after_words(above, headline) else panic("the headline comes first")

    session.send_keys("p")
    text = render(edit session, edit state).text()
    (switched, same_below) = around_chart(text)
    expect switched.strip_prefix(above.trim_suffix(by_cause)) is some(rest)
      and after_words(rest, summary) == ""
    expect same_below == below and shows_selection(text, state.app)
    expect state.app.selected() == row and state.app.walk?.steps == walk.steps

    session.send_keys("p")
    expect around_chart(render(edit session, edit state).text()) == (above, below)
    session.send_keys("w")
  }
}

// Zooming and panning on a walk.

test "f fits the whole project on a walk, and keeps the step and the summary" {
  both = compare("a 300; m 0 a", "a 400; m 0 a")
  expect screen(both, "ww+++", (80, 24)).contains("\n Zoom: weeks")

  fitted = screen(both, "ww+++f", (80, 24)).lines()
  expect fitted.any(line => line.starts_with(" Zoom: years"))
  expect fitted.any(line => line.starts_with(" Step 2 of 3"))
  expect fitted[1] == "Lost 100, gained 0: +100 A"
    and fitted == screen(both, "ww", (80, 24)).lines()
}

test "f on a walk undoes her folds" {
  both = compare("P>a 5; Q>b 5 a", "P>a 6; Q>b 5 a")
  expect screen(both, "cw\x1b", (80, 24)).contains("\n Row 1 of 3 ")
  expect screen(both, "cw\x1bwf\x1b", (80, 24)).contains("\n Row 1 of 5 ")
}

test "each key that zooms or pans does on a walk what it does on the chart, and nothing else" (
  recipe: Recipe,
  choices: List<u8>,
) {
  var on_chart = Screen { app: App.new(recipe.project(longest: each(4, 60)).compared()) }
  var session = ui.Session.new((80, 24))
  _ = render(edit session, edit on_chart)
  var on_walk = copy on_chart
  on_walk.app.start_walk() catch _ { return }
  steps = copy on_walk.app.walk?.steps

  keys = ["+", "=", "-", "f", "h", "l", "\x1b[D", "\x1b[C"]
  for choice in choices.first_items(12) {
    session.send_keys(keys[choice % keys.size])
    _ = render(edit session, edit on_chart)
    session.send_keys(keys[choice % keys.size])
    _ = render(edit session, edit on_walk)
    expect on_walk.app.timeline == on_chart.app.timeline
    expect on_walk.app.walk?.steps == steps and on_walk.app.position().0 == 1
  }
}

// Any keys at all.

// Spreads the tasks over nested phases, and makes some of them long.
fn spread_out(take tasks: List<Task>) -> List<Task> {
  for at, edit task in tasks {
    task.phases = List.filled_by(at % 3, depth => "Phase {(at + depth) % 2}")
    task.days = task.days.pow(5)
  }

  tasks
}

data Visit { was: List<Sketch>, now: List<Sketch>, is_tangled: Bool, choices: List<u8> }

test "whatever the plans, the keys and the size, the selected row stays on screen" (
  visit: Visit,
  columns: u8,
  lines: u8,
) {
  (was, now) = (visit.was.first_items(8), visit.now.first_items(8))
  tasks = if visit.is_tangled { tangled_plan(now) } else { sound_plan(now) }
  both = compare_tasks(spread_out(sound_plan(was)), spread_out(tasks), monday_off)
  var state = Screen { app: App.new(both) }, session = ui.Session.new((80, 24))
  _ = render(edit session, edit state)
  for count, choice in visit.choices.first_items(30) {
    if count == 5 { session.resize((Int(columns) / 2, Int(lines) / 8)) }
    events = session.active_events().filter(event => event is not :key(:char('q'), _))
    session.send_event(events[choice % events.size])
    _ = render(edit session, edit state)
    expect state.app.on_screen().has(state.app.selected())
  }
}
