import ./helpers { compare, monday_off }
import ./projects { Recipe }

// This takes a month, so in 40 columns it starts at the zoom of weeks.
const house =
  "Plan>draw 5; Plan>agreed 0 draw; Build>Shell>walls 10 agreed; Build>done 0 walls; sign 5 done"

fn opened() -> App {
  var app = App.new(compare(house, house, monday_off))
  app.lay_out(40, 3)
  app
}

fn App.selected_name(self) -> Text { @rows[@selected()].name }

fn App.names(self, rows: [Size]) -> Text { rows.map(at => copy @rows[at].name).join(" ") }

test "it opens on the finish, with the whole project in view" {
  app = opened()
  expect app.selected_name() == "Project finish" and app.timeline.zoom is :weeks
  expect app.position() == (1, 9)
}

test "the list scrolls with the selection, and stops at its ends" {
  var app = opened()
  app.move_by_pages(1)
  app.lay_out(40, 3)
  expect app.names(app.on_screen()) == "AGREED Build Shell"
  app.move_to_bottom()
  app.move_by(1)
  app.lay_out(40, 3)
  expect app.names(app.on_screen()) == "WALLS DONE SIGN" and app.selected_name() == "SIGN"
  app.move_to_top()
  expect app.position() == (1, 9)
}

test "zooming out folds phases, and zooming in returns to the task" {
  var app = opened()
  app.move_by(6)
  app.zoom_out_by(2)
  expect app.selected_name() == "Shell"
  app.zoom_out_by(1)
  expect app.names(app.listed()) == "Project finish Plan Build SIGN"
  app.zoom_out_by(-2)
  expect app.selected_name() == "WALLS"
}

test "her own folds outlast a zoom, until she asks for the overview" {
  var app = opened()
  app.move_by(2)
  app.toggle_fold()
  app.zoom_out_by(-1)
  expect app.names(app.listed()) == "Project finish Plan Build Shell WALLS DONE SIGN"
  app.fold_all(false)
  app.zoom_out_by(4)
  expect app.listed().size == 9
  app.fold_all(true)
  expect app.listed().size == 4
  app.show_overview()
  expect app.listed().size == 9 and app.timeline.zoom is :weeks
}

test "going to a milestone opens its phase and pans to it" {
  var app = opened(), visited = List<Text>()
  app.zoom_out_by(-1)
  app.fold_all(true)
  for direction in [1, 1, 1, -1] {
    app.go_to_milestone(direction)
    visited.push(app.selected_name())
    expect app.selected_dates() is some(dates) and app.timeline.shows(dates.last)
  }

  expect visited == ["AGREED", "DONE", "Project finish", "DONE"]
}

fn walking(original: Str, current: Str, from_row: Int) -> App {
  var app = App.new(compare(original, current, monday_off))
  app.lay_out(40, 3)
  app.move_by(from_row)
  app.start_walk() catch _ { panic("the row has a date") }
  app
}

test "a walk lists what determines the date, whatever is folded" {
  var app = opened()
  app.fold_all(true)
  app.start_walk()
  expect app.names(app.listed()) == "Project finish SIGN DONE WALLS AGREED DRAW"
  app.move_by(3)
  stays_on_task = each(true, false)
  app.end_walk(stays_on_task)
  expect (app.selected_name(), app.listed().size)
    == if stays_on_task { ("WALLS", 7) } else { ("Project finish", 4) }
}

test "a walk from a phase starts at its last task" {
  app = walking(house, house, 4)
  expect app.names(app.listed()) == "DONE WALLS AGREED DRAW" and app.selected_name() == "DONE"
}

test "she can skip to each task that changed" {
  var app = walking(house, house.replace("walls 10", "walls 12"), 0)
  for _ in 0..2 {
    app.skip_to_change()
    expect app.selected_name() == "WALLS"
  }
}

test "she can follow each branch of a tie in turn" {
  var app = walking("a 2; b 1; m 0 a b", "a 2; b 2; m 0 a b", 3)
  for expected in ["M B", "M A"] {
    app.take_other_branch()
    expect app.names(app.listed()) == expected and app.selected_name() == "M"
  }
}

test "there is no walk from a row with no date" {
  var app = App.new(compare("gone 1", "a 1 a"))
  app.move_by(each(0, 1, 2))
  expect app.start_walk() fails NothingToExplain {}
}

test "the row after the selection stays in sight" {
  var app = opened()
  app.move_by(3)
  app.lay_out(40, 4)
  expect app.selected_name() == "AGREED" and app.names(app.on_screen()) == "Plan DRAW AGREED Build"
}

test "a walk that she backs out of leaves her selection and folds as they were" (
  recipe: Recipe,
  row: u8,
  steps_back: u8,
) {
  var app = App.new(recipe.project().compared())
  app.lay_out(200, 3)
  app.move_by(row % app.rows.size)
  app.zoom_out_by(each(0, 3, 4))
  var walked = copy app
  walked.start_walk() catch _ { return }
  walked.take_other_branch()
  walked.move_by(steps_back % 4)
  walked.end_walk(stays_on_task: false)

  // Zooming in shows a choice that the zoom had folded away.
  for _ in 0..3 {
    expect (walked.selected(), walked.listed()) == (app.selected(), app.listed())
    app.zoom_out_by(-1)
    walked.zoom_out_by(-1)
  }
}

test "a walk from a phase takes the task that ends last, wherever it's listed" {
  phase = "P>a 2; P>b 9; P>c 3"
  expect walking(phase, phase, 1).selected_name() == "B"
}

test "skipping stops at a task whose gain and loss cancel out" {
  var app = walking("a 3; b 1 a", "a 3; b 4", 0)
  app.skip_to_change()
  expect app.selected_name() == "B"
}

test "skipping stops at a changed link and at a lag, and passes a duration that doesn't count" {
  var app = walking("z 1; a 3 z; b 9 aSS; m 0 b", "z 1; n 0 z+1; a 4 n; b 9 aSS+1; m 0 b", 0)
  for expected in ["B", "N", "N"] {
    app.skip_to_change()
    expect app.selected_name() == expected
  }
}

test "skipping stops at a new date, and at a changed one whose days went to slack" {
  var app = walking("a 10; b 5 a", "a 10; d 0 @01-22; b 5 a d", 0)
  app.skip_to_change()
  expect app.selected_name() == "D"

  var other = walking("a 5; b 5 a @01-05", "b 5 @01-12", 0)
  other.skip_to_change()
  expect other.selected_name() == "B" and other.step_at(other.selected())?.days_lost() == 0
}

test "skipping passes a new predecessor that gained and lost nothing" {
  var app = walking("a 3; m 0 a", "a 3; n 4 a; m 0 n", 0)
  app.skip_to_change()
  expect app.selected_name() == "N"
}

test "a walk from the finish leaves a needless link for the other branch" {
  var app = walking(
    "a 10; c 11; k 0; p 2 k c; q 2 a; m 0 p q",
    "a 13; c 11; k 0 a; p 2 k c; q 2 a; m 0 p q",
    0,
  )
  expect app.names(app.listed()) == "Project finish M Q A"
  app.move_by(1)
  app.take_other_branch()
  expect app.names(app.listed()) == "Project finish M P K A"
}

test "the zooms beyond years fold phases as years does" {
  var app = opened()
  app.zoom_out_by(3)
  for zoom in [timeline.Zoom.two_years, :decades, :decades] {
    app.zoom_out_by(1)
    expect app.timeline.zoom == zoom and app.names(app.listed()) == "Project finish Plan Build SIGN"
  }
}
