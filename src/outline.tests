import ./helpers { compare }
import ./projects { Recipe, begins, path_in }

const nested = "X>In>a 1; Y>b 2; c 1; X>d 3 a; X>In>e 1 d; Y>In>f 1"

fn names(rows: [Row], folds: Folds) -> Text {
  folds.visible(rows).map(at => "{".".repeat(rows[at].depth)}{rows[at].name}").join(" ")
}

test "a phase gathers its tasks, even if the file has them apart" {
  rows = rows_of(compare(nested, nested))
  expect names(rows, Folds {}) == "Project finish X .In ..A ..E .D Y .B .In ..F C"
}

test "phases fold by their depth, unless the user has chosen" {
  rows = rows_of(compare(nested, nested))
  expect names(rows, Folds { open_depth: 1 }) == "Project finish X .In .D Y .B .In C"
  expect names(rows, Folds { open_depth: 0 }) == "Project finish X Y C"
  chosen: Map<Size, Bool> = Map.of_pairs([(1, false)])
  expect names(rows, Folds { chosen, open_depth: 0 }) == "Project finish X .In .D Y C"
}

test "a hidden row has its outermost folded phase stand in, until it's uncovered" {
  rows = rows_of(compare(nested, nested))
  var folds = Folds { open_depth: 0 }
  expect rows[4].name == "E" and folds.stand_in(rows, 4) == 1
  folds.uncover(rows, 4)
  expect folds.stand_in(rows, 4) == 4
  expect names(rows, folds) == "Project finish X .In ..A ..E .D Y C"
}

test "a phase spans its tasks, and a removed task stays in its original phase" {
  rows = rows_of(compare("X>a 2; X>gone 3 a; Y>b 1", "X>a 4; Y>b 1; Z>fresh 1"))
  expect names(rows, Folds {}) == "Project finish X .A .GONE Y .B Z .FRESH"
  expect rows.map(row => row.slip()) == [-1, -1, 2, none, 0, 0, none, none]
  expect rows[1].original is :dated(dates) and dates.last - dates.first == 4
  expect rows[6].original is :absent and rows[3].current is :absent
}

test "a phase has no dates if one of its tasks has none" {
  rows = rows_of(compare("X>In>a 2; X>In>b 1; Y>c 1", "X>In>a 2; X>In>b 1 b; Y>c 1"))
  expect rows.filter(row => row.current is :undated).map(row => copy row.name)
    == ["Project finish", "X", "In", "B"]
}

test "each task and phase has one row, with its own dates in both plans" (recipe: Recipe) {
  project = recipe.project(has_terms: each(false, true))
  rows = rows_of(project.compared())
  paths = List.filled_by(rows.size, at => path_in(rows, at))
  expect paths.sorted() == project.paths().sorted()

  for at, row in rows {
    expect row.original == project.extent(project.original, paths[at])
    expect row.current == project.extent(project.current, paths[at])
    expect row.depth == paths[at].size - 1

    // A phase's rows come straight after it.
    for other, path in paths { expect (at <= other < row.next) == begins(path, paths[at]) }
  }
}
