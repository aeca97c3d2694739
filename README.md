# Project slippage chart

A read-only schedule chart for the terminal. It works out the dates of a project's original and
current task lists, draws the original as a shadow beneath each bar, and traces a late milestone to
its causes.

    stet build
    tmp/main example/original.csv example/current.csv example/calendar.txt

The example is a library that opens 20 working days late. Press `w` to see why, and then `n` to skip
to each task that gained or lost days.

| Key | What it does |
|-|-|
| Arrows, PgUp, PgDn, Home, End | Select a row, and pan through time |
| `+` `-` `f` | Zoom between days and years, or fit the whole project |
| Space, `c`, `e` | Fold or open a phase, fold all, open all |
| `m` `M` | Go to the next or the previous milestone |
| `w` | Why this date? Walk back from the selected row, a task for each press |
| `n` `t` Enter Esc | On a walk: next change, other branch of a tie, leave at this task, leave |
| `o` | List the circular predecessors |
| `?` `q` | Help, quit |

## The files
A task list is CSV in UTF-8. The two lists' tasks are matched by `id`. `days` is in whole working
days, and a milestone has 0. A task starts when all of its `predecessors` have ended. `phase` is
optional, and `>` nests one phase in another. Other columns are ignored.

    phase,id,name,days,predecessors
    Build > Shell,walls,Outer walls,25,
    Build > Shell,roof,Roof,18,
    Build,tight,Weathertight,0,walls roof

The calendar gives the start date and the holidays. Saturdays and Sundays are always off.

    start 2026-03-02
    holiday 2026-05-04
    holiday 2026-12-24 to 2027-01-01  # Site shutdown

A mistake in a file is reported with its line, and the program exits with 1.

## What's proved
- The list of working days that dates are taken from has no weekend or holiday, and skips no
  working day.
- A task that has dates starts just when its last predecessor ends, and takes its number of days.
- A task on a circle of predecessors, or waiting for one, is given no times, and its plan then has
  no finish and no slack.
- The finish is when the last task ends. A task can be delayed by its slack without moving the
  finish, and not by a day more. So delaying one with no slack, which is what critical means,
  always delays the finish.
- Each task on a walk is a predecessor that ends just as the task before it on the walk starts. The
  days that they gained and lost add up to exactly how far the milestone moved.

## What's checked as it runs
- Every task that no circle holds up has dates, and a walk goes all the way back to the start.
- The program is only allowed to read the files on its command line, and can't change any.

## What's only tested
Reading the files, matching the two plans' tasks, looking up a task's dates in the list of working
days, refusing only plans that pass the year 9999, naming the circles, which step of a walk gets
which days and for what reason, the phases' dates, and everything about the screen and the keys.
test/run.stet also runs the built program on the example and on 50,000 tasks.
