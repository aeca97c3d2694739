# Project slippage chart

A read-only schedule chart for the terminal. It works out the dates of a project's original and
current task lists, draws the original as a shadow beneath each bar, and traces a late milestone to
its causes.

    stet build
    tmp/main example/original.csv example/current.csv example/calendar.txt

The example is a library that opens 20 working days late. Press `w` to see why, and then `n` to skip
to each task that gained or lost days.

| Key | What it does |
|-|-|
| Arrows, PgUp, PgDn, Home, End | Select a row, and pan through time |
| `+` `-` `f` | Zoom between days and decades, or fit the whole project |
| Space, `c`, `e` | Fold or open a phase, fold all, open all |
| `m` `M` | Go to the next or the previous milestone |
| `w` | Why this date? Walk back from the selected row, a task for each press |
| `n` `t` Enter Esc | On a walk: next change, other branch of a tie, leave at this task, leave |
| `o` | List the circular predecessors |
| `?` `q` | Help, quit |

At 80 columns, the opening view and `f` show all of both plans for up to 36 years. A longer project
needs a wider terminal, or panning.

Where several predecessors tie for a task's start, a walk first takes the branch that blames the
fewest days on new links. It counts from that step back to the start, and follows later ties by the
same rule. Another branch may explain the date equally well, and `t` shows each in turn.

A phase's shadow, its "Was" and its slip are those of the tasks that are under it now. So if a task
has moved between phases, they may differ from that phase's dates in the original plan.

## The files
A task list is CSV in UTF-8. The two lists' tasks are matched by `id`. `days` is in whole working
days, and a milestone has 0. A task starts when all of its `predecessors` have ended. `phase` is
optional, and `>` nests one phase in another. Other columns are ignored.

    phase,id,name,days,predecessors
    Build > Shell,walls,Outer walls,25,
    Build > Shell,roof,Roof,18,
    Build,tight,Weathertight,0,walls roof

The calendar gives the start date and the holidays. Saturdays and Sundays are always off.

    start 2026-03-02
    holiday 2026-05-04
    holiday 2026-12-24 to 2027-01-01  # Site shutdown

A mistake in a file is reported with its line, and the program exits with 1.

## What's proved
The proofs begin with the tasks and the calendar as they were read, and end with the rows and the
steps of a walk, before those are drawn or put into words.

**Times and slack**
- A task that has dates starts just when its last predecessor ends, and takes its number of days.
- A task on a circle of predecessors, or waiting for one, is given no times, and its plan then has
  no finish and no slack.
- The finish is when the last task ends. A task can be delayed by its slack without moving the
  finish, and not by a day more.
- If a current task takes longer and the plan is worked out afresh, the finish moves by just the
  days beyond that task's slack. It's critical exactly if one more day would move the finish, and
  with no finish, nothing is critical.

**The two plans, and their dates**
- A list that's accepted has no id twice. The lists are matched by id, in whatever order, and each
  task keeps its own duration, predecessors, times and slack in each plan that has it.
- Every task has a row, and so does the finish. The row has that task's name and its own dates in
  each plan, and no dates where the task has no times.
- Those dates are never on a weekend or a holiday, and skip no working day. From its first date to
  its last, a task has exactly its number of working days. A milestone falls on the last day of the
  work before it, or on the first working day if there is none.
- Plans are refused for their length only if the working days up to the year 9999 run out.

**A walk**
- Each task on a walk is a predecessor that ends just as the task before it on the walk starts.
  Any such predecessor is a branch that the walk can take, unless it leads to another one.
- A tie's first branch has the lowest count of days on new links, of all the predecessors that tie.
  That those counts are the days that each walk really shows is only tested.
- A step's own days are exactly the change in its task's duration, or all of it for a new task.
- From any step whose task has dates in both plans, the days gained and lost on the rest of the walk
  add up to exactly how far that task moved. Any other step has no change in its waiting. That
  leaves only one way to share out the days.
- A change in waiting is shared out in full among its reasons. A reason for less waiting names a
  predecessor that originally held the task up, and a link is only called dropped if it was.
- No reason for less waiting gets more days than it can have given. A shortened path gets no more
  than its predecessor ends earlier, a dropped link no more than it would cost to put back, and slack
  no more than the work that used it is late. For a removed predecessor, the first two limits are
  only tested. There's no limit on a link to one that a circle now holds up.
- More waiting is always called a new link. That there really is a new link is only tested, and it
  can get more days than dropping it now would save (see NOTES.md).

## What's checked as it runs
- Every task that no circle holds up has dates, and a walk goes all the way back to the start. The
  proofs above count on these checks, which would stop the program rather than let it go on.
- The program is only allowed to read the files on its command line, and can't change any.

## What's only tested
src/projects.tests generates projects, each with its two lists shuffled apart, nested phases, a
calendar of its own and sometimes circles. It also has a slow model, which lives through a plan a
date at a time. Most of what's proved is compared with that model too, and so are these:
- Reading well-formed files, which phase a row is under, and the phases' dates.
- The dates and the slip that a row shows in words, and each reason on a walk.
- Which steps name a new predecessor, and the days that each branch of a tie blames on new links.
- The painted chart, cell by cell, at each zoom and after panning, folding or walking: the axis,
  the bars, the shadows, the milestones, the days off and which bars are red. That test uses
  terminals of 70 to 99 columns, and up to nine tasks.

These have generated tests of their own: naming the circles, keeping the selected row on a screen of
any size, fitting 36 years in 80 columns, showing a step's reasons whole at 80 by 24 and its bars from
40 by 14 up, returning from a walk, and not blaming the finish on a milestone that no work waits for.
Mistakes in the files, the order of branches that blame equally, the wording of a walk and what each
key does have examples. test/run.stet also runs the built program on the example and on 50,000
tasks, and allows `w` a second on plans of many shapes, with thousands of tasks.
