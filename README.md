# Project slippage chart

This program tells a project's manager why her finish date moved. She gives it the original task
list, the current one and a working calendar. It works out both schedules, draws the original as a
shadow beneath each bar, and traces any date back to the tasks that gained or lost days. It runs in
a terminal, and never changes her files.

## Find out why a date moved
The example is a plan to build a library. Build the program and open the example from this folder.

    stet build
    tmp/main example/original.csv example/current.csv example/calendar.txt

In a terminal of 80 columns by 24 lines, the chart begins like this. Each row has its current dates
above and its original ones below, and "Slip" is how many working days later it now ends.

    Project finish: Tue 25 May 2027, 20 working days late (was Mon 26 Apr 2027)
     Zoom: years                    │
     Row 1 of 7                Slip │2026        2027         2028        2029
      Project finish            +20 │╌╌╌╌╌╌╌╌╌╌╌╌╌╌╌╌╌◆ 25 May┊           ┊
      milestone, critical           │┊           ┊   ◇ 26 Apr ┊           ┊
    ▸ Design                     +4 │┊ ▄▄▄▄◆     ┊            ┊           ┊
      6 tasks, 3 critical           │┊ ▀▀▀▀◇     ┊            ┊           ┊

Press `w` to ask why. This starts a *walk*, which goes back through the tasks that set the selected
date, a step for each, as far as the project's start or a fixed date. Its summary lists the causes,
the largest first.

    Lost 37, gained 17: +22 Planning permission, -10 slack used at Contract signed,
    +9 Remove asbestos, +6 Piling, -4 Put up the frame, -3 slack used at Put up the…

Press `n` to go to the next task that gained or lost days. After five presses, you reach the largest
cause, and its reasons are below the chart.

    Planning permission [planning] · 22 working days late · critical
    Now  Thu 7 May 2026 to Mon 3 Aug 2026, 62 days, after consult
    Was  Thu 7 May 2026 to Thu 2 Jul 2026, 40 days, after consult
    Lost 22 days by taking 62 instead of 40.

Press `p` to sum up the same days by outermost phase.

    Lost 20, gained 0, by phase: +12 Approvals, +8 Build

Esc returns to the chart, and `q` quits.

| Key | What it does |
|-|-|
| Arrows, PgUp, PgDn, Home, End | Select a row, and pan through time. |
| `+` `-` `f` | Zoom between days and decades, or fit the whole project. |
| Space, `c`, `e` | Fold or open a phase, fold all, or open all. |
| `m` `M` | Go to the next or the previous milestone. |
| `w` `n` `p` | Walk back a step, skip to the next change, or switch the summary. |
| `t` | Take the next branch, where several links or dates tie for a task's start. |
| Enter, Esc | Leave a walk at the selected task, or where it began. |
| `o` `?` `q` | List any circular predecessors, show the help, or quit. |

| Cause | What it means |
|-|-|
| +6 Piling | The task takes longer, or is new. |
| -5 A removed | A task that held this one up is no longer in the plan. |
| -10 slack used | What the task now waits for originally had days to spare. |
| -2 path shortened | What the task originally waited for is now earlier. |
| +4 new link, -4 link dropped | The task has gained or lost a predecessor. |
| +3 link changed, +3 lag | A link's kind or lag changed, or a new task came with a lag. |
| +8 date changed, +5 new date | A `not_before` date was moved, removed or added. |

## Write your own files
Each task list is a CSV file in UTF-8, and the two lists' tasks are matched by `id`.

    phase,id,name,days,predecessors,not_before
    Build > Shell,slab,Ground slab,10,,
    Build > Shell,frame,Frame,20,slab+5,2027-03-01
    Build > Shell,wiring,Wiring,25,frameSS+3,
    Build,tight,Weathertight,0,frame wiring,

- `days` is in whole working days, and a milestone has 0.
- `phase` is optional, and `>` nests one phase in another.
- `not_before` is optional too, and is the task's earliest date. A day off means the next working
  day, and a date before the project's start holds nothing up.
- Headings are matched regardless of case, spaces, hyphens and underscores, so "Not before" will do.
  Two headings for one column are a mistake, and other columns are ignored.
- `predecessors` lists ids, each of which may have one of the endings below. Any other ending is a
  mistake, and so are two different links to one predecessor.

| Link | The task can start |
|-|-|
| `a` or `aFS` | when A has ended |
| `a+2` or `aFS+2` | 2 days after A has ended |
| `a-3` or `aFS-3` | 3 days before A ends |
| `aSS` | when A starts |
| `aSS+3` | 3 days after A starts |

The calendar gives the start date and the holidays. Saturdays and Sundays are always off.

    start 2026-03-02
    holiday 2026-05-04
    holiday 2026-12-24 to 2027-01-01  # Site shutdown

The program reports a mistake in a file with its line, and exits with 1. If tasks wait for each
other in a circle, by any kind of link, it names them and gives them no dates.

## Limits
A task that's split or given a new id counts as **removed**, and what replaces it as new. The
program doesn't guess which replaced which. If A's 10 days are split into X and Y, the walk has "-10
A removed, +5 Y, +5 X", which comes to nothing for their phase. The total is always right, but
replanning can still move days between phases:
- If a date or a task that's still there tied with the removed one, the removed one takes nothing.
- If the next step is a predecessor that the step always had, and now ends later, that's slack used.
- If the removed task didn't hold the step up, it takes nothing, and its replacement counts whole.
- A lag, an overlap or a date on the removed tasks isn't matched with one on the new tasks.
- At a tie, the chain of removed tasks that's followed may not be the one that was replaced.

These can mislead a meeting too:
- **An id such as `1-2` looks like an overlap.** It means that task while the list has it. If the
  task is removed, a link that's left behind silently means 2 days before task 1 ends.
- **A lag can't have a decimal comma.** If the ids are numbers, `1+1,5` is read as a lag of 1 after
  task 1, and a link to task 5.
- **A walk from a phase explains the task that ends last,** or at a tie the one that's listed last.
  That task may have slipped more or less than the phase did.
- **A new date can hide a gain.** If a task is held back to its old start after earlier work was
  cut, the walk stops at that date, and says that nothing gained or lost a day.
- **Undoing a cause may not save all of its days.** That's so for a new or changed link, and at a
  tie, undoing one may save none.

Two small bugs are still open:
- On a narrow terminal, a heading overwrites the count of rows or steps, as in "Row 5 of 3Slip".
- If a task becomes a milestone that's dated on the first working day, its reasons say "the end of"
  that day where they should say the start. The days are right.

NOTES.md has the exact rules.

## What's proved
The proofs begin with the tasks and the calendar as they were read. They end with the rows, a walk's
steps and its figures by phase.

**Dates and slack**
- No list with an id twice is accepted. Every task has a row, with its own name and its own dates in
  each plan, whatever the order of the lists.
- A task that has dates starts as soon as its links, its date and the project's start allow, and
  takes exactly its number of working days. No date is on a weekend or a holiday, and no working day
  is skipped. A milestone falls on the working day before a task in its place would start, or on the
  first one.
- A task on a circle, or waiting for one, has no dates. Its plan then has no finish, no slack and no
  critical task.
- The finish is when the last task ends. Putting a task off moves it by just the days beyond that
  task's slack, so a task is critical exactly if a day's delay would move the finish.
- Plans are refused for their length only if the working days up to the year 9999 run out.

**A walk**
- Each step's link or date sets its task's start, and a walk stops only at a date or at the
  project's start.
- A tie's list of branches has every link and date that ties, except links to work that also sets
  the date of a tied milestone. It begins with one that the program counts as blaming the fewest
  days on new or changed links and dates.
- A step has exactly the change in its task's duration, which is all of it for a new task and
  nothing after an `SS` link, and exactly the change in its link or date. The rest of its days are a
  change in its waiting. A task with no original dates has none of those, except that its new date
  gets the extra waiting of the nearest task that had dates.
- From any step whose task has dates in both plans, the days from there back add up to exactly how
  far that task's end moved, or its start after an `SS` link.
- A change in waiting is shared out in full among a step's reasons and its removed tasks. More
  waiting is called a new link, or a new date at a step that ends at its date.
- A reason for less waiting names something that originally held the task up. A link or a date is
  only called dropped or changed there if it was, and if all others that held the task up were too.
- Slack gets no more days than the delay that used it, and an eased date no more than it would cost
  to put back. If a predecessor still has dates, a dropped or eased link to it gets no more than it
  would cost to put back, and its shortened path no more than it's earlier.
- Only removed tasks are credited as removed, and none with more days on a walk than it lasted. They
  only take days of less waiting, from a step that nothing else held up.
- Each outermost phase has one figure, unless that's 0, and so does what's outside any phase. It's
  exactly the days of the steps under it, except that a removed task's days go to its own phase. The
  figures come largest first, and add up to the whole walk.

The proofs count on two checks that stop the program if they fail: every task that no circle holds
up has dates, and a walk goes all the way back. The program is also only allowed to read the files
on its command line, and can't change any.

## What's only tested
Generated projects are compared with slow models of their dates (src/projects.tests) and of a walk's
causes (src/walks.tests). The projects have shuffled lists, nested phases, holidays and circles,
with or without lags, `SS` links and dates. They test these:
- Well-formed files are read correctly, each row is under its phase, and each phase has its dates.
- The chart is right cell by cell, for up to nine tasks in 70 to 99 columns, and so are the dates
  and the slip that a row gives in words.
- Each cause has the right name, a new link, date or predecessor really is new, and a walk has no
  total just where a circle hides it.
- The count that orders a tie matches the days that the walk shows. A walk takes the first branch,
  and can reach the work behind a tied milestone.
- The right removed tasks take days, and each takes the right number. A link to one, or the path
  behind it, gets no more days than it can have given.
- The summary by phase is right word for word, on the branch that's shown.
- With plain links, the finish isn't blamed on a milestone that no work waits for, and no phase is
  blamed for a split.

Other generated tests cover naming the circles, spelling the headings, fitting the screen, and the
keys that zoom, pan, switch the summary and leave a walk. Examples cover mistakes in the files, the
wording, the order of branches that blame equally, and what `t` and each other key does. Lastly,
test/run.stet runs the built program on the library and on 50,000 tasks, and allows `w` a second on
plans of many shapes.
