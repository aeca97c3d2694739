# Project slippage chart

A read-only schedule chart for the terminal. It works out the dates of a project's original and
current task lists, draws the original as a shadow beneath each bar, and traces a late milestone to
its causes.

    stet build
    tmp/main example/original.csv example/current.csv example/calendar.txt

The example is a library that opens 20 working days late. Press `w` to see why, and then `n` to skip
to each task that gained or lost days.

| Key | What it does |
|-|-|
| Arrows, PgUp, PgDn, Home, End | Select a row, and pan through time |
| `+` `-` `f` | Zoom between days and decades, or fit the whole project, also on a walk |
| Space, `c`, `e` | Fold or open a phase, fold all, open all |
| `m` `M` | Go to the next or the previous milestone |
| `w` | Why this date? Walk back from the selected row, a task for each press |
| `n` `t` Enter Esc | On a walk: next change, other branch of a tie, leave at this task, leave |
| `p` | On a walk: sum it up by phase, or by cause again |
| `o` | List the circular predecessors |
| `?` `q` | Help, quit |

At 80 columns, the opening view and `f` show all of both plans for up to 36 years. A longer project
needs a wider terminal, or panning.

Where several predecessors tie for a task's start, a walk first takes the branch that blames the
fewest days on new or changed links and dates. Days that a change gained count for nothing. It
counts from that step back, and follows later ties by the same rule. Another branch may explain the
date equally well, and `t` shows each in turn. A date that ties with a predecessor is a branch too,
and comes last among equals.

A phase's shadow, its "Was" and its slip are those of the tasks that are under it now. So if a task
has moved between phases, they may differ from that phase's dates in the original plan.

## The files
A task list is CSV in UTF-8. The two lists' tasks are matched by `id`. `days` is in whole working
days, and a milestone has 0. `phase` and `not_before` are optional, and `>` nests one phase in
another. Headings are matched regardless of case, spaces, hyphens and underscores, so "Not before"
will do. Two headings for one column are a mistake. Other columns are ignored.

    phase,id,name,days,predecessors,not_before
    Build > Shell,slab,Ground slab,10,,
    Build > Shell,frame,Frame,20,slab+5,2027-03-01
    Build > Shell,wiring,Wiring,25,frameSS+3,
    Build,tight,Weathertight,0,frame wiring,

A predecessor may be followed by `FS` or `SS`, by a signed lag in whole working days, or by both.

| Link | The task can start |
|-|-|
| `a` or `aFS` | when A has ended |
| `a+2` or `aFS+2` | 2 days after A has ended |
| `a-3` or `aFS-3` | 3 days before A ends |
| `aSS` | when A starts |
| `aSS+3` | 3 days after A starts |

Finish-to-finish and start-to-finish links aren't supported. Any other ending is a mistake, and so
are two different links to one predecessor. A word that is an id means that task. Otherwise, it's
read as the longest id that leaves a valid ending, so if there's a task `a-2`, then `a-2+1` is a day
after that one, and `aFS-2` overlaps `a`. Any link can form a circle.

`not_before` is a date such as 2027-03-01, or nothing. A day off means the next working day, and a
date before the project's start holds nothing up.

The calendar gives the start date and the holidays. Saturdays and Sundays are always off.

    start 2026-03-02
    holiday 2026-05-04
    holiday 2026-12-24 to 2027-01-01  # Site shutdown

A mistake in a file is reported with its line, and the program exits with 1.

## Dates, slack and causes
A task starts as soon as its links and its date allow, and never before the project does. A
milestone falls on the working day before a task with its links would start, but never before its
own date. "Now" and "Was", below the chart, show each plan's date, kinds and lags.

Slack is about putting off the whole task. So a task that another starts alongside can be critical,
though taking longer would cost nothing.

A walk follows whatever sets each task's start, and ends at the project's start or at a date. A step
that's reached by an `SS` link explains that task's start, so its duration counts for nothing.
Besides durations, slack, shortened paths and new or dropped links, the summary has these causes.
`n` stops at them, and the step's reasons give the link or the date in each plan.

| Cause | What happened |
|-|-|
| +3 link changed from A to B | The link's kind or lag changed. That's measured on A's original dates. |
| +3 lag from A to N | One of the two tasks is new, so the lag counts whole. A new link between old tasks includes its lag instead. |
| +8 date changed at B | The walk ends at B's date, which moved by that many working days. |
| +5 new date at D | The walk ends at a date that the original lacked. It gets the extra waiting of the nearest task that's in both plans. |

An eased link, or an eased or removed date, may have held a task up and no longer be on the walk.
Like a dropped link, it then gets the days that it would cost to put it back, as "link changed" or
"date changed".

On a walk, `p` switches the summary to one figure for each outermost phase, the largest first. For
the library, that's "Lost 20, gained 0, by phase: +12 Approvals, +8 Build". A figure is the sum of
"Days lost" over the steps that are under that phase now, on the branch that's shown. But the days
that a removed task takes go to its original outermost phase. The finish and any tasks with no phase
share a figure, called "outside any phase". A figure of 0 is left out. The choice lasts through
later walks.

If the row that a walk starts from has no original date, and a circle left any of its steps without
original dates, both summaries begin "No total (the original has a circle)". Any causes or figures
follow. On any walk, such a step is never called unchanged, and says that it can't be compared.

### Removed tasks
A task that's split or given a new id counts as removed, and what replaces it as new. The program
doesn't guess which replaced which. If A's 10 days are split into X and Y, the walk has "-10 A
removed, +5 Y, +5 X", which comes to nothing for their phase.
- Where only removed tasks originally held a step up, they take its days of less waiting. The
  nearest goes first, then any removed task that held that one up, and so on. At a tie, one chain is
  followed.
- None takes more than its duration originally added. That's nothing behind an `SS` link, and never
  more than it lasted, even if it held up several steps of the walk.
- If the next step is a predecessor that this step always had, they take only days that would
  otherwise be "link dropped". The finish always had every task that's in both plans.
- Days left over go to the dropped link, a shortened path or slack. The step's "Days lost" is the
  same either way. The summary and the step's reasons name each removed task that takes days, as far
  as they have room.

So replanning can still move days between phases, though the total stays right:
- If a date or a task that's still there tied with the removed one, the removed one takes nothing.
- If the next step is a predecessor that the step always had, and now ends later, that's slack used.
- If the removed task didn't hold the step up, it takes nothing, and its replacement counts whole.
- A lag, an overlap or a date on the removed tasks isn't matched with one on the new tasks.
- At a tie, the chain that's followed may not be the one that the walk's new tasks replaced.

## What's proved
The proofs begin with the tasks and the calendar as they were read. They end with the rows, a walk's
steps and its figures by phase. Reading the files, drawing, wording and what the keys do are only
tested.

**Starts and slack**
- A task that has dates starts as soon as its links, its date and the project's start all allow, and
  takes its number of days.
- A task's date lets it start on that day or later, and never earlier.
- A task on a circle of predecessors, or waiting for one, is given no dates. Its plan then has no
  finish and no slack, and no critical task.
- The finish is when the last task ends. If a current task is put off, the finish moves by just the
  days beyond that task's slack. So it's critical exactly if putting it off a day would move the
  finish.

**The two plans, and their dates**
- A list that's accepted has no id twice. The lists are matched by id, in whatever order, and each
  task keeps its own duration, links, date, start and slack in each plan that has it.
- Every task has a row, and so does the finish. The row has that task's name, and its own dates in
  each plan that gives it any.
- Those dates are never on a weekend or a holiday, and skip no working day. From its first date to
  its last, a task has exactly its number of working days. A milestone falls on the working day
  before a task in its place would start, or on the first working day if there is none.
- Plans are refused for their length only if the working days up to the year 9999 run out.

**Where a walk goes**
- Each step's link or date is one that sets its task's start. A walk follows each such link back to
  the predecessor, and stops only at a date or at the project's start.
- A tie's list of branches has every link and date that ties, except links to work that also sets
  the date of a tied milestone. That a walk reaches that work through the milestone is only tested.
- That list begins with a branch that has the lowest count of days lost to new or changed links and
  dates. That the count matches the days that the walk shows is only tested.
- It's also only tested that a walk begins with the first branch in the list, and that `t` reaches
  the others.

**A walk's days**
- A step's own days are exactly the change in its task's duration, or all of it for a new task, or
  none after an `SS` link. Its days for a changed link, a lag or a changed date are exactly those in
  the table above, with a date measured by the start that it allows (see NOTES.md). Which of those
  three they're called is only tested.
- From any step whose task has dates in both plans, the days gained and lost from there back add up
  to exactly how far that task's end moved, or its start after an `SS` link.
- The rest of a step's days are a change in how long it waits, and are shared out in full among its
  reasons. A task with no original dates has no such days, except that its new date gets just the
  extra waiting of the nearest task that had dates.
- Besides removed tasks, a reason for less waiting names a link or a date that originally held the
  task up, or the project's start. A link or a date is only called dropped or changed there if it
  was, and if all others that held the task up were too.
- No reason for less waiting gets more days than it can have given. A shortened path gets no more
  than its predecessor is earlier, a dropped or eased link or date no more than it would cost to put
  back, and slack no more than the delay that used it. For a removed predecessor, the first two
  limits are only tested. There's no limit on a link to one that a circle now holds up.
- Over a whole walk, no removed task takes more days than it lasted, and no other task takes any.
  They only take a step's days of less waiting, and only where nothing but removed tasks held it up.
  Which of them take days, and how many within those limits, is only tested.
- More waiting is always called a new link, or a new date at a step that ends at its date. That
  there really is a new one is only tested.

It isn't proved that a cause of lost days made the date any later. A new or changed link can get
more days than undoing it would save, and at a tie, undoing it may save none.

**The summary by phase**
- An outermost phase's figure is exactly the days of the walk's steps under it, except that a
  removed task's days count under its own phase. The same goes for what's outside any phase. Each
  has one figure, or none if that would be 0.
- The figures come largest first, and add up to the days of the whole walk. The order of equal
  sizes, "Lost" and "gained", and that the figures follow the branch that's shown are only tested.

## What's checked as it runs
- Every task that no circle holds up has dates, and a walk goes all the way back to the start or to
  a date. The proofs above count on these checks, which would stop the program rather than let it go
  on.
- The program is only allowed to read the files on its command line, and can't change any.

## What's only tested
src/projects.tests generates projects, each with its two lists shuffled apart, nested phases, a
calendar of its own and sometimes circles, with or without lags, `SS` links and dates. It also has a
slow model, which counts out the dates a day at a time, and src/walks.tests has one of a walk's
causes. Most of what's proved is compared with those models too, and so are these:
- Reading well-formed files, which phase a row is under, and the phases' dates.
- The dates and the slip that a row shows in words, and each reason on a walk.
- Which steps name a new predecessor, and the days that each branch of a tie blames on new or
  changed links and dates.
- That tied work is a branch of its own, if the milestones in front of it were only moved onto it.
- The summary by phase, word for word, on several branches of each tie.
- Which walks have no total, and which steps can't be compared.
- The days that each removed task takes, also where most tasks have new ids.
- The painted chart, cell by cell, at each zoom and after panning, folding or walking: the axis,
  the bars, the shadows, the milestones, the days off and which bars are red. That test uses
  terminals of 70 to 99 columns, and up to nine tasks.

These have generated tests of their own: naming the circles, keeping the selected row on a screen of
any size, fitting 36 years in 80 columns, showing a step's reasons whole at 80 by 24 and its bars
from 40 by 14 up, `p` changing only the summary, zooming and panning on a walk, returning from one,
and any spelling of the headings. So do two rules for plans with plain links: the finish isn't
blamed on a milestone that no work waits for, and no phase is blamed for a split. Mistakes in the
files, ids that look like links, the order of branches that blame equally, the wording of a walk and
of "Now" and "Was", and what each key does have examples.
test/run.stet also runs the built program on the example and on 50,000 tasks, and allows `w` a
second on plans of many shapes, with thousands of tasks.
