# Notes

## Rules that must always hold
1. No work is put on a weekend or a listed holiday, and no working day is skipped.
2. No task starts before the project does, or before any of its links or its date allows. Nor does
   it wait longer than they require.
3. A task is critical exactly if putting the whole of it off a day would delay the finish. Its slack
   is exactly the number of working days that it can be put off without doing so.
4. Circular predecessors are named. No date is invented for them, or for anything that waits for
   them, and every other task has its dates.
5. On every branch, a walk visits only what determines the date, and the days that were gained and
   lost on it add up to exactly how far that date moved, by cause and by phase.
6. The viewer never changes a file.
7. A step says "B is a new predecessor." exactly where its task is in both plans and didn't
   originally list the next step's task, B, whatever its days. The finish never says so.
8. Every date that ties is a branch, and every predecessor that ties is one or is reached through a
   tied milestone. No branch blames fewer days on new or changed links and dates than the one first
   shown. That count runs from the tie to the walk's end, even if the step's task is new, and
   follows later ties by the same rule. It leaves out days gained, and a new task's lags.
9. In the summary by phase, an outermost phase's figure is exactly the days of the steps that are
   under it now, at any depth, on the branch that's shown. The exception is the days that a removed
   task takes, which count under its original outermost phase. Switching to it by `p` changes only
   the summary, and not the steps, their reasons or the selection.
10. No removed task takes more days on a walk than it lasted.

## Other rules
### Files
- An id is one word, and its case matters. Predecessors are separated by spaces, commas or
  semicolons, and one that isn't in its list is a mistake. An empty name shows as the id.
- A predecessor that is an id means that task. Otherwise, it's read as the longest id that leaves a
  valid ending. So with a task `a-2`, `a-2+1` is a day after that one, and `aFS-2` overlaps `a`.
- In a cell, a line break or any run of white space reads as one space.
- Two headings that the program doesn't read may be alike, as "Cost code" and "cost_code" are. But
  two that differ only in case or in the spaces around them, as "Owner" and "owner" do, are refused.
- A lag, an overlap or a task can be at most 3,652,425 days long, which is 10,000 years. A list with
  no tasks is refused, and so is a plan that would run past the year 9999.

### Dates
- Both plans share one calendar, so a holiday that is added later moves the original plan too.
- A milestone falls on the working day before a task with its links would start, but never before
  its own date. With nothing to wait for, it's "at the start of" the first working day, which is one
  day earlier than the end of that same day. A milestone that's dated on the first working day is at
  the start of it too, so moving its date on to the second day costs two days.
- Slack is measured against the finish of the current plan. If that plan has a circle anywhere, the
  finish and all slack are unknown, and no task is called critical. A task that another starts
  alongside can be critical, though taking longer would cost nothing.
- Circles that share a task are named together, as one ring and a list of the other tasks.

### The chart
- A phase's bar, shadow, "Was" and slip are those of the rows that are under it now, even if a task
  has moved between phases. It has no dates in a plan where one of those has none. A removed task is
  listed after the others of its original phase.
- "Now" and "Was" give a date as it was entered, and then the links, as in `a bFS+2 cSS`. If a task
  has a date, a lag or an `SS` link, each may take a second line, where the terminal has room.
- Both the zoom and her hand fold phases, and her hand wins. The zoom of quarters folds inner
  phases, and that of years or any wider folds all. A phase that she folds or opens, or that opens
  to show a row she went to, stays that way until she presses `f`, on the chart or on a walk.
- Beyond years are the zooms of two years and of decades, which label only the even years and every
  tenth year. The opening view and `f` use them only if a closer zoom can't show the whole project.
  At 80 columns, they show all of both plans for up to 36 years.

### A walk
- **A step's days** are the change in its task's duration, in the link or date that sets its start,
  and in its waiting. A step that's reached by an `SS` link explains its task's start, so the
  duration counts for nothing there. `n` stops at any step that has a cause in the summary. A new
  predecessor alone isn't one, nor is a change worth no days. A step's reasons give a changed link
  or date as it is in each plan.
- **A link** is measured by when its predecessor originally ran, whether it's new or changed, so
  that a shortened task keeps its credit. If B now waits for A, and A is cut from 10 days to 2, the
  summary has "+10 new link from A to B, -8 A". A new link between old tasks includes its lag, but
  if either task is new, the lag counts whole as a cause of its own.
- **A date** ends the walk if it sets the step's start, even on the first working day. A changed one
  is measured by the start that it allows, and one before the project's start counts from the start.
  A milestone waits for the end of its date, so a task that keeps its date and becomes a milestone
  shows "+1 date changed", and its reasons say why. A new date gets the extra waiting of the nearest
  step whose task had dates in the original plan, and shows those days on its own step.
- **Less waiting** is shared out in this order.
  1. If every link or date that originally held the task up has been dropped or eased, the one that
     would cost most to put back gets that cost, or all the days if its predecessor has no dates. A
     link is eased if, on the current dates, it allows an earlier start than it would have. A
     removed predecessor counts as running when it would if all the removed tasks were put back.
     The days are called "link dropped", "link changed" or "date changed".
  2. A shortened path gets the days by which both that predecessor and the task are earlier.
  3. The rest is slack used. At a step with a new predecessor, the summary marks it, as in "-6 slack
     used at M (now after B)".
  4. Any days that removed tasks take come out of the dropped link's first, then out of slack, and
     last out of a shortened path. The step's "Days lost" is the same either way.
- **Removed tasks** take days from a step if nothing else originally held it up. The nearest goes
  first, then any removed task that held that one up, and so on. At a tie, their chain begins with
  the one that would cost most to put back, and otherwise takes the one that's listed first.
  - Each takes up to its duration, or nothing behind an `SS` link. An overlap doesn't lessen that,
    so `a 10; x 5 a; m 0 x-2` → `a 10; m 0` gives "-8 link dropped at M, -5 X removed".
  - If the next step is a predecessor that this step always had, they take only days that would
    otherwise be "link dropped". The finish always had every task that's in both plans.
  - If one held up several steps, the earliest step has the first call on its days, and the summary
    lists it once. Where a step has several, their names end its reasons, as far as there's room.
- **At a tie,** `t` takes the branches in order of the count in rule 8. Among equals, the
  predecessor that originally ended last comes first, and a date comes last. Work leads to a tied
  milestone if it sets that milestone's date, by the same kind of link as it ties by. It's then
  reached through the milestone, and is only a branch of its own in two cases:
  - It has a lower count than any other predecessor.
  - The milestone didn't set the original date, and its link to that work is new or has lost days to
    a change. The milestone then comes last among equals, as does any milestone that waits for it.
- **The summary by phase** puts the largest figure first, whatever its sign, and leaves out a figure
  of 0. Equal sizes keep the chart's order, with "outside any phase" last, which is shared by the
  finish and any tasks with no phase. "Lost" and "gained" total all the figures, so they can be less
  than by cause. With no figures, it reads "No phase gained or lost days overall". The program
  starts with the summary by cause, and her choice by `p` lasts through later steps and walks.
  Outside a walk, `p` does nothing.
- **With a circle in the original,** both summaries begin "No total (the original has a circle)" if
  the task that the walk starts at has no original date, and the circle left any step without one.
  Any causes or figures follow. On any walk, such a step shows any change in its own duration, link
  or date, and otherwise says that it can't be compared.
- **The words on the screen** get up to three lines for the headline, two for the summary and six
  for a step's reasons. The chart gives up the room, and what still doesn't fit ends in an ellipsis.
  But from 40 columns by 14 lines up, the axis and both lines of the selected step always show: the
  longest of the three gives up a line until they do, and the upper one if two are as long. The
  summary by phase has the lines that the summary by cause would. If it needs a second one, it takes
  that from the chart, but never from the headline or the reasons.
