# Notes

## Open questions
- **Does an overlap lessen what a removed task's duration added?** For now it doesn't, just as a new
  task counts whole and its lag apart. So `a 10; x 5 a; m 0 x-2` → `a 10; m 0` gives "-8 link
  dropped at M, -5 X removed", and not -10 and -3.
- **Are two alike headings a mistake if the program reads neither?** For now, "Cost code" and
  "cost_code" are both ignored, so that no list stops opening over columns that don't matter. Two
  that differ only in case or in the spaces around them, such as "Owner" and "owner", are refused.

## Rules that must always hold
1. No work is put on a weekend or a listed holiday, and no working day is skipped.
2. No task starts before the project does, or before any of its links or its date allows. Nor does
   it wait longer than they require.
3. A task is critical exactly if putting the whole of it off a day would delay the finish. Its slack
   is exactly the number of working days that it can be put off without doing so.
4. Circular predecessors are named. No date is invented for them, or for anything that waits for
   them, and every other task has its dates.
5. On every branch, a walk visits only what determines the date, and the days that were gained and
   lost on it add up to exactly how far that date moved, by cause and by phase.
6. The viewer never changes a file.
7. A step says "B is a new predecessor." exactly where its task is in both plans and didn't
   originally list the next step's task, B, whatever its days. The finish never says so.
8. From a tie back, no other branch blames fewer days on new or changed links and dates than the one
   first shown. Days gained count for nothing. The count runs from that step to the walk's end, even
   if the step's task is new, and follows later ties by the same rule.
9. Every predecessor that ties is a branch, or is reached through a tied milestone. A date that ties
   with a predecessor is a branch too.
10. In the summary by phase, an outermost phase's figure is exactly the days of the steps that are
    under it now, at any depth, on the branch that's shown. The exception is the days that a removed
    task takes, which count under its original outermost phase.
11. `p` changes only the summary. The steps, their reasons and the selection stay as they were.
12. No removed task takes more days on a walk than it lasted.

## Other rules
- Both plans share one calendar, so a holiday that is added later moves the original plan too.
- A milestone falls on the working day before a task with its links would start, but never before
  its own date. With nothing to wait for, it's "at the start of" the first working day, which is one
  day earlier than the end of that same day. A milestone that's dated on the first working day stays
  at the start of it too, so moving its date on to the second day costs two days.
- A lag, like a task, can be at most 3,652,425 days long, which is 10,000 years. So can an overlap.
- "Now" and "Was" give a date as it was entered, and then the links, as in `a bFS+2 cSS`. If a task
  has a date, a lag or an `SS` link, each may take a second line, where the terminal has room.
- The project's finish is the first row, and can be walked back from like any milestone. A walk can
  also start from a task, or from a phase, where it takes the task that ends last.
- Slack is measured against the finish of the current plan. If that plan has a circle anywhere, the
  finish and all slack are unknown, and no task is called critical.
- A phase's bar and shadow span the rows that are under it now. It has no dates in a plan where one
  of those has none. A removed task is listed after the others of its original phase.
- A step of a walk shows the change in the task's own duration, which is all of it for a new task,
  the change in the link or date that sets its start, and the change in its waiting: slack used, a
  new link or date, a dropped or eased one, removed work, or a shortened path. A step that's reached
  by an `SS` link explains its task's start, so the duration counts for nothing there.
- A changed link on the walk is measured on its predecessor's original dates. If either task is new,
  the lag counts whole, and a new link between old tasks includes its lag.
- A walk ends at a date if that sets the step's start, even on the first working day. A changed date
  is measured by the start that it allows. A milestone waits for the end of its date, so a task that
  keeps its date and becomes a milestone shows "+1 date changed", and its reasons say why.
- A date before the project's start is measured from the start. One that goes from a week before the
  start to a week after it shows "+5 date changed".
- A new date gets the extra waiting of the nearest step whose task had dates in the original plan.
  Those days are shown on the date's own step.
- A new link is measured by when the linked work originally ended, so that a shortened task keeps
  its credit. If B now waits for A, and A is cut from 10 days to 2, the link gets +10 and A gets -8.
- The summary names both ends of a new link, as in "+10 new link from A to B", and marks slack used
  at a step with a new predecessor, as in "-6 slack used at M (now after B)". `n` stops at any step
  that has a cause in the summary. A new predecessor alone isn't one, nor is a change worth no days.
- Less waiting is shared out in this order. If every link or date that originally held the task up
  has been dropped or eased, the one that would cost most to put back gets those days, or all of
  them if its predecessor has no dates. A link is eased if, on the current dates, it allows an
  earlier start than it would have. A shortened path gets the days by which both that predecessor
  and the task are earlier. The rest is slack used. A removed predecessor counts as running when it
  would if all the removed tasks were put back.
- The days that removed tasks take come out of the dropped link's first, then out of slack, and last
  out of a shortened path. At a tie, their chain begins with the one that would cost most to put
  back, and otherwise takes the one that's listed first.
- If a removed task held up several steps of a walk, the earliest step has the first call on its
  days, and the summary lists it once. Where a step has several, their names end its reasons.
- `t` takes a tie's branches in order of the days that they blame on new or changed links and dates.
  The lag to or from a new task isn't counted. Among equals, the predecessor that originally ended
  last comes first, and a date comes last.
- The work that leads to a tied milestone is reached through that milestone, and isn't a branch of
  its own, unless that would blame fewer of those days than any other predecessor. Both are also
  branches if the milestone didn't set the original date, and its link to that work is new or has
  lost days to a change. The milestone then comes last among equals, as does any milestone that
  waits for it. Work only leads to a milestone if it sets that milestone's date, by the same kind of
  link as it ties by.
- On a walk, the headline gets up to three lines, the summary of the causes two, and a step's
  reasons six. The chart gives up the room, and what still doesn't fit ends in an ellipsis. But from
  40 columns by 14 lines up, the axis and both lines of the selected step always show: the longest
  of the three gives up a line until they do, and the upper one if two are as long.
- The summary by phase has the lines that the summary by cause would, so that `p` moves nothing
  else. If it needs a second one, it takes that from the chart, but never from the headline or the
  reasons.
- The summary by phase puts the largest figure first, whatever its sign, and equal sizes keep the
  chart's order. A phase that comes to 0 is left out. "Lost" and "gained" total the figures, so they
  can be less than by cause. With no figures, it reads "No phase gained or lost days overall".
- On a walk from a phase, "No total" goes by the task that the walk starts at, as the headline does.
  A step with no original dates still shows any change in its own duration, link or date.
- The figure for "outside any phase" counts toward "Lost" or "gained", and comes last among figures
  of its size.
- The program starts with the summary by cause. Her choice by `p` lasts through later steps and
  later walks. Outside a walk, `p` does nothing.
- Both the zoom and her hand fold phases, and her hand wins. The zoom of quarters folds inner
  phases, and that of years or any wider folds all. A phase that she folds or opens, or that opens
  to show a row she went to, stays that way until she presses `f`, on the chart or on a walk.
- Beyond years are the zooms of two years and of decades, which label only the even years and every
  tenth year. The opening view and `f` use them only if a closer zoom can't show the whole project.
- Circles that share a task are named together, as one ring and a list of the other tasks.
- An id is one word, and its case matters. Predecessors are separated by spaces, commas or
  semicolons, and one that isn't in its list is a mistake. An empty name shows as the id.
- In a cell, a line break or any run of white space reads as one space.
- A list with no tasks is refused, and so is a plan that would run past the year 9999.
