# Notes

## Open questions
- **Should a tie at a new task count the link that the walk came in by?** With plans written as "id
  days predecessors", take `a 10; b 4; m 0 b` → `a 10; b 10; n 1 a b; m 0 n`. From N back, neither
  branch blames a new link, so A comes first, and M then shows "+6 new link from N to M". After `t` at
  N, those days go to B. Rule 8 counts only from the tie back, so that's what the walk does.

## Rules that must always hold
1. No work is put on a weekend or a listed holiday, and no working day is skipped.
2. A task starts as soon as all of its predecessors have ended, and never before.
3. A task is called critical only if delaying it a day would delay the finish. Its slack is exactly
   the number of working days that it can be delayed without doing so.
4. Circular predecessors are named. No date is invented for them, or for anything that waits for
   them, and every other task has its dates.
5. On every branch, a walk visits only tasks that determine the date, and the days that they gained
   and lost add up to exactly how far it moved.
6. The viewer never changes a file.
7. A step says "B is a new predecessor." exactly where its task is in both plans and didn't
   originally list the next step's task, B, whatever its days. The finish never says so.
8. From a tie back, no other branch blames fewer days on new links than the one first shown. The
   count runs from that step to the start, and follows later ties by the same rule.

## Other rules
- Both plans share one calendar. A late start has to be entered as a task that the others wait for,
  and a holiday that is added later moves the original plan too.
- There's one kind of link, with no lags, overlaps or fixed dates.
- A milestone falls on the last day of the work that leads to it. With no work before it, it's "at
  the start of" the first working day, which is one day earlier than the end of that same day.
- The project's finish is the first row, and can be walked back from like any milestone. A walk can
  also start from a task, or from a phase, where it takes the task that ends last.
- Slack is measured against the finish of the current plan. If that plan has a circle anywhere, the
  finish and all slack are unknown, and no task is called critical.
- A phase's bar and shadow span the rows that are under it now. It has no dates in a plan where one
  of those has none. A removed task is listed after the others of its original phase.
- A step of a walk shows the change in the task's own duration, which is all of it for a new task,
  and the change in its waiting: slack used, a new link, a dropped link or a shortened path.
- A new link is measured by when the linked work originally ended, so that a shortened task keeps
  its credit. If B now waits for A, and A is cut from 10 days to 2, the link gets +10 and A gets -8.
- The summary names both ends of a new link, as in "+10 new link from A to B", and marks slack used
  at a step with a new predecessor, as in "-6 slack used at M (now after B)". A new predecessor alone
  isn't a change that `n` stops at.
- Less waiting is shared out in this order. If nothing that originally held the task up is still its
  predecessor, the dropped link gets the days that it would cost to put back, or all of them if that
  predecessor has no dates. A shortened path gets the days by which both that predecessor ends
  earlier and the task starts earlier. The rest is slack used. A removed predecessor counts as ending
  when it would if all the removed tasks were put back.
- `t` takes a tie's branches in order of the days that they blame on new links. Among equals, the
  predecessor that originally ended last comes first.
- The work that leads to a tied milestone is reached through that milestone, and isn't a branch of
  its own, unless that would blame fewer days on new links than any other branch. Both are also
  branches if the milestone didn't set the original date and its link to that work is new. The
  milestone then comes last among equals, as does any milestone that waits for it.
- On a walk, the headline gets up to three lines, the summary of the causes two, and a step's reasons
  six. The chart gives up the room, and what still doesn't fit ends in an ellipsis. But from 40
  columns by 14 lines up, the axis and both lines of the selected step always show: the longest of
  the three gives up a line until they do, and the upper one if two are as long.
- Both the zoom and her hand fold phases, and her hand wins. The zoom of quarters folds inner phases,
  and that of years or any wider folds all. A phase that she folds or opens, or that opens to show a
  row she went to, stays that way until she presses `f`.
- Beyond years are the zooms of two years and of decades, which label only the even years and every
  tenth year. The opening view and `f` use them only if a closer zoom can't show the whole project.
- Circles that share a task are named together, as one ring and a list of the other tasks.
- An id is one word, and its case matters. Predecessors are separated by spaces, commas or
  semicolons, and one that isn't in its list is a mistake. An empty name shows as the id.
- In a cell, a line break or any run of white space reads as one space.
- A list with no tasks is refused, and so is a plan that would run past the year 9999.
