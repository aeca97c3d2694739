# Notes

## Open questions
- **Is one calendar enough?** The spec speaks of "a working calendar", so both plans share its start
  date and its holidays. A late start has to be entered as a task that the others wait for, and a
  holiday that is added later moves the original plan too.
- **Are there other kinds of link?** The spec names only predecessors, so a task starts when all of
  them have ended. There are no lags, overlaps or fixed dates.
- **Who collapses the phases?** "Collapsing phases as she zooms out" could mean her or the program,
  so both do, and her choice wins.

## Rules that must always hold
1. No work is put on a weekend or a listed holiday, and no working day is skipped.
2. A task starts as soon as all of its predecessors have ended, and never before.
3. A task is called critical only if delaying it a day would delay the finish. Its slack is exactly
   the number of working days that it can be delayed without doing so.
4. Circular predecessors are named. No date is invented for them, or for anything that waits for
   them, and every other task has its dates.
5. A walk back from a milestone visits only tasks that determine its date, and the days that they
   gained and lost add up to exactly how far it moved.
6. The viewer never changes a file.
