# Reviews
Two of the bugs below are still open: the heading that overwrites a count on a narrow terminal, and
the reason that puts a milestone at the wrong end of the first working day. The others are mended.
The owner has settled all the questions, and README.md and NOTES.md have the rules as they are now.

## 7 January 2027, at cd8ea5b
Plans are written as in TICKET.md: "id days predecessors", original → current, with a phase before a
colon. The calendar starts on Mon 4 Jan 2027, with no holidays. All of it was seen in the built
program, at 80 by 24 unless it says otherwise.

### What was tried
- 1,000 random pairs of plans with lags, `SS` links, dates, holidays and nested phases, against a
  separate model. The dates, the slack and each walk's total agreed with it, and the figures by
  phase with the steps on the screen, also after `t`.
- 800 runs of random keys and resizes, from 1 by 1 up, with circles and wide names. None crashed.
- About 45 odd files: other separators, byte-order marks, quotes, short and long rows, doubled
  columns and headings, other encodings, control characters, and the years 0 and 9999. Also a link,
  a pipe and a folder in place of a file. Each was read or refused, with the gaps listed below.
- 50,000 tied tasks, 50,000 circles, 2,000 nested phases, 5,000 ties behind shared milestones and a
  task of 2,070,000 days. Neither opening nor any key took over 0.3 s.
- By hand: changed links and dates at ties, walks from phases, and a circle in the original only.

### Bugs
**1. A walk blames a changed link that moved nothing, and `t` can't get past it.**
- Input: `Build: a 10; Payments: m 0 aSS` → `Build: a 13; Payments: m 0 a`. A payment that was due
  when the work starts is now due when it ends, and nothing waits for it. Press `w` on the finish.
- Right: "Lost 3, gained 0: +3 A", and by phase "+3 Build". The finish is 3 days late with or
  without the change to M. The program gives that answer if M's link stays `aSS`, and also if M
  originally had no link. README.md says that the finish isn't blamed on a milestone that no work
  waits for, and the ticket in a6a152c called this wrong for a new link, as "the meeting would blame
  the wrong people". NOTES.md's rule on tied milestones makes its exceptions only for new links, so
  it has the same gap.
- Seen: "Lost 13, gained 10: -10 slack used at Project finish, +10 link changed from A to M, +3 A".
  No tie is mentioned, and `t` changes nothing. `p` puts the wrong phase first: "Lost 13, gained 10,
  by phase: +10 Payments, -10 outside any phase, +3 Build".
- It also happens with a lag, and at a task. With `a 10; m 0 a-5; b 5 a m` → `a 13; m 0 a; b 5 a m`,
  B's only walk has "Lost 8, gained 5: -5 slack used at B, +5 link changed from A to M, +3 A". B
  waits for A directly in both plans, so it should have "+3 A".

**2. On a narrow terminal, a heading overwrites the count of rows or steps.** This one is cosmetic.
- Input: 300 tasks with no phases, at 40 by 14, and Down four times.
- Right: "Row 5 of 301", or no count if it doesn't fit, since part of a number reads as another.
- Seen: "Row 5 of 3Slip". On a walk in the example, "Step 15 of 23" shows as "Step Days lost".

### For the owner to decide
Each of these follows README.md or NOTES.md, but could mislead a meeting.
- **Should a misspelled `not_before` heading be refused?** A column called "Not before" is ignored
  like any other, and so is `not_before` followed by a no-break space. A task dated 2027-03-01 then
  starts on 4 Jan, with no warning.
- **Should a link to a removed task be able to turn into an overlap?** With ids such as `1-2`,
  `1 10; 1-2 20 1; 2 5 1-2` → `1 10; 2 5 1-2` is accepted. The link that was left behind is read as
  2 days before the end of task 1, and the finish is "22 working days early". With an id such as
  `1.2`, it would be a predecessor that isn't in the list.
- **Should a walk from a phase explain the phase's own slip?** It explains the task that ends last,
  and at a tie only the one listed last, with no `t` for the other. In `P: a 14; b 10` →
  `P: a 14; b 14`, P "ends as planned", yet `w` on it gives "Lost 4, gained 0: +4 B". In
  `P: a 10; b 8` → `P: a 7; b 9`, P is a day early and its walk loses a day.
- **Should a new date show that it used up a gain?** In `a 10; b 5 a; m 0 b` →
  `a 2; b 5 a @01-18; m 0 b`, the walk from M says "Nothing on the way gained or lost a day", though
  M would be 8 days earlier without the date.
- **Should a new link's days go to the phase that waits?** `Shell: a 10; Fit-out: b 14` →
  `Shell: a 2; Fit-out: b 14 a` gives "+10 Fit-out, -8 Shell", though dropping the link would save 2
  days. By phase, nothing says that those 10 days are a link's.
- **Should a walk count days where the original had a circle?** In `a 5 b; b 3 a; c 2` →
  `a 5; b 3 a; c 2`, the finish has "no original date to compare", yet its summary is "Nothing on
  the way gained or lost a day".

## 7 January 2027, second review, at 8bb7956
This one looked where the first didn't, and writes plans in the same way. `@01-05` is a `not_before`
of 2027-01-05. The code hasn't changed since, so the first review's bugs still stand. This one found
two small bugs, and no wrong date, total or crash.

### What was tried
- What a walk blames, and not only its total: 3,000 small plans with up to two edits each, and each
  in two orders of its rows. Every total was right, and an unchanged plan was never given a cause.
  The order of the rows changed two summaries, both at a tie.
- Replanning by hand: splitting, replacing and removing a task, turning one into a milestone, and
  changed links and dates at ties between different tasks.
- The terminal: 40 bursts of 25 keys, each of which ended on the same screen as when typed slowly.
  Also Ctrl-Z with a resize before `fg`, Ctrl-C, four signals, a hang-up, a paste, other codes for
  End and Down, `NO_COLOR`, and output sent to a file. The help and the circles scroll with the
  arrows or PgDn on a short screen. On one circle of 50,000 tasks, no redraw took over 0.3 s.
- Long and repeated names, and about 30 ways to write days, links, headings and the calendar. Each
  was read sensibly or refused with its line, except as listed below.

### Bugs
**1. `f` does nothing on a walk.**
- Input: `a 300; m 0 a` → `a 400; m 0 a`. Press `w`, `+` three times, and `f`.
- Right: the whole project fits again. README.md and the help page give `f` with the other zoom
  keys, and neither they nor NOTES.md make an exception for a walk, where `+`, `-` and panning work.
- Seen: the screen doesn't change, and gives no notice. It stays at weeks, with every shadow out of
  sight. After Esc, `f` works.

**2. A reason puts a milestone at the wrong end of the first working day.** The days are right.
- Input: `m 1 @01-05` → `m 0 @01-04`. Press `m` and `w`.
- Right: "…to the start of Mon 4 Jan 2027". NOTES.md and TICKET.md keep a milestone that's dated on
  the first working day at the start of it, and "Now" says so on the same screen.
- Seen: "Gained 1 day since its date changed from the start of Tue 5 Jan 2027 to the end of Mon 4
  Jan 2027, as a milestone". No working time lies between those two.

### For the owner to decide
The first matters most, since splitting a task is ordinary replanning.
- **Should a task that was split or given a new id count as lost days?** In
  `Build: a 10; Handover: m 0 a` → `Build: x 5; y 5 x; Handover: m 0 y`, nothing is late, and the
  chart gives both phases a slip of 0. Yet the walk has "Lost 10, gained 10: -10 slack used at M
  (now after Y), +5 Y, +5 X", and `p` gives "+10 Build, -10 Handover". M had no slack in either
  plan, and nothing on the walk says that A was removed. Changing only A's id does the same. This
  follows NOTES.md, where a new task counts whole and "the rest is slack used".
- **Should a removed task's days go to its own phase?** `Build: a 10; x 5 a; Handover: m 0 x` →
  `Build: a 10; Handover: m 0 a` gives "-5 Handover", though the work that was cut was Build's. This
  follows the ticket, since X isn't a step.
- **Should a tie's first branch avoid changed links and dates, as it does new ones?** Unlike the
  first review's bug 1, these are shown as ties, and `t` reaches the plainer answer.
  - In `z 10; a 13; m 0 z aSS` → `z 13; a 13; m 0 z a`, M is 3 days late with or without the change
    to its link. Its walk opens with "+13 link changed from A to M, -10 slack used at M", and `t`
    gives "+3 Z".
  - In `m 0 @01-15; a 10` → `m 0 @01-20; a 13`, a milestone that no work waits for was moved to
    match the late work. The finish's walk opens with "+3 date changed at M". With A listed first,
    it opens with "+3 A".
- **Should a walk tell tasks of the same name apart?** With a task called Inspection in each of two
  phases, the summary is "+7 Inspection, +1 Inspection", and a tie between two of them reads "Press
  t for what ties with Inspection: Inspection". A walk's rows show no phases, and only the selected
  step shows its id.
- **Should there be a way to see all of a task's links?** With only plain links, "Now" and "Was" get
  one line each. At 80 columns, a task with six predecessors shows "after task-100 task-101
  task-102…" in both, so a change among the others can't be seen there.
- **Should a lag with a decimal comma be refused?** With numbers for ids, `1+1,5` is accepted as a
  lag of 1 after task 1, and a link to task 5. With a decimal point, such a lag is a mistake.
