# Reviews

## 7 January 2027, at cd8ea5b
Plans are written as in TICKET.md: "id days predecessors", original → current, with a phase before a
colon. The calendar starts on Mon 4 Jan 2027, with no holidays. All of it was seen in the built
program, at 80 by 24 unless it says otherwise.

### What was tried
- 1,000 random pairs of plans with lags, `SS` links, dates, holidays and nested phases, against a
  separate model. The dates, the slack and each walk's total agreed with it, and the figures by
  phase with the steps on the screen, also after `t`.
- 800 runs of random keys and resizes, from 1 by 1 up, with circles and wide names. None crashed.
- About 45 odd files: other separators, byte-order marks, quotes, short and long rows, doubled
  columns and headings, other encodings, control characters, and the years 0 and 9999. Also a link,
  a pipe and a folder in place of a file. Each was read or refused, with the gaps listed below.
- 50,000 tied tasks, 50,000 circles, 2,000 nested phases, 5,000 ties behind shared milestones and a
  task of 2,070,000 days. Neither opening nor any key took over 0.3 s.
- By hand: changed links and dates at ties, walks from phases, and a circle in the original only.

### Bugs
**1. A walk blames a changed link that moved nothing, and `t` can't get past it.**
- Input: `Build: a 10; Payments: m 0 aSS` → `Build: a 13; Payments: m 0 a`. A payment that was due
  when the work starts is now due when it ends, and nothing waits for it. Press `w` on the finish.
- Right: "Lost 3, gained 0: +3 A", and by phase "+3 Build". The finish is 3 days late with or
  without the change to M. The program gives that answer if M's link stays `aSS`, and also if M
  originally had no link. README.md says that the finish isn't blamed on a milestone that no work
  waits for, and the ticket in a6a152c called this wrong for a new link, as "the meeting would blame
  the wrong people". NOTES.md's rule on tied milestones makes its exceptions only for new links, so
  it has the same gap.
- Seen: "Lost 13, gained 10: -10 slack used at Project finish, +10 link changed from A to M, +3 A".
  No tie is mentioned, and `t` changes nothing. `p` puts the wrong phase first: "Lost 13, gained 10,
  by phase: +10 Payments, -10 outside any phase, +3 Build".
- It also happens with a lag, and at a task. With `a 10; m 0 a-5; b 5 a m` → `a 13; m 0 a; b 5 a m`,
  B's only walk has "Lost 8, gained 5: -5 slack used at B, +5 link changed from A to M, +3 A". B
  waits for A directly in both plans, so it should have "+3 A".

**2. On a narrow terminal, a heading overwrites the count of rows or steps.** This one is cosmetic.
- Input: 300 tasks with no phases, at 40 by 14, and Down four times.
- Right: "Row 5 of 301", or no count if it doesn't fit, since part of a number reads as another.
- Seen: "Row 5 of 3Slip". On a walk in the example, "Step 15 of 23" shows as "Step Days lost".

### For the owner to decide
Each of these follows README.md or NOTES.md, but could mislead a meeting.
- **Should a misspelled `not_before` heading be refused?** A column called "Not before" is ignored
  like any other, and so is `not_before` followed by a no-break space. A task dated 2027-03-01 then
  starts on 4 Jan, with no warning.
- **Should a link to a removed task be able to turn into an overlap?** With ids such as `1-2`,
  `1 10; 1-2 20 1; 2 5 1-2` → `1 10; 2 5 1-2` is accepted. The link that was left behind is read as
  2 days before the end of task 1, and the finish is "22 working days early". With an id such as
  `1.2`, it would be a predecessor that isn't in the list.
- **Should a walk from a phase explain the phase's own slip?** It explains the task that ends last,
  and at a tie only the one listed last, with no `t` for the other. In `P: a 14; b 10` →
  `P: a 14; b 14`, P "ends as planned", yet `w` on it gives "Lost 4, gained 0: +4 B". In
  `P: a 10; b 8` → `P: a 7; b 9`, P is a day early and its walk loses a day.
- **Should a new date show that it used up a gain?** In `a 10; b 5 a; m 0 b` →
  `a 2; b 5 a @01-18; m 0 b`, the walk from M says "Nothing on the way gained or lost a day", though
  M would be 8 days earlier without the date.
- **Should a new link's days go to the phase that waits?** `Shell: a 10; Fit-out: b 14` →
  `Shell: a 2; Fit-out: b 14 a` gives "+10 Fit-out, -8 Shell", though dropping the link would save 2
  days. By phase, nothing says that those 10 days are a link's.
- **Should a walk count days where the original had a circle?** In `a 5 b; b 3 a; c 2` →
  `a 5; b 3 a; c 2`, the finish has "no original date to compare", yet its summary is "Nothing on
  the way gained or lost a day".
