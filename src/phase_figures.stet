// Adds up the days that a walk gained and lost, by outermost phase.
import ./comparison { Entry }
import ./steps { Removal, Step, total }

// The steps that are under no phase share a figure, so that the figures add up to the whole walk.
pub data Figure { phase: Text?, days_lost: Int }

// These days if this is the task's outermost phase, and otherwise none.
spec fn if_under(entries: [Entry], task: Int, phase: Text?, days: Int) -> Int {
  if entries.get(task)?.phases.first() == phase { days } else { 0 }
}

spec fn removed_under(entries: [Entry], removed: [Removal], phase: Text?) -> Int {
  removed.sum(removal => if_under(entries, removal.task, phase, removal.days))
}

// The days of the steps whose outermost phase is this one. Those that a removed task takes count
// under its phase, and not under the step's.
spec fn days_under(entries: [Entry], steps: [Step], phase: Text?) -> Int {
  steps.sum(step => {
    kept = step.own + step.driver_change + step.waiting + step.removed.sum(removal => removal.days)
    if_under(entries, step.entry, phase, kept) - removed_under(entries, step.removed, phase)
  })
}

// Returns those that aren't 0, the largest first. Equal sizes keep the chart's order, and the one
// with no phase comes last among them.
pub fn of_walk(entries: [Entry], steps: [Step]) -> List<Figure> {
  claim every figure in result {
    figure.days_lost == days_under(entries, steps, figure.phase) and figure.days_lost != 0
  }

  claim every phase: Text? {
    days_under(entries, steps, phase) == 0 or any figure in result { figure.phase == phase }
  }

  // No day is dropped or counted twice.
  claim result.sum(figure => figure.days_lost) == total(steps)
  claim every a in 0..result.size {
    every b in 0..a { result[a].phase != result[b].phase }
  }

  claim every i in 1..result.size { result[i - 1].days_lost.abs() >= result[i].days_lost.abs() }

  figures = totals_by_phase(entries, steps).map((phase, days_lost) => Figure { phase, days_lost })
  prove every a in 0..figures.size {
    every b in 0..a { figures[a].phase != figures[b].phase }
  }

  figures
    .filter(figure => figure.days_lost != 0)
    .sorted_by(figure => (-figure.days_lost.abs(), figure.phase is none))
}

// These are in the chart's order, where a phase stands where its first task does.
fn totals_by_phase(entries: [Entry], steps: [Step]) -> Map<Text?, Int> {
  claim every phase: Text? {
    (result.get(phase) else 0) == days_under(entries, steps, phase)
  }

  claim result.values().sum() == total(steps)

  var totals = Map<Text?, Int>()
  for entry in entries {
    invariant every _, days in totals { days == 0 }

    totals[outermost_phase(entry)] = 0
  }

  for done, step in steps {
    invariant every phase: Text? {
      (totals.get(phase) else 0) == days_under(entries, steps[..done], phase)
    }

    invariant totals.values().sum() == total(steps[..done])

    totals[outermost_phase(entries[step.entry])] += step.days_lost() + step.removed_days()
    credit_phases(edit totals, entries, step.removed)
  }

  totals
}

// Credits each removed task's days to its own phase.
fn credit_phases(edit totals: Map<Text?, Int>, entries: [Entry], removed: [Removal]) {
  claim every phase: Text? {
    (totals.get(phase) else 0)
      == ((old totals).get(phase) else 0) - removed_under(entries, removed, phase)
  }

  claim totals.values().sum() == (old totals).values().sum() - removed.sum(removal => removal.days)

  for removal in removed {
    totals[outermost_phase(entries[removal.task])] -= removal.days
  }
}

fn outermost_phase(entry: Entry) -> Text? { entry.phases.first() }
