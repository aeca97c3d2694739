// Adds up the days that a walk gained and lost, by outermost phase.
import ./causes { Step }
import ./comparison { Entry }

// The steps that are under no phase share a figure, so that the figures add up to the whole walk.
pub data Figure { phase: Text?, days_lost: Int }

// Returns those that aren't 0, the largest first. Equal sizes keep the chart's order, and the one
// with no phase comes last among them.
pub fn of_walk(entries: [Entry], steps: [Step]) -> List<Figure> {
  // On the chart, a phase stands where its first task does.
  var totals = Map<Text?, Int>()
  for entry in entries { totals[outermost_phase(entry)] = 0 }
  for step in steps {
    totals[outermost_phase(entries[step.entry])] += step.days_lost()
  }

  totals
    .map((phase, days_lost) => Figure { phase, days_lost })
    .filter(figure => figure.days_lost != 0)
    .sorted_by(figure => (-figure.days_lost.abs(), figure.phase is none))
}

fn outermost_phase(entry: Entry) -> Text? { entry.phases.first() }
