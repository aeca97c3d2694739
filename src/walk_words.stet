// The paragraphs that a walk puts around the chart, and how they share the room for them.
import extra/tui { Style }
import ./app { App }
import ./chart
import ./details
import ./explanations
import ./paragraph { Paragraph }

// The most lines that each can have.
const headline_lines = 3
const summary_lines = 2
const reasons_lines = 6
pub const max_lines = headline_lines + summary_lines + reasons_lines

// The first two go above the chart, and the selected step's reasons go below it.
pub data WalkWords { headline: Paragraph, summary: Paragraph, reasons: Paragraph }

// Returns none unless she's on a walk. The words fit in `room` lines, or else have one line each.
pub fn WalkWords.of(app: App, columns: Size, room: Int) -> WalkWords? {
  walk = try app.walk
  (number, _) = app.position()
  headline = details.headline(app.rows[walk.rows[0]])
  summary = explanations.summary(app.both, walk.survey, walk.steps)
  reasons = explanations.in_full(app.both, walk.survey, walk.steps, number - 1)
  var words = WalkWords {
    headline: Paragraph(headline, chart.strong, columns, max_lines: headline_lines),
    summary: Paragraph(summary, Style {}, columns, max_lines: summary_lines),
    reasons: Paragraph(reasons, chart.strong, columns, max_lines: reasons_lines),
  }

  words.shrink_to(room)
  if app.sums_by_phase {
    words.swap_summary(explanations.summary_by_phase(app.both, walk.steps), columns, room)
  }

  // Most steps fit in two lines, so the chart seldom jumps from one step to the next.
  words.reasons.grow(2, spare: room - words.lines())
  words
}

fn WalkWords.lines(self) -> Size { @headline.lines + @summary.lines + @reasons.lines }

// The longest paragraph gives up a line until they fit, and the upper one if two are as long.
fn WalkWords.shrink_to(edit self, room: Int) {
  while @lines() > room {
    longest = max(@headline.lines, max(@summary.lines, @reasons.lines))
    if longest == 1 { return }
    if @headline.lines == longest {
      @headline.lines -= 1
    } else if @summary.lines == longest {
      @summary.lines -= 1
    } else {
      @reasons.lines -= 1
    }
  }
}

// The new text takes over the summary's lines, and only grows into spare room. So switching between
// the summaries never changes how much is shown of the headline or the reasons.
fn WalkWords.swap_summary(edit self, take text: Text, columns: Size, room: Int) {
  wanted = Paragraph(text, @summary.style, columns, max_lines: summary_lines)
  @summary.text = wanted.text
  @summary.grow(wanted.lines, spare: room - @lines())
}
