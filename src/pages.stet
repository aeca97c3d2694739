// Pages of text that take the chart's place: the keys, and the circles in full.
import extra/term_ui as ui
import extra/tui { Run, Style }
import ./chart
import ./comparison { Comparison }

const keys = """
  ↑ ↓ or k j   select a row, as do PgUp, PgDn, Home and End
  ← → or h l   pan through time
  + -          zoom between days, weeks, months, quarters, years and decades
  f            fit the whole project, and let the zoom decide the folds
  Space        fold or open a phase; c folds all, and e opens all
  m M          go to the next or the previous milestone
  o            list the circular predecessors
  w            why this date? Walk back through what determines it
    w or ↓       step further back
    n            skip to the next task that gained or lost days
    t            follow the next branch of a tie
    p            sum up the walk by phase, or by cause again
    Enter, Esc   return to the chart at this task, or where you began
  q            quit
  """

pub fn help() {
  ui.scroll("help", () => {
    ui.text(keys)
    ui.label("")
    legend("▄▄▄ ◆", chart.critical, "a critical task or milestone: a day's delay moves the finish")
    legend("▄▄▄ ◆", chart.ordinary, "any other task or milestone")
    legend("▄▄▄", chart.summary, "a phase")
    legend("▀▀▀ ◇", chart.shadow, "the original plan")
    legend("▁▁ ··", chart.faint, "weekends and holidays")
    legend("+3 -2", Style {}, "working days lost and gained")
  })
}

fn legend(sample: Str, style: Style, meaning: Str) {
  gap = " ".repeat(13 - sample.char_count())
  ui.styled_text([Run { text: sample, style }, Run { text: gap + meaning }])
}

pub fn circles(both: Comparison) {
  ui.scroll("circles", () => {
    circles_in("Current", both.current_circles)
    circles_in("Original", both.original_circles)
  })
}

fn circles_in(plan: Str, descriptions: [Text]) {
  count = descriptions.size.with_noun("circle", "circles")
  ui.label("{plan} plan: {count} of predecessors", style: chart.strong)
  for description in descriptions { ui.text("• {description}") }
  ui.label("")
}
