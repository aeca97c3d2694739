// Text that's wrapped into a set number of lines.
import extra/term_ui as ui
import extra/tui { Run, Style }

// If the text needs more than its `lines`, it ends in an ellipsis.
pub data Paragraph { text: Text, style: Style, lines: Size }

pub fn Paragraph.new(take text: Text, style: Style, columns: Size, max_lines: Size) -> Paragraph {
  lines = tui.wrap([Run { text }], columns).size.clamp(1, max_lines)
  Paragraph { text, style, lines }
}

pub fn Paragraph.show(self) {
  ui.column(height: :fixed(@lines), () => ui.text(@text, style: @style))
}

// Adds lines until it has `wanted`, as far as there are any to spare.
pub fn Paragraph.grow(edit self, wanted: Size, spare: Int) {
  @lines += max(min(wanted - @lines, spare), 0)
}
