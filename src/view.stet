// What the screen shows, and what each key does.
import extra/term_ui as ui
import ./comparison { Comparison }

pub fn show(both: Comparison) {
  ui.scroll_list("tasks", both.entries.size, at => ui.label(both.entries[at].name))
  if ui.is_pressed(:char('q'), help: "quit") { ui.quit() }
  ui.key_help()
}
