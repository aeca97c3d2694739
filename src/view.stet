// What the screen shows, and what each key does.
import extra/term_ui as ui
import ./task_list { Task }

pub fn show(tasks: [Task]) {
  ui.scroll_list("tasks", tasks.size, at => ui.label(tasks[at].name))
  if ui.is_pressed(:char('q'), help: "quit") { ui.quit() }
  ui.key_help()
}
