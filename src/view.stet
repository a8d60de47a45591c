// What the screen shows, and what each key does.
import extra/term_ui as ui
import extra/tui { Style }
import ./app { App }
import ./key_pane

// How many choices Page Up and Page Down move by.
const page_of_choices = 10

// `save_error` is empty unless the last save failed.
pub fn show(edit state: App, save_error: Str) {
  ui.panel("Key", height: :fill, () => ui.canvas((edit frame) => key_pane.draw(edit frame, state)))
  if not save_error.is_empty() {
    ui.text("Not saved: {save_error}", style: Style { color: :red, bold: true })
  }

  handle_keys(edit state)
}

fn handle_keys(edit state: App) {
  if ui.is_pressed(:up) { state.move_by(-1) }
  if ui.is_pressed(:down) { state.move_by(1) }
  if ui.is_pressed(:page_up) { state.move_by(-page_of_choices) }
  if ui.is_pressed(:page_down) { state.move_by(page_of_choices) }
  if ui.is_pressed(:char('q'), mods: :ctrl) { ui.quit() }

  // This comes last, since the line editor has its own uses for some of the keys above.
  ui.on_event(event => state.edit_text(event))
}
