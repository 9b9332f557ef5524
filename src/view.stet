// What the screen shows, and what each key does.
import extra/term_ui as ui
import extra/tui { Style }
import ./app { App, Naming }
import ./grid

// This runs again after every key or timer, so change the state only inside a handler.
pub fn show(edit state: App) {
  // A notice lasts until the next key.
  ui.intercept_keys(_ => {
    state.notice.clear()
    false
  })

  ui.label("Pantry", style: Style { bold: true })
  grid.show(edit state)
  ui.label(if state.dialog is none { state.notice[..] } else { "" }, style: Style { bold: true })

  if ui.is_pressed(:char('c'), help: "contains") { state.mark(:contains) }
  if ui.is_pressed(:char('m'), help: "may") { state.mark(:may_contain) }
  if ui.is_pressed(:char('f'), help: "free") { state.mark(:free) }
  if ui.is_pressed(:char('b'), help: "blank") { state.mark(none) }
  if ui.is_pressed(:char('a'), help: "add") { state.open_dialog(:name(:new_product)) }
  if ui.is_pressed(:char('q'), help: "quit") { ui.quit() }
  ui.key_help()

  if state.dialog is some(:name(naming)) { name_dialog(edit state, naming) }
}

fn name_dialog(edit state: App, naming: Naming) {
  ui.dialog("name", "New product", () => {
    if ui.text_input("name", edit state.typed) { state.submit_name(naming) }
    ui.text(state.notice, style: ui.theme().error)
    if ui.is_pressed(:escape, help: "cancel") { state.dialog = none }
    ui.key_help()
  })
}
