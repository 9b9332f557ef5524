// A list whose rows wrap. Its keys move by whole rows, so if the selected one is too tall, it says
// so, and offers that row in a box that scrolls.
import extra/term_ui as ui
import extra/tui { Style }
import ./app { App }

// With `has_rule`, a line is drawn below the list.
pub fn list(
  edit state: App,
  name: Str,
  count: Size,
  has_rule: Bool = false,
  draw_row: fn(App, Size),
) {
  ui.with_size((_, height) => {
    room = if has_rule { height - 1 } else { height }

    // A list with no room at all draws no rows.
    var is_whole = count == 0
    state.place.row = ui.list(name, count, state.place.row, row => {
      ui.with_size(height: :fit, (_, needed) => {
        if row == state.place.row { is_whole = needed <= room }
        draw_row(state, row)
      })
    })

    if not is_whole {
      ui.label("There's more: press m to read it all", style: Style { bold: true, reverse: true })
      if ui.is_pressed(:char('m')) { state.open_dialog(:whole_row) }
    } else if has_rule {
      ui.separator()
    }
  })

  if state.dialog is not some(:whole_row) { return }
  ui.dialog("whole row", "PgDn more  PgUp back  Esc close", width: :percent(100), () => {
    draw_row(state, state.place.row)
    if ui.is_pressed(:escape, help: "close") { state.dialog = none }
  })
}
