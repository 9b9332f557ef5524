// Lists verdicts: one diner's for each dish, or each diner's for one dish. Their reasons wrap.
import extra/term_ui as ui
import extra/tui { Run, Style }
import ./app { App }
import ./keys { Keys }
import ./kitchen { DinerId, Id }
import ./verdicts { Reasons, Verdict }

table style_of(verdict: Verdict) -> Style {
  :no    => Style { color: :red, bold: true }
  :check => Style { color: :yellow, bold: true }
  :ok    => Style { color: :green }
}

fn verdict_row(name: Str, reasons: Reasons) {
  ui.styled_text([
    Run { text: "{name}  " },
    Run { text: reasons.words(), style: style_of(reasons.verdict()) },
  ])
}

pub fn diner_page(edit state: App, edit keys: Keys, diner: DinerId) {
  entries = state.entries()
  if not entries.any(entry => entry is :dish(_)) { ui.text("There's nothing on the menu.") }
  state.place.row = ui.list("dishes", entries.size, state.place.row, row => {
    if entries[row] is :dish(dish) {
      verdict_row(state.kitchen.name(dish), verdicts.reasons(state.kitchen, diner, dish))
    }
  })

  if entries.get(state.place.row) is some(:dish(dish)) and keys.is_pressed(:enter, "open") {
    state.open(dish)
  }
}

pub fn dish_page(edit state: App, edit keys: Keys, dish: Id) {
  entries = state.entries()
  if state.kitchen.diners.is_empty() { ui.text("No diners yet. To add one, press 5 and then a.") }
  state.place.row = ui.list("eaters", entries.size, state.place.row, row => {
    if entries[row] is :diner(diner) {
      verdict_row(state.diner_name(diner), verdicts.reasons(state.kitchen, diner, dish))
    }
  })

  if entries.get(state.place.row) is some(:diner(diner)) and keys.is_pressed(:enter, "open") {
    state.visit(:diner(diner))
  }
}
