// Shows the meals that the cook has to ring someone about.
import extra/term_ui as ui
import extra/tui { Run, Style }
import ./app { App }
import ./keys { Keys }
import ./long_rows
import ./meals { Serving }
import ./verdicts_view

// The count that follows the tabs on every page.
pub fn alert(state: App) -> List<Run> {
  if state.calls.is_empty() { return [] }
  [Run { text: " {state.calls.size} to ring ", style: verdicts_view.style_of(:no) }]
}

pub fn page(edit state: App, edit keys: Keys) {
  entries = state.entries()
  if entries.is_empty() { ui.text("There's nobody to ring.") }
  long_rows.list(edit state, "calls", entries.size, (shown, row) => {
    if entries[row] is :meal(serving) { call(shown, serving) }
  })

  if entries.get(state.place.row) is some(:meal(serving))
      and keys.is_pressed(:enter, "mark as rung") {
    state.ask(:rung(serving))
  }
}

// All of it wraps, since a phone number or a reason is no use if it's cut short.
pub fn call(state: App, serving: Serving) {
  reasons = state.calls[serving]
  ui.text("{state.meals[serving].name}  {state.kitchen.phone_words(serving.diner)}", style: Style {
    bold: true,
  })

  ui.text(verdicts_view.meal_words(state, serving))
  ui.text(reasons.words(), style: verdicts_view.style_of(reasons.verdict()))
}
