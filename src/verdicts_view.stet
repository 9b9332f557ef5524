// Lists verdicts, for one diner or for one dish, and below them any meals. Their reasons wrap.
import time { Date }
import extra/term_ui as ui
import extra/tui { Run, Style }
import ./app { App, Entry }
import ./keys { Keys }
import ./kitchen { DinerId, Id }
import ./labels { LabelNumber }
import ./long_rows
import ./meals { Serving }
import ./styles
import ./verdicts { Reasons, Verdict }

const no_diners = "No diners yet. To add one, press 5 and then a."

pub table style_of(verdict: Verdict) -> Style {
  :no    => styles.danger
  :check => styles.caution
  :ok    => styles.safe
}

pub fn verdict_row(name: Str, reasons: Reasons, remark: Str = "") {
  ui.styled_text([
    Run { text: "{name}  " },
    Run { text: reasons.words(), style: style_of(reasons.verdict()) },
    Run { text: remark },
  ])
}

pub fn meal_words(state: App, serving: Serving) -> Text {
  "{state.label(serving.label).name}, label {serving.label}, {serving.given_on}"
}

fn meal_row(state: App, serving: Serving, words: Str) {
  reasons = state.calls.get(serving) else return ui.text("Given {words}")
  verdict_row("Given {words}", reasons, " · to ring")
}

pub fn diner_page(edit state: App, edit keys: Keys, diner: DinerId) {
  entries = state.entries()
  if not entries.any(entry => entry is :food(_)) { ui.text("There's nothing on the menu.") }
  long_rows.list(edit state, "dishes", entries.size, (shown, row) => {
    if entries[row] is :food(dish) {
      verdict_row(shown.kitchen.name(dish), verdicts.reasons(shown.kitchen, diner, dish))
    }

    if entries[row] is :meal(serving) { meal_row(shown, serving, meal_words(shown, serving)) }
  })

  entry_keys(edit state, edit keys, entries)
}

pub fn dish_page(edit state: App, edit keys: Keys, dish: Id) {
  entries = state.entries()
  if state.kitchen.diners.is_empty() { ui.text(no_diners) }
  long_rows.list(edit state, "eaters", entries.size, (shown, row) => {
    if entries[row] is :diner(diner) {
      verdict_row(shown.diner_name(diner), verdicts.reasons(shown.kitchen, diner, dish))
    }
  })

  entry_keys(edit state, edit keys, entries)
}

pub fn label_page(edit state: App, edit keys: Keys, number: LabelNumber, today: Date) {
  entries = state.entries()
  if state.kitchen.diners.is_empty() { ui.text(no_diners) }

  // An OK for the dish says nothing about a meal that was cooked before it changed.
  if state.label(number).standing(state.kitchen) is not :current {
    ui.label("Not current. These are for today's dish:", style: style_of(:check))
  }

  long_rows.list(edit state, "label", entries.size, (shown, row) => {
    if entries[row] is :diner(diner) {
      serving = Serving { label: number, diner, given_on: today }
      remark = if shown.meals.has(serving) { " · given today" } else { "" }
      verdict_row(shown.diner_name(diner), shown.reasons_against(serving), remark)
    }

    if entries[row] is :meal(serving) {
      meal_row(shown, serving, "{serving.given_on} to {shown.meals[serving].name}")
    }
  })

  if entries.get(state.place.row) is some(:diner(diner)) and keys.is_typed('g', "give") {
    state.give(Serving { label: number, diner, given_on: today })
  }

  entry_keys(edit state, edit keys, entries)
}

fn entry_keys(edit state: App, edit keys: Keys, entries: [Entry]) {
  match entries.get(state.place.row) {
    some(:food(dish)) => if keys.is_pressed(:enter, "open") { state.open(dish) }
    some(:diner(diner)) => if keys.is_pressed(:enter, "open") { state.visit(:diner(diner)) }
    some(:meal(serving)) => if keys.is_typed('d', "take back") { state.take_back(serving) }
    some(:label(_)) | none => {}
  }
}
