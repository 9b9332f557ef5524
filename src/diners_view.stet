// The table of diners against allergens.
import extra/term_ui as ui
import extra/tui { Run, Style }
import ./app { App }
import ./grid
import ./keys { Keys }
import ./kitchen { DinerId, Stance }
import ./styles
import ./verdicts

// It goes before the name of anyone who has no OK dish on the menu.
const flag = "!"

table symbol_of(stance: Stance?) -> Run {
  some(:avoids)  => Run { text: "X", style: styles.danger }
  some(:can_eat) => Run { text: "E", style: styles.safe }
  none           => Run { text: "?", style: styles.doubt }
}

table words_of(stance: Stance?) -> Str {
  some(:avoids)  => "avoids"
  some(:can_eat) => "can eat"
  none           => "blank"
}

pub fn page(edit state: App, edit keys: Keys) {
  ids = state.kitchen.diners_by_name()
  unserved = verdicts.unserved(state.kitchen)
  grid.frame(edit state, "diners", ids.size, (shown, row, window) => {
    id = ids[row]
    marks = shown.kitchen.allergens.map(allergen => shown.kitchen.stance(id, allergen))
    name = title(shown.diner_name(id), unserved.has(id), window.name_width)
    hidden = window.stances_out_of_sight(marks)
    grid.cells(shown, row, window, name, marks.map(symbol_of), hidden.map(symbol_of))
  })

  legend()
  id = ids.get(state.place.row)
    else return ui.text("There's nobody here yet. Press a to add a diner.")
  summary(state, id)
  if keys.is_typed('x', "avoids") { state.mark_diner(id, :avoids) }
  if keys.is_typed('e', "can eat") { state.mark_diner(id, :can_eat) }
  if keys.is_typed('b', "blank") { state.mark_diner(id, none) }
  if keys.is_pressed(:enter, "open") { state.visit(:diner(id)) }
  if keys.is_typed('p', "phone") { state.start_changing_phone(id) }
  if keys.is_typed('r', "rename") { state.start_renaming_diner(id) }
  if keys.is_typed('d', "delete") { state.ask(:delete_diner(id)) }
}

fn title(name: Str, is_flagged: Bool, width: Size) -> Run {
  start = if is_flagged { "{flag} " } else { "" }
  Run {
    text: grid.fit(start + grid.cut_middle(name, max(width - start.size, 1)), width),
    style: if is_flagged { styles.danger } else { Style {} },
  }
}

fn legend() {
  stances: List<Stance?> = [:avoids, :can_eat, none]
  var runs = List<Run>()
  for stance in stances {
    runs.push(symbol_of(stance))
    runs.push(Run { text: " {words_of(stance)} ", style: Style { dim: true } })
  }

  runs.push(Run { text: flag, style: styles.danger })
  runs.push(Run { text: " no OK dish", style: Style { dim: true } })
  ui.styled_text(runs, wraps: false)
}

fn summary(state: App, id: DinerId) {
  stance = state.kitchen.stance(id, state.allergen())
  ui.styled_text(
    [
      Run { text: "{state.allergen()}: {words_of(stance)}", style: symbol_of(stance).style },
      Run { text: " · {state.diner_name(id)} · {state.kitchen.phone_words(id)}" },
    ],
    wraps: false,
  )
}
