// The table of diners against allergens.
import extra/term_ui as ui
import extra/tui { Run, Style }
import ./answers { Answer }
import ./app { App }
import ./grid
import ./keys { Keys }
import ./kitchen { DinerId, Stance }
import ./styles
import ./verdicts

// It goes before the name of anyone who has no OK dish on the menu.
const flag = "!"

// A diner's mark is colored, and summed up when it's out of sight, as this answer of a food's is.
table shown_as(stance: Stance?) -> Answer {
  some(:avoids)  => :contains
  some(:can_eat) => :free
  none           => :unknown
}

table symbol_of(shown: Answer) -> Str {
  :contains => "X"
  :free     => "E"
  else      => "?"
}

table words_of(stance: Stance?) -> Str {
  some(:avoids)  => "avoids"
  some(:can_eat) => "can eat"
  none           => "blank"
}

pub fn page(edit state: App, edit keys: Keys) {
  ids = state.kitchen.diners_by_name()
  unserved = verdicts.unserved(state.kitchen)
  grid.frame(edit state, "diners", ids.size, (shown, row, window) => {
    id = ids[row]
    marks = shown.kitchen.allergens.map(allergen => shown_as(shown.kitchen.stance(id, allergen)))
    name = title(shown.diner_name(id), unserved.has(id), window.name_width)
    grid.cells(shown, row, window, name, marks, answer => symbol_of(answer))
  })

  legend()
  id = ids.get(state.place.row)
    else return ui.text("There's nobody here yet. Press a to add a diner.")
  summary(state, id)
  if keys.is_typed('x', "avoids") { state.mark_diner(id, :avoids) }
  if keys.is_typed('e', "can eat") { state.mark_diner(id, :can_eat) }
  if keys.is_typed('b', "blank") { state.mark_diner(id, none) }
  if keys.is_pressed(:enter, "open") { state.visit(:diner(id)) }
  if keys.is_typed('p', "phone") { state.start_changing_phone(id) }
  if keys.is_typed('r', "rename") { state.start_renaming_diner(id) }
  if keys.is_typed('d', "delete") { state.open_dialog(:confirm(:delete_diner(id))) }
}

fn title(name: Str, is_flagged: Bool, width: Size) -> Run {
  start = if is_flagged { "{flag} " } else { "" }
  Run {
    text: grid.fit(start + grid.cut_middle(name, max(width - start.size, 1)), width),
    style: if is_flagged { styles.danger } else { Style {} },
  }
}

fn legend() {
  stances: List<Stance?> = [:avoids, :can_eat, none]
  var runs = List<Run>()
  for stance in stances {
    runs.push(Run { text: symbol_of(shown_as(stance)), style: styles.of_answer(shown_as(stance)) })
    runs.push(Run { text: " {words_of(stance)} ", style: Style { dim: true } })
  }

  runs.push(Run { text: flag, style: styles.danger })
  runs.push(Run { text: " no OK dish", style: Style { dim: true } })
  ui.styled_text(runs, wraps: false)
}

fn summary(state: App, id: DinerId) {
  stance = state.kitchen.stance(id, state.allergen())
  ui.styled_text(
    [
      Run {
        text: "{state.allergen()}: {words_of(stance)}",
        style: styles.of_answer(shown_as(stance)),
      },
      Run { text: " · {state.diner_name(id)} · {state.kitchen.phone_words(id)}" },
    ],
    wraps: false,
  )
}
