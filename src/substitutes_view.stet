// Shows suggested substitutes. Their warnings wrap, and are never cut short to fit a line.
import extra/term_ui as ui
import extra/tui { Style }
import ./answers { Risk }
import ./app { App }
import ./keys { Keys }
import ./kitchen { Id, Kitchen }
import ./long_rows
import ./nesting
import ./styles
import ./substitutes { Swap }

pub fn page(edit state: App, edit keys: Keys, id: Id, within: Id?) {
  swaps = substitutes.suggest(state.kitchen, id, within, state.allergen())
  if swaps.is_empty() {
    ui.text(
      "No approved substitute in the pantry fits here. To approve one, go back, select the ingredient and press v."
    )
  }

  long_rows.list(edit state, "suggestions", swaps.size, has_rule: true, (shown, row) => {
    suggestion(shown.kitchen, swaps[row])
  })

  if swaps.get(state.place.row) is some(swap) and keys.is_pressed(:enter, "review this swap") {
    state.ask(:swap(swap))
  }
}

table style_of(risk: Risk) -> Style {
  :contains    => styles.danger
  :may_contain => styles.caution
  :unknown     => styles.doubt
}

pub fn suggestion(kitchen: Kitchen, swap: Swap) {
  shortage = if nesting.is_in_pantry(kitchen, swap.original) {
    ""
  } else {
    " ({kitchen.name(swap.original)} has run out)"
  }

  ui.text(swap.words(kitchen) + shortage, style: Style { bold: true })

  warnings = substitutes.warnings(kitchen, swap.original, swap.substitute)
  ui.column(padding: (2, 0), () => {
    if not warnings.any(warning => warning.is_new) { ui.text("nothing new") }
    for is_new in [true, false] {
      for risk in Risk.all {
        names = warnings
          .filter(each => each.is_new == is_new and each.risk == risk)
          .map(each => each.allergen)
        if names.is_empty() { continue }
        style = if is_new { style_of(risk) } else { Style {} }
        ui.text(
          "{if is_new { "NEW" } else { "still" }} {risk.words}: {names.join(", ")}",
          style: style,
        )
      }
    }

    cleared = substitutes.cleared(kitchen, swap.original, swap.substitute)
    if not cleared.is_empty() { ui.text("removes: {cleared.join(", ")}", style: styles.safe) }
  })
}

// Says how the swap would change each dish that it reaches, since a sauce may be in several.
pub fn effects(kitchen: Kitchen, swap: Swap) {
  var after = copy kitchen

  // allow(slow-guard): it searches one recipe's ingredients.
  after.exchange(swap.recipe, swap.original, swap.substitute) catch _ {
    panic("a swap that was suggested can be made")
  }

  ui.separator()
  dishes = kitchen
    .listed(food => food.is_dish())
    .filter(dish => nesting.contents(kitchen, dish).has(swap.recipe))
  if dishes.is_empty() {
    ui.text("No dish on the menu uses {kitchen.name(swap.recipe)}.")
  }

  for dish in dishes {
    (was, now) = (answers.row(kitchen, dish), answers.row(after, dish))
    var changes = List<Text>()
    for at, allergen in kitchen.allergens {
      if was[at] != now[at] {
        changes.push("{allergen} {was[at].symbol} → {now[at].symbol}")
      }
    }

    ui.text(
      "{kitchen.name(dish)}: {if changes.is_empty() { "no answer changes" } else { changes.join(", ") }}"
    )
  }
}
