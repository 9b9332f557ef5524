// Shows where a mark comes from: in brief below a table, and in full on a page of its own.
import extra/term_ui as ui
import extra/tui { Run, Style }
import ./answers { Risk }
import ./app { App }
import ./keys { Keys }
import ./kitchen { Id }
import ./long_rows
import ./styles
import ./tracing { Step }

// Deeper levels show their depth as a number, so that their names stay on the screen.
const max_indent = 12

pub fn summary(state: App, id: Id, has_sources: Bool) {
  allergen = state.allergen()
  answer = answers.answer(state.kitchen, id, allergen)
  ui.column(height: :fixed(if has_sources { 4 } else { 1 }), () => {
    ui.styled_text(
      [
        Run { text: "{allergen}: {answer.words}", style: styles.of_answer(answer) },
        Run { text: " · {state.kitchen.name(id)}" },
      ],
      wraps: false,
    )

    if not has_sources { return }

    for risk in Risk.all {
      found = tracing.sources(state.kitchen, id, allergen, risk)
      if found.is_empty() or found == [id] { continue }
      ui.label("  {risk.words}: {found.map(source => state.kitchen.name(source)).join(", ")}")
    }
  })
}

pub fn page(edit state: App, edit keys: Keys, id: Id) {
  steps = tracing.routes(state.kitchen, id, state.allergen())
  if steps.is_empty() {
    ui.text("Everything in {state.kitchen.name(id)} is recorded as free of {state.allergen()}.")
  }

  long_rows.list(
    edit state,
    "trace",
    steps.size,
    has_rule: true,
    (shown, row) => line(shown, steps[row]),
  )
  if steps.get(state.place.row) is some(step) and keys.is_pressed(:enter, "go there") {
    state.open(step.id)
  }

  if keys.is_pressed(:left, "previous allergen") { state.move_left() }
  if keys.is_pressed(:right, "next") { state.move_right() }
}

fn line(state: App, step: Step) {
  food = state.kitchen.foods[step.id]
  answer = answers.answer(state.kitchen, step.id, state.allergen())
  branch: Text = match step.depth {
    0 => ""
    depth if depth <= max_indent => "  ".repeat(depth - 1) + "└ "
    depth => "  ".repeat(max_indent) + "{depth}└ "
  }

  remark = match food.kind {
    :product(_) if answer is :unknown => " (left blank)"
    :product(_) => " (on its label)"
    :recipe(_) if step.is_repeat => " (traced above)"
    :recipe(recipe) => if recipe.ingredients.is_empty() { " (no ingredients yet)" } else { "" }
  }

  // It wraps beside its branch, so that a long name doesn't push the answer off the screen.
  ui.row(() => {
    ui.label(branch, width: :fit)
    ui.styled_text(
      [
        Run { text: "{food.name}  " },
        Run { text: answer.words, style: styles.of_answer(answer) },
        Run { text: remark, style: Style { dim: true } },
      ],
      width: :fill,
    )
  })
}
