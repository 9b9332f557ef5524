// Lists the printed labels, with those that are out of date at the top.
import extra/term_ui as ui
import extra/tui { Run, Style }
import ./app { App }
import ./keys { Keys }
import ./labels { Label, Review, Standing }
import ./long_rows
import ./styles

table style_of(standing: Standing?) -> Style {
  some(:unsafe)      => styles.danger
  some(:out_of_date) => styles.caution
  some(:current)     => styles.safe
  none               => Style { dim: true }
}

// The count that follows the tabs on every page, so that a change shows what it does to the labels.
pub fn alert(state: App) -> List<Run> {
  unsafe = state.reviews.count(review => review.standing == :unsafe)
  stale = unsafe + state.reviews.count(review => review.standing == :out_of_date)
  if stale == 0 { return [] }
  if unsafe == 0 {
    return [Run { text: " {stale} out of date", style: style_of(:out_of_date) }]
  }

  [Run { text: " {stale} out of date, {unsafe} unsafe", style: style_of(:unsafe) }]
}

pub fn page(edit state: App, edit keys: Keys, height: Size) {
  if state.labels.is_empty() {
    ui.text("No labels yet. To print one, select a dish and press p.")
  }

  long_rows.list(edit state, "labels", state.reviews.size, has_rule: true, (shown, row) => {
    entry(shown, shown.reviews[row])
  })

  review = state.reviews.get(state.place.row) else return
  dish = state.label(review.number).dish
  preview(state.label(review.number), (height / 2 - 3).clamp(1, 8))
  if keys.is_typed('w', if review.standing is none { "put back in use" } else { "withdraw" }) {
    state.toggle_withdrawn(review.number)
  }

  if keys.is_typed('e', "who can eat") { state.visit(:label(review.number)) }
  if not state.kitchen.foods.has(dish) { return }
  if keys.is_typed('p', "print a new one") { state.ask(:print(dish)) }
  if keys.is_pressed(:enter, "open the dish") { state.open(dish) }
}

// The ingredients go last, so that it's they and not the warnings that are cut if room runs out.
fn preview(label: Label, max_rows: Size) {
  words = label.allergen_lines() + label.footer() + label.ingredients_line()
  ui.column(height: :at_most(max_rows), () => {
    ui.label(label.name)
    ui.text(words.trim_suffix("\n"))
  })
}

fn entry(state: App, review: Review) {
  label = state.label(review.number)
  ui.styled_text(
    [
      Run {
        text: (review.standing?.words else "withdrawn").pad_end(12),
        style: style_of(review.standing),
      },
      Run { text: "{"{label.number}".pad_start(4)}  {label.printed_on}  {label.name}" },
    ],
    wraps: false,
  )

  if review.standing is some(:unsafe | :out_of_date) {
    ui.column(padding: (4, 0), () => ui.text(label.differences(state.kitchen).join("; ")))
  }
}
