// The table of foods against allergens, and the keys that change a food.
import extra/term_ui as ui
import extra/tui { Run, Style }
import ./answers { Answer }
import ./app { App, Entry }
import ./columns
import ./grid
import ./keys { Keys }
import ./kitchen { Id }
import ./nesting
import ./styles
import ./trace_view

// On a shorter screen the table needs the room, so the selected mark's sources aren't named below
// it.
const min_tall_height = 20

pub fn page(edit state: App, edit keys: Keys, height: Size) {
  entries = state.entries()
  show_table(edit state, entries)
  legend(state.kitchen.allergens.size)
  is_tall = height >= min_tall_height
  if is_tall { ui.separator() }
  if entries.get(state.place.row) is some(:food(id)) {
    trace_view.summary(state, id, has_sources: is_tall)
    food_keys(edit state, edit keys, id)
  } else {
    ui.text("There's nothing here yet. Press a to add something.")
  }
}

// A key that doesn't suit the selected food isn't offered, but still says why it does nothing.
fn food_keys(edit state: App, edit keys: Keys, id: Id) {
  is_product = state.kitchen.foods[id].kind is :product(_)
  if keys.is_typed('c', "contains", is_product) { state.mark(id, :contains) }
  if keys.is_typed('m', "may", is_product) { state.mark(id, :may_contain) }
  if keys.is_typed('f', "free", is_product) { state.mark(id, :free) }
  if keys.is_typed('b', "blank", is_product) { state.mark(id, none) }
  if keys.is_typed('t', "trace", not is_product) { state.visit(:trace(id)) }
  if state.place.page is not :approved(_) {
    if keys.is_typed('s', "suggest") { state.suggest(id) }
    if keys.is_typed('v', "approved") { state.visit(:approved(id)) }
  }

  if not is_product and keys.is_typed('p', "print label") { state.ask(:print(id)) }
  if not is_product and keys.is_typed('e', "who can eat") { state.visit(:eaters(id)) }
  if keys.is_typed('n', "new delivery", is_product) { state.receive_delivery(id) }
  if is_product and keys.is_typed('o', "out of/in stock") { state.toggle_stock(id) }
  if not is_product and keys.is_typed('o', "on/off menu") { state.toggle_menu(id) }
  if keys.is_typed('r', "rename") { state.start_renaming(id) }

  is_open = state.place.page == :recipe(id) or state.place.page is :pantry
  if not is_open and keys.is_pressed(:enter, "open") { state.open(id) }
  match state.place.page {
    :recipe(recipe) => if id != recipe and keys.is_typed('d', "take out") {
      state.remove_ingredient(recipe, id)
    }
    :approved(original) => if id != original and keys.is_typed('d', "withdraw") {
      state.withdraw_approval(original, id)
    }
    else => if keys.is_typed('d', "delete") { state.ask(:delete(id)) }
  }
}

fn show_table(edit state: App, entries: [Entry]) {
  grid.frame(edit state, "foods", entries.size, (shown, row, window) => {
    :food(id) = entries[row] else panic("the table only lists foods")
    name = Run { text: title(shown, id, row, window.name_width) }
    marks = answers.row(shown.kitchen, id)
    hidden = window.out_of_sight(marks)
    grid.cells(shown, row, window, name, marks.map(symbol_of), hidden.map(symbol_of))
  })
}

fn symbol_of(answer: Answer) -> Run { Run { text: answer.symbol, style: styles.of_answer(answer) } }

// Ingredients and substitutes are indented below their food, and those that are recipes have an
// arrow. A long name is cut before its tag is.
fn title(state: App, id: Id, row: Size, width: Size) -> Text {
  food = state.kitchen.foods[id]
  is_below = state.place.page is :recipe(_) | :approved(_) and row > 0
  indent = if not is_below { "" } else if food.kind is :recipe(_) { "▸ " } else { "  " }
  tag = if not nesting.is_in_pantry(state.kitchen, id) {
    if food.kind is :product(_) { " (out)" } else { " (short)" }
  } else if state.place.page is :recipes and food.is_dish() {
    " (menu)"
  } else {
    ""
  }

  room = max(width - tui.display_width(indent) - tag.size, 1)
  grid.fit("{indent}{grid.cut_middle(food.name, room)}{tag}", width)
}

// It stays on one line, and is briefer if that line also has to explain the last column.
fn legend(allergens: Size) {
  ui.with_size(height: :fit, (width, _) => {
    is_brief = columns.fitting(width, allergens) < allergens
    var runs = List<Run>()
    for answer in Answer.all {
      words = match answer {
        :may_or_unknown if is_brief => continue
        :may_or_unknown => "may contain + unknown"
        :may_contain if is_brief => "may"
        else => answer.words
      }

      runs.push(symbol_of(answer))
      runs.push(Run { text: " {words}  ", style: Style { dim: true } })
    }

    if is_brief {
      runs.push(Run { text: "+ more ← →", style: Style { bold: true } })
    }

    ui.styled_text(runs, wraps: false)
  })
}
