// The table of foods against allergens.
import extra/term_ui as ui
import extra/tui { Run, Style }
import ./app { App }
import ./kitchen { Id, Mark }

const cell_width = 4
const min_name_width = 18
const max_name_width = 40

// The width of the names, and the allergens that fit beside them.
type Layout { name_width: Size, first: Size, end: Size }

// If the allergens don't all fit, this scrolls sideways to keep the selected one in view.
fn layout(width: Size, allergens: Size, selected: Size) -> Layout {
  room = width - 1  // The list's scroll bar takes a column.
  fitting = ((room - min_name_width) / cell_width).clamp(1, allergens)
  first = max(selected + 1 - fitting, 0)
  name_width = (room - fitting * cell_width).clamp(1, max_name_width)
  Layout { name_width, first, end: first + fitting }
}

// Cuts or pads the text to exactly this many columns.
fn fit(text: Str, width: Size) -> Text {
  shown = tui.truncate(text, width)
  shown + " ".repeat(width - tui.display_width(shown))
}

pub fn show(edit state: App) {
  ui.with_size((width, _) => {
    columns = layout(width, state.kitchen.allergens.size, state.column)
    rows = state.rows()
    heading(state, columns)
    state.row = ui.list("foods", rows.size, state.row, row => {
      food_row(state, rows[row], columns, row == state.row)
    })

    if ui.is_pressed(:left) { state.move_left() }
    if ui.is_pressed(:right) { state.move_right() }
  })
}

fn heading(state: App, columns: Layout) {
  var runs: List<Run> = [Run { text: fit("", columns.name_width) }]
  for column in columns.first..columns.end {
    short = Text.from_chars(state.kitchen.allergens[column].char_list().first_items(3))
    style = Style { bold: true, underline: column == state.column }
    runs.push(Run { text: " " })
    runs.push(Run { text: fit(short, cell_width - 1), style })
  }

  ui.styled_text(runs, wraps: false)
}

fn food_row(state: App, id: Id, columns: Layout, is_selected: Bool) {
  food = state.kitchen.foods[id]
  var runs: List<Run> = [Run { text: fit(food.name, columns.name_width) }]
  for column in columns.first..columns.end {
    (symbol, style) = cell(food.mark(state.kitchen.allergens[column]))
    is_cursor = is_selected and column == state.column
    text = if is_cursor { fit(" [{symbol}]", cell_width) } else { fit("  {symbol}", cell_width) }
    runs.push(Run { text, style })
  }

  ui.styled_text(runs, wraps: false)
}

// No cell is ever drawn empty, since a reader could take that for "free".
table cell(mark: Mark?) -> (Str, Style) {
  some(:contains)    => ("C", Style { color: :red, bold: true })
  some(:may_contain) => ("M", Style { color: :yellow, bold: true })
  some(:free)        => ("F", Style { color: :green })
  none               => ("?", Style { color: :magenta, bold: true })
}
