// What the foods' table and the diners' share: a row for each name, and a column for each allergen.
import unicode
import extra/term_ui as ui
import extra/tui { Run, Style }
import ./app { App }
import ./columns { Layout, cell_width, layout }

// Cuts or pads the text to exactly this many columns.
pub fn fit(text: Str, width: Size) -> Text {
  shown = tui.truncate(text, width)
  shown + " ".repeat(width - tui.display_width(shown))
}

// Names often differ only at one end, as with a brand in brackets, so both ends are kept.
pub fn cut_middle(name: Str, width: Size) -> Text {
  if tui.display_width(name) <= width { return name }
  start = tui.truncate(name, width / 2 + 1)  // This ends in the ellipsis.
  start + unicode.truncate_start(name, width - tui.display_width(start), ellipsis: "")
}

// Draws the heading and `count` rows, and moves the cursor among them.
pub fn frame(edit state: App, name: Str, count: Size, draw_row: fn(App, Size, Layout)) {
  ui.with_size((width, _) => {
    window = layout(width, state.kitchen.allergens.size, state.place.column)
    heading(state, window)
    state.place.row = ui.list(name, count, state.place.row, row => draw_row(state, row, window))

    if ui.is_pressed(:left) { state.move_left() }
    if ui.is_pressed(:right) { state.move_right() }
  })
}

// Returns three letters for each allergen. If its first three are taken, it gets a later letter, or
// failing that, its column's number.
fn abbreviations(allergens: [Text]) -> List<Text> {
  var shorts = List<Text>()
  for column, allergen in allergens {
    letters = allergen.char_list().filter(char => not char.is_space())
    start = Text.from_chars(letters.first_items(2))
    options = if letters.size <= 2 { [start] } else { letters[2..].map(char => "{start}{char}") }
    shorts.push(options.first_where(short => not shorts.has(short)) else "#{column + 1}")
  }

  shorts
}

fn heading(state: App, window: Layout) {
  shorts = abbreviations(state.kitchen.allergens)
  var runs: List<Run> = [Run { text: fit("", window.name_width) }]
  for column in window.first..window.end {
    style = Style { bold: true, underline: column == state.place.column }
    runs.push(Run { text: " " })
    runs.push(Run { text: fit(shorts[column], cell_width - 1), style })
  }

  hidden = shorts.size - (window.end - window.first)
  if hidden > 0 {
    runs.push(Run { text: " +{hidden}", style: Style { bold: true } })
  }

  ui.styled_text(runs, wraps: false)
}

// Draws a row. `marks` has a symbol for every allergen, and `summary` those for the last column.
pub fn cells(state: App, row: Size, window: Layout, take name: Run, marks: [Run], summary: [Run]) {
  var runs: List<Run> = [name]
  for column in window.first..window.end {
    symbol = marks[column].text
    is_cursor = row == state.place.row and column == state.place.column
    text = if is_cursor { "[{symbol}]" } else { "{symbol} " }
    runs.push(Run { text: text.pad_start(cell_width), style: marks[column].style })
  }

  for at, mark in summary {
    runs.push(if at == 0 { Run { text: " {mark.text}", style: mark.style } } else { mark })
  }

  ui.styled_text(runs, wraps: false)
}

expect abbreviations(["Peanuts", "Peas", "Pea", "Ox"]) == ["Pea", "Pes", "#3", "Ox"]
