// The table of foods as the cook reads it. This covers the last stretch, from the proved answers to
// what's drawn.
import unicode
import extra/tui
import ./desk { Desk, cells, sample_desk, tall }
import ./fixtures { Plan, id_of, marks_in, pie_kitchen, product, symbol_for }
import ./keyboard { down, right }
import ./kitchen { Kitchen }
import ./storage

test "the menu shows what's carried up, and follows a change at once" {
  var desk = Desk.new(pie_kitchen())
  expect cells(desk.press(""), "Pie") == "? F F F C F C F F F F M? F F"
  expect cells(desk.press("/stock\rfc1"), "Pie") == "F C F F C F C F F F F M? F F"
}

test "the menu has every dish, with the model's answer under each heading" (plan: Plan) {
  made = plan.build()
  var wide_desk = Desk.new(made, tall), narrow_desk = Desk.new(made, (50, 100))
  (wide, narrow) = (wide_desk.press(""), narrow_desk.press(""))
  expect wide.lines()[2].words().list() == [
    "Cel", "Cru", "Egg", "Fis", "Glu", "Lup", "Mil", "Mol", "Mus", "Pea", "Ses", "Soy", "Sul",
    "Tre",
  ]
  for name in ["R0", "R1", "R2", "R3"] {
    expected =
      made.allergens.map(allergen => symbol_for(marks_in(made, id_of(made, name), allergen)))
    expect cells(wide, name) == expected.join(" ")

    signs =
      ["C", "M", "?"].filter(sign => expected[6..].any(symbol => symbol.contains(sign))).join("")
    expect cells(narrow, name)
      == "{expected[..6].join(" ")} {if signs.is_empty() { "F" } else { signs }}"
  }
}

test "a narrow screen scrolls sideways to the selected allergen" {
  var desk = Desk.new(Kitchen.new(), (40, 12))
  expect not desk.press("aRice\r").contains("Tre")
  expect desk.press(right.repeat(20)).contains("Tre")
}

test "at 50 columns, the menu shows that the soup has unknowns out of sight" {
  var desk = sample_desk((50, 24))
  screen = desk.press("")
  expect screen.contains("Cel Cru Egg Fis Glu Lup +8\n")
  expect cells(screen, "Lentil soup") == "C F F F M F ?"
  expect cells(screen, "Fish pie (short)") == "F M F C C M CM"
  expect cells(screen, "Stewed apples") == "F F F F F F F"
  expect screen.contains("C contains  M may  ? unknown  F free  + more ← →")

  // The last column now stands for those on both sides.
  expect cells(desk.press(right.repeat(10)), "Lentil soup") == "F F F ? F F CM?"
  expect desk.press("").contains("Lup Mil Mol Mus Pea Ses +8\n")
}

test "at every width and scroll position, a lone blank is on the menu" {
  width = each(10..=82)
  var made = Kitchen.new()
  product(edit made, "Tin", [(each("Celery", "Milk", "Tree nuts"), none)])
  fixtures.recipe(edit made, "Pie", ["Tin"], is_on_menu: true)

  var desk = Desk.new(made, (width, 40))
  for _ in 0..14 {
    lines = desk.press("").lines()
    heading = lines.find_where(line => line.starts_with("─")) else panic("there's no table")
    expect lines[heading + 1].contains("+") == (width < 75)
    expect lines[heading + 2].count("?") == 1
    _ = desk.press(right)
  }
}

test "at 40 by 12, the table shows the row that a mark would go in" {
  var desk = sample_desk((40, 12))
  expect cells(desk.press("3"), "Apples") == "F F F F F ┃"

  desk.state.save_problem = "{storage.Replaced {}}"
  expect desk.press("").contains("NOT SAVED") and desk.press("").contains("[F]")
}

test "wide letters in a name don't push its cells out of their columns" {
  var desk = Desk.new(Kitchen.new())
  lines = desk.press("a{"豆腐".repeat(20)}\raRice\r").lines()
  expect tui.display_width(lines[3]) == tui.display_width(lines[4])
}

test "two brands with long names can be told apart in the pantry" {
  var desk = sample_desk((80, 24))
  screen = desk.press("3aVegetable stock cubes (Hillside)\raVegetable stock cubes (Riverside)\r")
  expect screen.contains("\nVegetable s… (Hillside) ")
  expect screen.contains("\nVegetable s…(Riverside) ")
}

type Columns = Int where 40 <= it <= 120
type Letter = narrow | wide | accented | flag
type Letters = List<Letter> where it.size <= 50

table drawn(letter: Letter) -> Text {
  :narrow   => "x"
  :wide     => "豆"
  :accented => "e\u{301}"
  :flag     => "🇫🇷"
}

test "a name in the table is whole if it fits, and otherwise keeps as much of each end" (
  letters: Letters,
  columns: Columns,
  is_out: Bool,
  is_ingredient: Bool,
) {
  name = "<{letters.map(letter => drawn(letter)).join("")}>"
  var made = Kitchen.new()
  _ = made.add_product(name)
  made.set_in_stock(id_of(made, name), not is_out)
  fixtures.recipe(edit made, "Pie", [name], is_on_menu: true)

  var desk = Desk.new(made, (columns, 100))
  lines = desk.press(if is_ingredient { "\r{down}" } else { "3" }).lines()
  (indent, tag) = (if is_ingredient { "  " } else { "" }, if is_out { " (out)" } else { "" })
  row = lines.first_where(line => line.contains("[?]")) else panic("it has no row")
  title = row.cut('[').0
  shown = title.trim_end().strip_prefix(indent)?.strip_suffix(tag) else panic("{title}")

  // The first cell has a space before its bracket.
  room = tui.display_width(title) - 1 - indent.size - tag.size
  if tui.display_width(name) <= room {
    expect shown == name
    return
  }

  (head, some(tail)) = shown.cut_text("…") else panic("{shown} isn't cut")
  whole = unicode.graphemes(name).list()
  expect whole.first_items(unicode.grapheme_count(head)).join("") == head
  expect whole.last_items(unicode.grapheme_count(tail)).join("") == tail

  // A wide letter can't be split, so each end may be a column short.
  expect (tui.display_width(head) - tui.display_width(tail)).abs() <= 2
  expect tui.display_width(shown) >= room - 2
}
