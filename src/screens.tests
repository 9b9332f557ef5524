// These tests read the screen as the cook does, and compare it with the slow model in fixtures.
// They cover the last stretch, from the proved answers to what's drawn.
import unicode
import extra/tui
import ./desk { Desk, cells, tall }
import ./fixtures { Plan, id_of, leaves, marks_in, pie_kitchen, product, symbol_for, today }
import ./keyboard { down, end, milk, right }
import ./kitchen { Id, Kitchen, Mark }
import ./labels

test "the menu has every dish, with the model's answer under each heading" (plan: Plan) {
  made = plan.build()
  var wide_desk = Desk.new(made, tall), narrow_desk = Desk.new(made, (50, 100))
  (wide, narrow) = (wide_desk.press(""), narrow_desk.press(""))
  expect wide.lines()[2].words().list() == [
    "Cel", "Cru", "Egg", "Fis", "Glu", "Lup", "Mil", "Mol", "Mus", "Pea", "Ses", "Soy", "Sul",
    "Tre",
  ]
  for name in ["R0", "R1", "R2", "R3"] {
    expected =
      made.allergens.map(allergen => symbol_for(marks_in(made, id_of(made, name), allergen)))
    expect cells(wide, name) == expected.join(" ")

    signs =
      ["C", "M", "?"].filter(sign => expected[6..].any(symbol => symbol.contains(sign))).join("")
    expect cells(narrow, name)
      == "{expected[..6].join(" ")} {if signs.is_empty() { "F" } else { signs }}"
  }
}

test "a trace draws each source with its own mark, and no product that's free" (plan: Plan) {
  made = plan.build()
  var desk = Desk.new(made, tall)
  lines = desk.press("{right.repeat(milk)}t").lines()
  found = leaves(made, id_of(made, "R0"), "Milk")
  expect lines.any(line => line.contains("is recorded as free"))
    == found.all(leaf => leaf.1 == :free)
  for (id, mark) in found {
    name = made.name(id)
    expected = match mark {
      some(:free) => ""
      some(:contains) => "{name}  contains (on its label)"
      some(:may_contain) => "{name}  may contain (on its label)"
      none if name.starts_with("R") => "{name}  unknown (no ingredients yet)"
      none => "{name}  unknown (left blank)"
    }

    expect lines[2..].any(line => line.contains(if mark == :free { name } else { expected }))
      == (mark != :free)
  }
}

test "a suggestion words every pair of marks, in the list and before the swap" {
  choices: List<Mark?> = [:contains, :may_contain, none, :free]
  (was, now) = (choices[each(0..4)], choices[each(0..4)])
  var made = Kitchen.new()
  product(edit made, "Old", [("Milk", was)])
  product(edit made, "Other", [("Milk", now)])
  fixtures.recipe(edit made, "Pie", ["Old"], is_on_menu: true)
  made.approve(id_of(made, "Old"), id_of(made, "Other"))

  words = if now == :contains {
    "contains"
  } else if now == :may_contain {
    "may contain"
  } else {
    "unknown"
  }

  expected: List<Text> = if now == :free {
    if was == :free { ["nothing new"] } else { ["nothing new", "removes: Milk"] }
  } else if now == was {
    ["nothing new", "still {words}: Milk"]
  } else {
    ["NEW {words}: Milk"]
  }

  var desk = Desk.new(made, tall)
  for keys in ["s", "\r"] {
    lines = desk.press(keys).lines().map(line => Text(line.replace("│", " ").trim()))
    top = lines.find_last_where(line => line == "Other in place of Old, in Pie")
      else panic("it isn't suggested")
    expect lines[top + 1..].first_items(expected.size) == expected
    expect not lines[top + 1 + expected.size].contains("Milk")
  }
}

test "each suggestion is listed, and the one that's swapped is the one that was chosen" {
  var made = pie_kitchen()
  for name in ["Oil", "Lard"] {
    product(edit made, name)
    made.approve(id_of(made, "Butter"), id_of(made, name))
  }

  made.set_in_stock(id_of(made, "Butter"), false)
  var desk = Desk.new(made, tall)
  listed = desk.press("s").lines().filter(line => line.contains("in place of"))
  expect listed.size == 4 and listed.all(line => line.ends_with("(Butter has run out)"))

  row = each(0..4)
  swapped = "Put {listed[row].cut_text(" (").0}."
  expect desk.press("{down.repeat(row)}\ry").lines().has(swapped)
}

test "suggestions keep to the open recipe, and start with those that clear the selected allergen" {
  var made = pie_kitchen()
  product(edit made, "Ghee", [("Milk", :contains)])
  product(edit made, "Spread", [("Soya", :contains)])
  for name in ["Ghee", "Spread"] { made.approve(id_of(made, "Butter"), id_of(made, name)) }

  var desk = Desk.new(made, tall)
  lines = desk.press("/roux\r{down}{right.repeat(milk)}s").lines()
  expect lines.filter(line => line.contains("in place of"))
    == ["Spread in place of Butter, in Roux", "Ghee in place of Butter, in Roux"]
}

test "the selected cell names all of its sources, and a deep one keeps its depth in a trace" {
  var made = Kitchen.new()
  for name in ["Tin", "Jar"] { product(edit made, name, [("Celery", none)]) }
  fixtures.recipe(edit made, "Level 14", ["Tin", "Jar"])
  for level in reverse 0..14 {
    fixtures.recipe(edit made, "Level {level}", ["Level {level + 1}"], is_on_menu: level == 0)
  }

  var desk = Desk.new(made, tall)
  expect desk.press("").lines().has("  unknown: Tin, Jar")
  expect desk.press("t").lines().any(line => line.trim() == "15└ Jar  unknown (left blank)")
}

type Columns = Int where 40 <= it <= 120
type Rows = Int where 12 <= it <= 40
type NameLength = Int where 0 <= it <= 100

test "at any size from 40 by 12, with names of any length, each page has what it's there to say" (
  columns: Columns,
  rows: Rows,
  length: NameLength,
) {
  long = " long".repeat(20)[..length].trim_end()
  var made = Kitchen.new()
  product(edit made, "Tin{long}")
  for number in 0..8 { product(edit made, "Jar {number}{long}") }
  fixtures.recipe(edit made, "Sauce{long}", made.foods.values().map(food => food.name[..]))
  fixtures.recipe(edit made, "Pie{long}", ["Sauce{long}"], is_on_menu: true)
  made.set_mark(id_of(made, "Tin{long}"), "Milk", :contains)
  label = labels.print(made, id_of(made, "Pie{long}"), 1, today())
  made.set_mark(id_of(made, "Tin{long}"), "Celery", none)

  pages: List<(Text, List<Text>)> = [
    ("", ["Cel Cru", "[?]", "Celery: unknown"]),
    ("3{end}", ["Cel Cru", "[?]", "Celery: unknown", "c contains"]),
    ("\r{down}\r{down}t", ["Celery in Tin", "unknown (left blank)"]),
    ("4", ["UNSAFE", "Celery: was free, now unknown", "CONTAINS: Milk", "w withdraw"]),
  ]
  for (keys, needed) in pages {
    var desk = Desk.new(made, (columns, rows), [label])
    screen = desk.press(keys).words().list().join(" ")
    for words in needed + ["1 out of date, 1 unsafe", "? help", "q quit"] {
      expect screen.contains(words)
    }
  }
}

type Letter = narrow | wide | accented | flag
type Letters = List<Letter> where it.size <= 50

table drawn(letter: Letter) -> Text {
  :narrow   => "x"
  :wide     => "豆"
  :accented => "e\u{301}"
  :flag     => "🇫🇷"
}

test "a name in the table is whole if it fits, and otherwise keeps as much of each end" (
  letters: Letters,
  columns: Columns,
  is_out: Bool,
  is_ingredient: Bool,
) {
  name = "<{letters.map(letter => drawn(letter)).join("")}>"
  var made = Kitchen.new()
  _ = made.add_product(name)
  made.set_in_stock(id_of(made, name), not is_out)
  fixtures.recipe(edit made, "Pie", [name], is_on_menu: true)

  var desk = Desk.new(made, (columns, 100))
  lines = desk.press(if is_ingredient { "\r{down}" } else { "3" }).lines()
  (indent, tag) = (if is_ingredient { "  " } else { "" }, if is_out { " (out)" } else { "" })
  row = lines.first_where(line => line.contains("[?]")) else panic("it has no row")
  title = row.cut('[').0
  shown = title.trim_end().strip_prefix(indent)?.strip_suffix(tag) else panic("{title}")

  // The first cell has a space before its bracket.
  room = tui.display_width(title) - 1 - indent.size - tag.size
  if tui.display_width(name) <= room {
    expect shown == name
    return
  }

  (head, some(tail)) = shown.cut_text("…") else panic("{shown} isn't cut")
  whole = unicode.graphemes(name).list()
  expect whole.first_items(unicode.grapheme_count(head)).join("") == head
  expect whole.last_items(unicode.grapheme_count(tail)).join("") == tail

  // A wide letter can't be split, so each end may be a column short.
  expect (tui.display_width(head) - tui.display_width(tail)).abs() <= 2
  expect tui.display_width(shown) >= room - 2
}
