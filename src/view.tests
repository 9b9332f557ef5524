// What holds on every page: the help, the hints for keys, and any key at any size.
import ./desk { Desk, sample_desk }
import ./fixtures { id_of, pie_kitchen, product, today }
import ./keyboard { down, end, escape, page_down }
import ./kitchen { Kitchen }
import ./labels

test "the help opens and closes" {
  var desk = Desk.new(pie_kitchen())
  expect desk.press("?").contains("suggest approved substitutes")
  expect desk.press("").contains("PgDn more") and desk.press(page_down).contains("list who to ring")
  expect not desk.press(escape).contains("suggest approved substitutes")
}

test "a key stays on one line with its words" {
  var desk = Desk.new(pie_kitchen())
  screen = desk.press("3")
  for hint in ["o out of/in stock", "D drop allergen", "q quit"] { expect screen.contains(hint) }
}

test "whatever is pressed, the kitchen stays sound and the list of labels is fresh" (
  choices: List<u8>,
) {
  var desk = sample_desk((80, 24))
  _ = desk.press("")
  for choice in choices.first_items(60) {
    printed = desk.state.labels.map(label => label.wording())
    events = desk.session.active_events().filter(event => event != :key(:char('q'), :plain))
    desk.session.send_event(events[choice % events.size])
    _ = desk.press("")

    expect desk.state.kitchen.flaw() is none
    expect desk.state.reviews == Frozen.of(labels.review(desk.state.labels, desk.state.kitchen))
    expect desk.state.labels.first_items(printed.size).map(label => label.wording()) == printed
  }
}

test "every page can be drawn at any size" (columns: u8, rows: u8) {
  var desk = sample_desk((Int(columns), Int(rows) % 50))
  for keys in [
    "",
    "t",
    "1s",
    "\r",
    "n3v",
    "a",
    escape,
    "1\r",
    "p",
    "y4",
    "e",
    "g",
    "y5",
    "\r",
    "3n/carrots\rnR",
    "\r",
    "y4{down}e{end}d",
    "n",
    "5F",
    "\r",
    "?",
  ] {
    _ = desk.press(keys)
  }
}

type Columns = Int where 40 <= it <= 120
type Rows = Int where 12 <= it <= 40
type NameLength = Int where 0 <= it <= 100

test "at any size from 40 by 12, with names of any length, each page has what it's there to say" (
  columns: Columns,
  rows: Rows,
  length: NameLength,
) {
  long = " long".repeat(20)[..length].trim_end()
  var made = Kitchen.new()
  product(edit made, "Tin{long}")
  for number in 0..8 { product(edit made, "Jar {number}{long}") }
  fixtures.recipe(edit made, "Sauce{long}", made.foods.values().map(food => food.name[..]))
  fixtures.recipe(edit made, "Pie{long}", ["Sauce{long}"], is_on_menu: true)
  made.set_mark(id_of(made, "Tin{long}"), "Milk", :contains)
  label = labels.print(made, id_of(made, "Pie{long}"), 1, today())
  made.set_mark(id_of(made, "Tin{long}"), "Celery", none)

  pages: List<(Text, List<Text>)> = [
    ("", ["Cel Cru", "[?]", "Celery: unknown"]),
    ("3{end}", ["Cel Cru", "[?]", "Celery: unknown", "c contains"]),
    ("\r{down}\r{down}t", ["Celery in Tin", "unknown (left blank)"]),
    ("4", ["UNSAFE", "Celery: was free, now unknown", "CONTAINS: Milk", "w withdraw"]),
  ]
  for (keys, needed) in pages {
    var desk = Desk.new(made, (columns, rows), [label])
    screen = desk.press(keys).words().list().join(" ")
    for words in needed + ["1 out of date, 1 unsafe", "? help", "q quit"] {
      expect screen.contains(words)
    }
  }
}
