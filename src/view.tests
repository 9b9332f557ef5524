// These tests type at a Desk, which runs the view with no terminal.
import ./desk { Desk, cells, sample_desk }
import ./fixtures { pie_kitchen, product }
import ./keyboard { clear_box, down, end, escape, home, lupin, milk, page_down, right, up }
import ./kitchen { Kitchen, Mark }
import ./labels
import ./storage

test "a narrow screen scrolls sideways to the selected allergen" {
  var desk = Desk.new(Kitchen.new(), (40, 12))
  expect not desk.press("aRice\r").contains("Tre")
  expect desk.press(right.repeat(20)).contains("Tre")
}

test "the menu shows what's carried up, and follows a change at once" {
  var desk = Desk.new(pie_kitchen())
  expect cells(desk.press(""), "Pie") == "? F F F C F C F F F F M? F F"
  expect cells(desk.press("/stock\rfc1"), "Pie") == "F C F F C F C F F F F M? F F"
}

test "the selected cell names its sources" {
  var desk = Desk.new(pie_kitchen())
  screen = desk.press(right.repeat(11))
  expect screen.contains("Soya: may contain, and partly unknown · Pie")
  expect screen.contains("may contain: Flour") and screen.contains("unknown: Stock")
}

test "a trace leads to the blank, and shows the answer once that's filled in" {
  var desk = Desk.new(pie_kitchen())
  screen = desk.press("t")
  expect screen.contains("Pie  unknown\n└ Sauce  unknown\n  └ Stock  unknown (left blank)")
  expect desk.press("{down}{down}\rf").contains("Stock is free of Celery.")
  expect desk.press(escape).contains("Everything in Pie is recorded as free of Celery.")
}

test "a substitute is approved, suggested with all that's new, and swapped in" {
  var made = pie_kitchen()
  product(edit made, "Spread", [("Soya", :contains), ("Tree nuts", :may_contain), ("Lupin", none)])
  var desk = Desk.new(made)
  expect desk.press("s").contains("No approved substitute")
  expect desk.press("/butter\rvaspread\r").contains("Approved Spread for Butter.")

  for keys in ["1s", "\r"] {
    screen = desk.press(keys)
    expect screen.contains("Spread in place of Butter, in Roux")
    expect screen.contains("NEW contains: Soya") and screen.contains("NEW unknown: Lupin")
    expect screen.contains("NEW may contain: Tree nuts") and screen.contains("removes: Milk")
  }

  // The pie has butter of its own, so one swap doesn't free it of milk.
  expect desk.press("").contains("Pie: Lupin F → ?, Soya M? → C, Tree nuts F → M")
  expect cells(desk.press("y1"), "Pie") == "? F F F C ? C F F F F C F M"
  expect cells(desk.press("s\ry1"), "Pie") == "? F F F C ? F F F F F C F M"
}

test "a substitute with a blank label shows every allergen, even on a narrow screen" {
  var desk = Desk.new(pie_kitchen(), (40, 24))
  screen = desk.press("/potato\rvaMystery tin\r1s").words().list().join(" ")
  expect screen.contains("NEW unknown: {Kitchen.new().allergens.join(", ")}")
}

test "a withdrawn substitute isn't suggested" {
  var desk = Desk.new(pie_kitchen())
  expect desk.press("/potato\rvaflour\rd1s").contains("No approved substitute")
}

test "the help opens and closes" {
  var desk = Desk.new(pie_kitchen())
  expect desk.press("?").contains("suggest approved substitutes")
  expect desk.press("").contains("PgDn more") and desk.press(page_down).contains("list who to ring")
  expect not desk.press(escape).contains("suggest approved substitutes")
}

test "a key stays on one line with its words" {
  var desk = Desk.new(pie_kitchen())
  screen = desk.press("3")
  for hint in ["o out of/in stock", "D drop allergen", "q quit"] { expect screen.contains(hint) }
}

test "whatever is pressed, the kitchen stays sound and the list of labels is fresh" (
  choices: List<u8>,
) {
  var desk = sample_desk((80, 24))
  _ = desk.press("")
  for choice in choices.first_items(60) {
    printed = desk.state.labels.map(label => label.wording())
    events = desk.session.active_events().filter(event => event != :key(:char('q'), :plain))
    desk.session.send_event(events[choice % events.size])
    _ = desk.press("")

    expect desk.state.kitchen.flaw() is none
    expect desk.state.reviews == Frozen.of(labels.review(desk.state.labels, desk.state.kitchen))
    expect desk.state.labels.first_items(printed.size).map(label => label.wording()) == printed
  }
}

test "every page can be drawn at any size" (columns: u8, rows: u8) {
  var desk = sample_desk((Int(columns), Int(rows) % 50))
  for keys in [
    "",
    "t",
    "1s",
    "\r",
    "n3v",
    "a",
    escape,
    "1\r",
    "p",
    "y4",
    "e",
    "g",
    "y5",
    "\r",
    "3n/carrots\rnR",
    "\r",
    "y4{down}e{end}d",
    "n",
    "5F",
    "\r",
    "?",
  ] {
    _ = desk.press(keys)
  }
}

test "a long review of a swap starts with its warnings, and scrolls" {
  var made = pie_kitchen()
  for number in 10..50 {
    fixtures.recipe(edit made, "Pie {number}", ["Roux"], is_on_menu: true)
  }

  var desk = Desk.new(made)
  screen = desk.press("/flour\rvaMeal\r1s\r")
  expect screen.contains("│   NEW unknown: Celery") and screen.contains("y yes")
  expect desk.press(page_down.repeat(20)).contains("Pie 49:")
}

test "wide letters in a name don't push its cells out of their columns" {
  var desk = Desk.new(Kitchen.new())
  lines = desk.press("a{"豆腐".repeat(20)}\raRice\r").lines()
  expect tui.display_width(lines[3]) == tui.display_width(lines[4])
}

test "at 50 columns, the menu shows that the soup has unknowns out of sight" {
  var desk = sample_desk((50, 24))
  screen = desk.press("")
  expect screen.contains("Cel Cru Egg Fis Glu Lup +8\n")
  expect cells(screen, "Lentil soup") == "C F F F M F ?"
  expect cells(screen, "Fish pie (short)") == "F M F C C M CM"
  expect cells(screen, "Stewed apples") == "F F F F F F F"
  expect screen.contains("C contains  M may  ? unknown  F free  + more ← →")

  // The last column now stands for those on both sides.
  expect cells(desk.press(right.repeat(10)), "Lentil soup") == "F F F ? F F CM?"
  expect desk.press("").contains("Lup Mil Mol Mus Pea Ses +8\n")
}

test "at every width and scroll position, a lone blank is on the menu" {
  width = each(10..=82)
  var made = Kitchen.new()
  product(edit made, "Tin", [(each("Celery", "Milk", "Tree nuts"), none)])
  fixtures.recipe(edit made, "Pie", ["Tin"], is_on_menu: true)

  var desk = Desk.new(made, (width, 40))
  for _ in 0..14 {
    lines = desk.press("").lines()
    heading = lines.find_where(line => line.starts_with("─")) else panic("there's no table")
    expect lines[heading + 1].contains("+") == (width < 75)
    expect lines[heading + 2].count("?") == 1
    _ = desk.press(right)
  }
}

test "at 40 by 12, the table shows the row that a mark would go in" {
  var desk = sample_desk((40, 12))
  expect cells(desk.press("3"), "Apples") == "F F F F F ┃"

  desk.state.save_problem = "{storage.Replaced {}}"
  expect desk.press("").contains("NOT SAVED") and desk.press("").contains("[F]")
}

test "a trace names its allergen, however long the way to it is" {
  var desk = sample_desk((80, 24))
  _ = desk.press("r{clear_box}Smoked haddock and leek pie with parsley mash\r\r{down}{down}")
  _ = desk.press("r{clear_box}White sauce with nutmeg and bay\r\r{down}")
  expect desk.press("{right.repeat(milk)}t").contains("Milk in Roux")
}

test "two brands with long names can be told apart in the pantry" {
  var desk = sample_desk((80, 24))
  screen = desk.press("3aVegetable stock cubes (Hillside)\raVegetable stock cubes (Riverside)\r")
  expect screen.contains("\nVegetable s… (Hillside) ")
  expect screen.contains("\nVegetable s…(Riverside) ")
}
