// Approving substitutes and swapping them in, and their warnings as they're drawn.
import ./desk { Desk, cells, tall }
import ./fixtures { id_of, pie_kitchen, product }
import ./keyboard { down, milk, page_down, right }
import ./kitchen { Kitchen, Mark }

test "a substitute is approved, suggested with all that's new, and swapped in" {
  var made = pie_kitchen()
  product(edit made, "Spread", [("Soya", :contains), ("Tree nuts", :may_contain), ("Lupin", none)])
  var desk = Desk.new(made)
  expect desk.press("s").contains("No approved substitute")
  expect desk.press("/butter\rvaspread\r").contains("Approved Spread for Butter.")

  for keys in ["1s", "\r"] {
    screen = desk.press(keys)
    expect screen.contains("Spread in place of Butter, in Roux")
    expect screen.contains("NEW contains: Soya") and screen.contains("NEW unknown: Lupin")
    expect screen.contains("NEW may contain: Tree nuts") and screen.contains("removes: Milk")
  }

  // The pie has butter of its own, so one swap doesn't free it of milk.
  expect desk.press("").contains("Pie: Lupin F → ?, Soya M? → C, Tree nuts F → M")
  expect cells(desk.press("y1"), "Pie") == "? F F F C ? C F F F F C F M"
  expect cells(desk.press("s\ry1"), "Pie") == "? F F F C ? F F F F F C F M"
}

test "a substitute with a blank label shows every allergen, even on a narrow screen" {
  var desk = Desk.new(pie_kitchen(), (40, 24))
  screen = desk.press("/potato\rvaMystery tin\r1s").words().list().join(" ")
  expect screen.contains("NEW unknown: {Kitchen.new().allergens.join(", ")}")
}

test "a withdrawn substitute isn't suggested" {
  var desk = Desk.new(pie_kitchen())
  expect desk.press("/potato\rvaflour\rd1s").contains("No approved substitute")
}

test "a long review of a swap starts with its warnings, and scrolls" {
  var made = pie_kitchen()
  for number in 10..50 {
    fixtures.recipe(edit made, "Pie {number}", ["Roux"], is_on_menu: true)
  }

  var desk = Desk.new(made)
  screen = desk.press("/flour\rvaMeal\r1s\r")
  expect screen.contains("│   NEW unknown: Celery") and screen.contains("y yes")
  expect desk.press(page_down.repeat(20)).contains("Pie 49:")
}

test "a suggestion words every pair of marks, in the list and before the swap" {
  choices: List<Mark?> = [:contains, :may_contain, none, :free]
  (was, now) = (choices[each(0..4)], choices[each(0..4)])
  var made = Kitchen.new()
  product(edit made, "Old", [("Milk", was)])
  product(edit made, "Other", [("Milk", now)])
  fixtures.recipe(edit made, "Pie", ["Old"], is_on_menu: true)
  made.approve(id_of(made, "Old"), id_of(made, "Other"))

  words = if now == :contains {
    "contains"
  } else if now == :may_contain {
    "may contain"
  } else {
    "unknown"
  }

  expected: List<Text> = if now == :free {
    if was == :free { ["nothing new"] } else { ["nothing new", "removes: Milk"] }
  } else if now == was {
    ["nothing new", "still {words}: Milk"]
  } else {
    ["NEW {words}: Milk"]
  }

  var desk = Desk.new(made, tall)
  for keys in ["s", "\r"] {
    lines = desk.press(keys).lines().map(line => Text(line.replace("│", " ").trim()))
    top = lines.find_last_where(line => line == "Other in place of Old, in Pie")
      else panic("it isn't suggested")
    expect lines[top + 1..].first_items(expected.size) == expected
    expect not lines[top + 1 + expected.size].contains("Milk")
  }
}

test "each suggestion is listed, and the one that's swapped is the one that was chosen" {
  var made = pie_kitchen()
  for name in ["Oil", "Lard"] {
    product(edit made, name)
    made.approve(id_of(made, "Butter"), id_of(made, name))
  }

  made.set_in_stock(id_of(made, "Butter"), false)
  var desk = Desk.new(made, tall)
  listed = desk.press("s").lines().filter(line => line.contains("in place of"))
  expect listed.size == 4 and listed.all(line => line.ends_with("(Butter has run out)"))

  row = each(0..4)
  swapped = "Put {listed[row].cut_text(" (").0}."
  expect desk.press("{down.repeat(row)}\ry").lines().has(swapped)
}

test "suggestions keep to the open recipe, and start with those that clear the selected allergen" {
  var made = pie_kitchen()
  product(edit made, "Ghee", [("Milk", :contains)])
  product(edit made, "Spread", [("Soya", :contains)])
  for name in ["Ghee", "Spread"] { made.approve(id_of(made, "Butter"), id_of(made, name)) }

  var desk = Desk.new(made, tall)
  lines = desk.press("/roux\r{down}{right.repeat(milk)}s").lines()
  expect lines.filter(line => line.contains("in place of"))
    == ["Spread in place of Butter, in Roux", "Ghee in place of Butter, in Roux"]
}
