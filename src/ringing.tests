// Who to ring: when a meal is listed, what holds it there, and what marking it as rung accepts.
import extra/term_ui as ui
import ./desk { Desk, listed, sample_desk, unwrapped }
import ./keyboard { down, end, escape, home, milk, mustard, peanuts, right, to_cell, to_column }
import ./verdicts { Reasons }

// Returns a desk at which Diners A and B have been given label 2.
fn soup_desk() -> Desk {
  var desk = sample_desk((80, 24))
  _ = desk.on_label(2, "Diner A", "g")
  expect not desk.on_label(2, "Diner B", "gy").contains("to ring")
  desk
}

test "a harmless delivery leaves nobody to ring, once it's typed in" {
  var desk = soup_desk()
  expect desk.press("/carrots\rn").contains("2 to ring")
  expect desk.to_ring() == ["Diner B  CHECK (Mustard, Peanuts)", "Diner A  CHECK (Milk)"]
  expect not desk.press("{to_cell("carrots", 0)}{"f".repeat(14)}").contains("to ring")
}

test "a NO stays through a change, undo and a restart, until it's rung" {
  var desk = soup_desk()
  for keys in ["{to_cell("carrots", milk)}c", "/lentil soup\r{down}{down}d", "uu", ""] {
    if keys.is_empty() { desk.restart() }
    expect desk.press(keys).contains("1 to ring")
    expect listed(desk.press("R"))
      == ["Diner A  01632 960001", "Lentil soup, label 2, 2027-01-08", "NO (Milk)"]
  }

  expect desk.press("{desk.to_label(2)}w").contains("Can't withdraw it")
  screen = desk.on_label(2, "Given 2027-01-08 to Diner A  NO (Milk) · to ring", "d")
  expect screen.contains("Can't take it back")
  expect desk.press("R\r").contains("│ NO (Milk)") and desk.press("\rn").contains("1 to ring")
  expect not desk.press("\ry").contains("1 to ring") and desk.to_ring() == []
  expect desk.press("{desk.to_label(2)}w").contains("Withdrew label 2.")
}

test "accepting a CHECK doesn't accept a later NO, nor one NO another" {
  var desk = sample_desk((80, 24))
  _ = desk.on_label(2, "Diner B", "gy{to_cell("stock cubes", mustard)}m")
  expect desk.press("4").contains("out of date    2")
  expect desk.to_ring() == ["Diner B  NO (Mustard)"]
  _ = desk.press("\ry")
  expect desk.to_ring() == []
  _ = desk.press("{to_cell("carrots", peanuts)}c")
  expect desk.to_ring() == ["Diner B  NO (Mustard, Peanuts)"]
}

test "what a label says counts, though its dish has changed" {
  var desk = sample_desk((80, 24))
  _ = desk.on_label(2, "Diner A", "g/lentil soup\r{end}d5x")
  expect listed(desk.press("\r")).has("Lentil soup  OK")
  expect desk.to_ring() == ["Diner A  NO (Celery)"]

  desk.session = ui.Session.new((40, 12))
  for tab in 1..=5 {
    screen = desk.press("{tab}")
    expect screen.contains("1 to ring") and screen.contains("2 out of date, 1 unsafe")
  }
}

test "a meal outlasts its diner, and is judged only while its label is in use" {
  var desk = sample_desk((80, 24))
  _ = desk.press("5aDiner D\r")
  screen = desk.on_label(2, "Diner D", "gyu")
  expect desk.state.kitchen.diner_named("Diner D") is none
  expect listed(screen).has("Given 2027-01-08 to Diner D") and desk.to_ring() == []

  _ = desk.on_label(2, "Diner A", "g{escape}w{to_cell("carrots", milk)}c")
  expect desk.to_ring() == []
  _ = desk.press("{desk.to_label(2)}w")
  expect desk.to_ring()
    == ["Diner A  NO (Milk)", "Diner D  CHECK (Celery, Gluten, Milk, Mustard, Soya)"]
  expect desk.press("").contains("Diner D  no phone")
}

test "a NO that's been rung stays accepted through undo, and covers a CHECK" {
  var desk = soup_desk()
  _ = desk.press("{to_cell("carrots", milk)}cR\ry")
  for keys in ["u", "{to_cell("carrots", milk)}b", "{to_cell("carrots", milk)}c"] {
    _ = desk.press(keys)
    expect desk.to_ring() == []
  }
}

test "the list has NO first and then the newest, and its cursor stays on a meal" {
  var desk = sample_desk((80, 24))
  for (day, name) in [(8, "Diner A"), (10, "Diner C"), (9, "Diner B")] {
    desk.date = desk.date.with_day(day)
    _ = desk.on_label(2, name, "gy")
  }

  _ = desk.press("5{end}b/carrots\rn")
  names = desk.to_ring().map(line => Text(line[..7]))
  expect names == ["Diner C", "Diner B", "Diner A"]
  _ = desk.press("{to_cell("carrots", milk)}m{escape}")
  expect desk.to_ring().map(line => Text(line[..7])) == ["Diner A", "Diner C", "Diner B"]
  expect desk.press("{down}{down}/carrots\r{to_column(peanuts)}c{escape}\r").contains("│ Diner B")
}

test "at 40 by 12, the list and the questions show all 14 reasons" {
  var desk = sample_desk((40, 12))
  _ = desk.press("5aDiner D\rp020 7946 0000\r1aToast\rpy4{down}e{end}")
  all = "CHECK ({desk.state.kitchen.allergens.join(", ")})"
  for keys in ["", "g"] { expect unwrapped(desk.press(keys)).contains("Diner D {all}") }

  expect desk.press("y3AKiwi\r").contains("R ring")
  for keys in ["R", "\r"] {
    screen = unwrapped(desk.press(keys))
    expect screen.contains(
      "Diner D 020 7946 0000 Toast, label 3, 2027-01-08 {all.replace(")", ", Kiwi)")}"
    )
  }
}

test "a NO outlasts its cause, its diner and its allergen" {
  var desk = sample_desk((80, 24))
  _ = desk.press("5aAnn\r{"e".repeat(14)}AKiwi\rx/carrots\rf/red lentils\rf/stock\rf1{down}py")
  expect not desk.on_label(3, "Ann", "g").contains("to ring")
  expect desk.press("/carrots\rm").contains("1 to ring")

  (keys, notice) = each(
    ("fy", "Carrots is free of Kiwi."),
    ("fy5bDy", "Removed Kiwi."),
    ("5ey", "Ann can eat Kiwi."),
    ("u".repeat(30), "There's nothing to undo."),
  )
  expect desk.press(keys).contains(notice)
  desk.restart()
  expect desk.state.calls.values().map(reasons => reasons.no) == [["Kiwi"]]
}

test "a meal whose dish is gone is all unknown, and still has what its label says" {
  var desk = sample_desk((80, 24))
  _ = desk.press("5{down}b1aToast\raMacaroni\r{home}py")
  expect not desk.on_label(3, "Diner B", "g").contains("to ring")
  expect desk.press("uu").contains("1 to ring")
  expect desk.state.calls.values() == [Reasons { check: ["Celery", "Mustard", "Peanuts"] }]
  _ = desk.press("5{down}{right.repeat(4)}x")
  expect desk.state.calls.values().map(reasons => reasons.no) == [["Gluten"]]
}

test "what's accepted holds when its allergen comes back, in any spelling" {
  var desk = sample_desk((80, 24))
  _ = desk.on_label(2, "Diner C", "gy")
  screen = desk.press("5{right.repeat(4)}DyA{each("Gluten", "gluten")}\r")
  expect screen.contains("Added") and not screen.contains("to ring")
  expect desk.press("{end}x").contains("1 to ring")
}

test "a meal to ring can't be taken back, nor its label withdrawn, even for a CHECK" {
  var desk = soup_desk()
  _ = desk.press("{to_cell("carrots", milk)}{each("b", "c")}")
  expect desk.press("{desk.to_label(2)}w")
    .contains("Can't withdraw it: label 2 has a meal to ring.")
  expect desk.on_label(2, "Given 2027-01-08 to Diner A", "d").contains("Can't take it back")
  expect desk.on_label(2, "Given 2027-01-08 to Diner B", "dy").contains("Took back")
  expect desk.press("{desk.to_label(1)}wy").contains("Withdrew label 1.")
}
