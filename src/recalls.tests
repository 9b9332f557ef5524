// Bad news about a product that a label was printed with, and that has since left its dish.
import server/scenarios { start_command, write_file }
import ./desk { Desk, cells, sample_desk, unwrapped }
import ./fixtures { id_of, today }
import ./keyboard {
  clear_box, down, eggs, end, fish, gluten, home, milk, right, to_cell, to_column,
}
import ./machine { press }
import ./main
import ./meals
import ./sample
import ./verdicts

// Returns a desk at which Diner A has been given label 2, and Carrots have then left the soup.
fn desk_without_carrots() -> Desk {
  var desk = sample_desk((80, 24))
  screen = desk.on_label(2, "Diner A", "g/lentil soup\r{down}{down}d")
  expect screen.contains("Took Carrots out of Lentil soup.")
  expect desk.press("4").contains("out of date    2") and desk.to_ring() == []
  desk
}

test "bad news about a product that has left reaches its meals, after a rename and a restart" {
  var desk = desk_without_carrots()
  _ = desk.press("/carrots\rr{clear_box}Old carrots\r")
  desk.restart()
  screen = desk.press("{to_cell("old carrots", milk)}c4")
  expect screen.contains("UNSAFE         2")
  expect screen.contains("Made with Old carrots, which contains Milk;")
  expect desk.to_ring() == ["Diner A  NO (Milk)"]
  expect cells(desk.press("1"), "Lentil soup") == "C F F F M F F F ? F F ? F F"
}

test "a new delivery of a product that has left is a CHECK, until its label is typed in" {
  var desk = desk_without_carrots()
  expect desk.press("/carrots\rn4").contains("UNSAFE         2")
  expect desk.to_ring() == ["Diner A  CHECK (Milk)"]
  expect desk.press("{to_cell("carrots", 0)}{"f".repeat(14)}4").contains("out of date    2")
  expect desk.to_ring() == []
}

test "a label in use holds on to a product that has left, and one that's gone is all unknown" {
  var desk = sample_desk((80, 24))
  screen = desk.press("/roux\r{end}d4")
  expect screen.contains("UNSAFE         1")
  expect screen.contains("Made with Plain flour, which may contain Lupin;")
  expect desk.press("/plain flour\rdy").contains("Can't delete it: label 1 is in use.")
  expect desk.press("{right.repeat(5)}Dy").contains("Can't drop it: label 1 is unsafe for it.")
  expect desk.press("4wy/plain flour\rdy").contains("Deleted Plain flour.")

  desk.restart()
  words = unwrapped(desk.press("{desk.to_label(1)}w"))
  expect words.contains("UNSAFE 1")
  expect words.contains("Made with Plain flour, which was deleted, so is unknown for Celery, Eggs,")
}

test "a product that undo takes away is all unknown, and a new one of its name is another" {
  var desk = sample_desk((80, 24))
  _ = desk.press("/stewed\raPears\r{"f".repeat(14)}{home}py")
  expect not desk.on_label(3, "Diner A", "g").contains("to ring")
  _ = desk.press("{"u".repeat(15)}/stewed\raPears\r{"f".repeat(14)}")
  expect desk.to_ring() == ["Diner A  CHECK (Milk)"]
  expect desk.press("4")
    .contains("UNSAFE         3  2027-01-08  Stewed apples\n    Made with Pears")
}

test "a product of a label whose dish is gone still gives a NO" {
  var desk = sample_desk((80, 24))
  _ = desk.press("1aToast\raCarrots\r{home}py")
  _ = desk.on_label(3, "Diner A", "guu")
  expect desk.to_ring() == ["Diner A  CHECK (Milk)"]
  _ = desk.press("{to_cell("carrots", milk)}c")
  expect desk.to_ring() == ["Diner A  NO (Milk)"]
}

test "a kitchen from before labels kept their products opens with the bad news" with scenarios {
  is_deleted = each(false, true)
  scenarios.run(main.main, autostart: false, () => {
    var records = sample.records(today())
    (soup, carrots) = (id_of(records.kitchen, "Lentil soup"), id_of(records.kitchen, "Carrots"))
    diner = records.kitchen.diners_by_name()[0]
    records.meals[meals.Serving { label: 2, diner, given_on: today() }] = meals.Meal {
      name: "Diner A",
      accepted: verdicts.Reasons {},
    }

    records.kitchen.remove_ingredient(soup, carrots)
    records.kitchen.set_mark(carrots, "Milk", :contains)
    if is_deleted { records.kitchen.delete(carrots) }
    for edit label in records.labels { label.products = none }
    write_file("k/kitchen.json", records.to_json())

    cook = start_command("k", has_terminal: true)
    press(cook, "4", if is_deleted { "out of date    2" } else { "UNSAFE         2" })
    press(cook, "R", if is_deleted { "nobody to ring" } else { "NO (Milk)" })
  })
}

test "each product that has left is named with each risk, and reaches a diner who then avoids it" {
  var desk = sample_desk((80, 24))
  _ = desk.on_label(2, "Diner A", "g/lentil soup\r{down}dd")
  _ = desk.press("{to_cell("red lentils", gluten)}c{to_cell("carrots", eggs)}cb{right}m")
  differences = [
    "Made with Red lentils, which contains Gluten",
    "Made with Carrots, which contains Eggs",
    "Made with Carrots, which may contain Lupin",
    "Made with Carrots, which is unknown for Fish",
    "Gluten: was may contain, now free",
    "No longer has: Carrots, Red lentils",
  ]
  expect unwrapped(desk.press("4"))
    .contains("UNSAFE 2 2027-01-08 Lentil soup {differences.join("; ")} UNSAFE 1")
  expect desk.to_ring() == []

  _ = desk.press("5{to_column(fish)}x{right}x")
  expect desk.to_ring() == ["Diner A  NO (Lupin), CHECK (Fish)"]
}
