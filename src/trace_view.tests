// A mark's sources and its trace, as they're drawn.
import ./desk { Desk, sample_desk, tall }
import ./fixtures { Plan, id_of, leaves, pie_kitchen, product }
import ./keyboard { clear_box, down, escape, milk, right }
import ./kitchen { Kitchen }

test "the selected cell names its sources" {
  var desk = Desk.new(pie_kitchen())
  screen = desk.press(right.repeat(11))
  expect screen.contains("Soya: may contain, and partly unknown · Pie")
  expect screen.contains("may contain: Flour") and screen.contains("unknown: Stock")
}

test "the selected cell names all of its sources, and a deep one keeps its depth in a trace" {
  var made = Kitchen.new()
  for name in ["Tin", "Jar"] { product(edit made, name, [("Celery", none)]) }
  fixtures.recipe(edit made, "Level 14", ["Tin", "Jar"])
  for level in reverse 0..14 {
    fixtures.recipe(edit made, "Level {level}", ["Level {level + 1}"], is_on_menu: level == 0)
  }

  var desk = Desk.new(made, tall)
  expect desk.press("").lines().has("  unknown: Tin, Jar")
  expect desk.press("t").lines().any(line => line.trim() == "15└ Jar  unknown (left blank)")
}

test "a trace leads to the blank, and shows the answer once that's filled in" {
  var desk = Desk.new(pie_kitchen())
  screen = desk.press("t")
  expect screen.contains("Pie  unknown\n└ Sauce  unknown\n  └ Stock  unknown (left blank)")
  expect desk.press("{down}{down}\rf").contains("Stock is free of Celery.")
  expect desk.press(escape).contains("Everything in Pie is recorded as free of Celery.")
}

test "a trace names its allergen, however long the way to it is" {
  var desk = sample_desk((80, 24))
  _ = desk.press("r{clear_box}Smoked haddock and leek pie with parsley mash\r\r{down}{down}")
  _ = desk.press("r{clear_box}White sauce with nutmeg and bay\r\r{down}")
  expect desk.press("{right.repeat(milk)}t").contains("Milk in Roux")
}

test "a trace draws each source with its own mark, and no product that's free" (plan: Plan) {
  made = plan.build()
  var desk = Desk.new(made, tall)
  lines = desk.press("{right.repeat(milk)}t").lines()
  found = leaves(made, id_of(made, "R0"), "Milk")
  expect lines.any(line => line.contains("is recorded as free"))
    == found.all(leaf => leaf.1 == :free)
  for (id, mark) in found {
    name = made.name(id)
    expected = match mark {
      some(:free) => ""
      some(:contains) => "{name}  contains (on its label)"
      some(:may_contain) => "{name}  may contain (on its label)"
      none if name.starts_with("R") => "{name}  unknown (no ingredients yet)"
      none => "{name}  unknown (left blank)"
    }

    expect lines[2..].any(line => line.contains(if mark == :free { name } else { expected }))
      == (mark != :free)
  }
}
