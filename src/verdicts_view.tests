import ./desk { Desk, listed, sample_desk }
import ./fixtures { Plan, id_of, leaves }
import ./keyboard { down, escape, left, right }
import ./kitchen { Kitchen, Stance }

const diner_a_verdicts: List<Text> = [
  "Fish pie  NO (Milk)",
  "Lentil soup  OK",
  "Macaroni cheese  NO (Milk)",
  "Stewed apples  OK",
]

fn flagged(screen: Str) -> List<Text> {
  screen.lines()
    .filter_map(line => line.strip_prefix("! "))
    .map(line => Text(line.cut_text("  ").0))
}

test "the sample's verdicts, by diner and by dish, and who's flagged" {
  var desk = sample_desk((80, 24))
  expect listed(desk.press("5\r")) == diner_a_verdicts
  expect listed(desk.press("1{down}e"))
    == ["Diner B  CHECK (Mustard)", "Diner C  CHECK (Gluten)", "Diner A  OK"]
  expect flagged(desk.press("5")) == []
  expect flagged(desk.press("1{down.repeat(3)}o5")) == ["Diner C"]
}

test "a new diner and a new allergen start blank" {
  var desk = sample_desk((80, 24))
  lines = listed(desk.press("5aDiner D\r\r"))
  expect lines.has("Stewed apples  OK")
    and lines.has("Lentil soup  CHECK (Celery, Gluten, Mustard, Soya)")
  expect desk.press("5adiner  d\r").contains("There's already a \"Diner D\".")
  expect flagged(desk.press("{escape}AKiwi\r")) == ["Diner A", "Diner B", "Diner C", "Diner D"]
  expect listed(desk.press("e\r")) == diner_a_verdicts
  expect desk.press("5{left.repeat(5)}Dy").contains("Can't drop it: Diner B avoids it.")
  expect desk.press("{right.repeat(5)}Dy").contains("Removed Kiwi.")
}

test "a verdict shows all its reasons, and the cursor follows a diner whose verdict changes" {
  var desk = sample_desk((80, 24))
  expect listed(desk.press("5{down}{down}x1{down}e"))
    == ["Diner C  NO (Celery), CHECK (Gluten)", "Diner B  CHECK (Mustard)", "Diner A  OK"]
  expect listed(desk.press("u"))[1] == "Diner C  CHECK (Gluten)"
  expect desk.press("\r").contains("› Diner C")
}

test "with nothing on the menu, everyone is flagged" {
  var desk = Desk.new(Kitchen.new())
  expect flagged(desk.press("5aAnn\r{"e".repeat(14)}")) == ["Ann"]
  expect desk.press("\r").contains("There's nothing on the menu.")
}

test "the verdicts on the screen are the model's" (plan: Plan, milk: Stance?) {
  var made = plan.build()
  ann = made.add_diner("Ann")
  for allergen in copy made.allergens { made.set_stance(ann, allergen, :can_eat) }
  made.set_stance(ann, "Milk", milk)

  expected = ["R0", "R1", "R2", "R3"].map(name => {
    marks = leaves(made, id_of(made, name), "Milk").map(leaf => leaf.1)
    if milk == :can_eat or marks.all(mark => mark == :free) { return "{name}  OK" }
    is_no = milk == :avoids and (marks.has(:contains) or marks.has(:may_contain))
    "{name}  {if is_no { "NO" } else { "CHECK" }} (Milk)"
  })

  var desk = Desk.new(made)
  expect flagged(desk.press("5")).is_empty() == expected.any(line => line.ends_with("OK"))
  expect listed(desk.press("\r")) == expected
  for row, line in expected {
    expect listed(desk.press("1{down.repeat(row)}e")) == ["Ann{line[2..]}"]
  }
}
