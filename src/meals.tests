// Giving meals and taking them back, from the keyboard, in the sample kitchen.
import ./desk { listed, sample_desk }
import ./keyboard { clear_box, down, end, escape }

test "a current label is given once, never against a NO, and can be taken back" {
  var desk = sample_desk((80, 24))
  expect desk.on_label(1, "Diner B", "g").contains("Can't give it: label 1 isn't current.")
  _ = desk.press("1py")
  expect desk.on_label(3, "Diner A", "g").contains("Can't give it: NO (Milk) for Diner A.")
  expect desk.state.meals.is_empty()
  expect desk.on_label(3, "Diner B", "g").contains("Gave label 3 to Diner B.")
  expect desk.on_label(3, "Diner B", "g").contains("Already given today to Diner B.")
  expect desk.on_label(3, "Diner C", "g").contains("│ Diner C  CHECK (Gluten)")
  expect desk.state.meals.size == 1

  _ = desk.press("y")
  desk.restart()
  screen = desk.on_label(3, "Diner A", "")
  expect not screen.contains("to ring")
    and listed(screen) == [
      "Diner A  NO (Milk)",
      "Diner C  CHECK (Gluten) · given today",
      "Diner B  OK · given today",
      "Given 2027-01-08 to Diner C",
      "Given 2027-01-08 to Diner B",
    ]

  expect desk.press("{end}dn").contains("to Diner B") and desk.state.meals.size == 2
  expect desk.press("dy").contains("Took back label 3 from Diner B.")
  expect desk.press("5{down}dy").contains("Deleted Diner B.")
  expect desk.press("dy").contains("Can't delete: their label 3 is in use.")
}

test "g moves on once a meal is recorded, and stops at a question and at the last diner" {
  var desk = sample_desk((80, 24))
  expect desk.press("4{down}eggg").contains("│ Diner B  CHECK (Mustard)")
  expect desk.press("ng").contains("│ Diner B  CHECK (Mustard)") and desk.state.meals.is_empty()
  expect desk.press("yg").contains("│ Diner C  CHECK (Gluten)")
  expect desk.press("yg").contains("Gave label 2 to Diner A.")
  expect desk.press("g").contains("Already given today to Diner A.")
}

test "a withdrawn label can't be given, and doesn't keep its diners" {
  var desk = sample_desk((80, 24))
  _ = desk.on_label(2, "Diner A", "g{escape}w")
  expect desk.on_label(2, "Diner B", "gy").contains("Diner B  CHECK (Mustard)\n")
  expect desk.press("g").contains("Can't give it: label 2 is withdrawn.")
  expect desk.press("5r{clear_box}Ann\rdy").contains("Deleted Ann.")

  // A new diner of that name is someone else.
  expect not desk.press("aAnn\r\r").contains("Given")
  expect listed(desk.on_label(2, "Ann", "")).last() == "Given 2027-01-08 to Ann"
}

test "a label can be given again on another day, and a diner's meals are listed newest first" {
  var desk = sample_desk((80, 24))
  for day in [9, 10, 8] {
    desk.date = desk.date.with_day(day)
    _ = desk.on_label(2, "Diner A", "g")
  }

  expect listed(desk.press("5\r"))[4..] == [
    "Given Lentil soup, label 2, 2027-01-10",
    "Given Lentil soup, label 2, 2027-01-09",
    "Given Lentil soup, label 2, 2027-01-08",
  ]
  expect desk.press("{down.repeat(5)}dy").contains("Took back label 2 from Diner A.")
  expect desk.state.meals.keys().map(serving => serving.given_on.day) == [10, 8]
}

test "a label's list says when its verdicts aren't about what was printed" {
  var desk = sample_desk((80, 24))
  expect not desk.on_label(2, "Diner A", "").contains("Not current")
  _ = desk.press("1aToast\rpyu")
  lines = listed(desk.on_label(3, "Diner A", ""))
  expect lines[..2] == ["Not current. These are for today's dish:", "Diner A  CHECK (Milk)"]
}

test "the question that takes a meal back ignores other keys, and Esc closes it" {
  var desk = sample_desk((80, 24))
  _ = desk.on_label(2, "Diner A", "g")
  question = desk.on_label(2, "Given", "d")
  expect question.contains("Take back this meal?")
  for key in ["x", "u", "q", "1", "\r"] { expect desk.press(key) == question }
  expect not desk.session.has_quit()

  screen = desk.press(escape)
  expect not screen.contains("Take back this meal?")
  expect listed(screen).has("Given 2027-01-08 to Diner A")
}
