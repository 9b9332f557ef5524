// These tests give meals from the keyboard, in the sample kitchen.
import extra/term_ui as ui
import ./desk { Desk, down, escape, home, left, listed, right, sample_desk }

const end = "\x1b[F"

// Returns the keys that select a label on the Labels tab, wherever it's listed.
fn Desk.to_label(self, number: Size) -> Text {
  row = @state.reviews.find_where(review => review.index + 1 == number) else panic("no such label")
  "4{down.repeat(row)}"
}

// Opens the label's list, moves to the line that starts with these words, and types the keys.
fn Desk.on_label(edit self, number: Size, words: Str, keys: Str) -> Text {
  lines = listed(@press("{@to_label(number)}e")).filter(line => not line.starts_with("Not current"))
  row = lines.find_where(line => line.starts_with(words)) else panic("{words} isn't in {lines}")
  @press("{down.repeat(row)}{keys}")
}

test "case 3: a current label is given once, never against a NO, and can be taken back" {
  var desk = sample_desk((80, 24))
  expect desk.on_label(1, "Diner B", "g").contains("Can't give it: label 1 isn't current.")
  _ = desk.press("1py")
  expect desk.on_label(3, "Diner A", "g").contains("Can't give it: NO (Milk) for Diner A.")
  expect desk.state.meals.is_empty()
  expect desk.on_label(3, "Diner B", "g").contains("Gave label 3 to Diner B.")
  expect desk.on_label(3, "Diner B", "g").contains("Already given today to Diner B.")
  expect desk.on_label(3, "Diner C", "g").contains("│ Diner C  CHECK (Gluten)")
  expect desk.state.meals.size == 1

  _ = desk.press("y")
  desk.restart()
  screen = desk.on_label(3, "Diner A", "")
  expect not screen.contains("to ring")
    and listed(screen) == [
      "Diner A  NO (Milk)",
      "Diner C  CHECK (Gluten) · given today",
      "Diner B  OK · given today",
      "Given 2027-01-08 to Diner C",
      "Given 2027-01-08 to Diner B",
    ]

  expect desk.press("{end}dn").contains("to Diner B") and desk.state.meals.size == 2
  expect desk.press("dy").contains("Took back label 3 from Diner B.")
  expect desk.press("5{down}dy").contains("Deleted Diner B.")
  expect desk.press("dy").contains("Can't delete them: they've had a meal, and label 3 is in use.")
}

test "g moves on once a meal is recorded, and stops at a question and at the last diner" {
  var desk = sample_desk((80, 24))
  expect desk.press("4{down}eggg").contains("│ Diner B  CHECK (Mustard)")
  expect desk.press("ng").contains("│ Diner B  CHECK (Mustard)") and desk.state.meals.is_empty()
  expect desk.press("yg").contains("│ Diner C  CHECK (Gluten)")
  expect desk.press("yg").contains("Gave label 2 to Diner A.")
  expect desk.press("g").contains("Already given today to Diner A.")
}

test "a withdrawn label can't be given, and doesn't keep its diners" {
  var desk = sample_desk((80, 24))
  _ = desk.on_label(2, "Diner A", "g{escape}w")
  expect desk.on_label(2, "Diner B", "gy").contains("Diner B  CHECK (Mustard)\n")
  expect desk.press("g").contains("Can't give it: label 2 is withdrawn.")
  expect desk.press("5r\x15Ann\rdy").contains("Deleted Ann.")

  // A new diner of that name is someone else.
  expect not desk.press("aAnn\r\r").contains("Given")
  expect listed(desk.on_label(2, "Ann", "")).last() == "Given 2027-01-08 to Ann"
}

test "a label can be given again on another day, and a diner's meals are listed newest first" {
  var desk = sample_desk((80, 24))
  for day in [9, 10, 8] {
    desk.date = desk.date.with_day(day)
    _ = desk.on_label(2, "Diner A", "g")
  }

  expect listed(desk.press("5\r"))[4..] == [
    "Given Lentil soup, label 2, 2027-01-10",
    "Given Lentil soup, label 2, 2027-01-09",
    "Given Lentil soup, label 2, 2027-01-08",
  ]
  expect desk.press("{down.repeat(5)}dy").contains("Took back label 2 from Diner A.")
  expect desk.state.meals.keys().map(serving => serving.given_on.day) == [10, 8]
}

test "undo neither takes a meal back nor brings one back" {
  var desk = sample_desk((80, 24))
  _ = desk.press("3o")
  expect desk.on_label(2, "Diner A", "gu").contains("Given 2027-01-08 to Diner A")
  _ = desk.press("3o")
  expect not desk.on_label(2, "Given", "dyu").contains("Given")
}

test "a label's list says when its verdicts aren't about what was printed" {
  var desk = sample_desk((80, 24))
  expect not desk.on_label(2, "Diner A", "").contains("Not current")
  _ = desk.press("1aToast\rpyu")
  lines = listed(desk.on_label(3, "Diner A", ""))
  expect lines[..2] == ["Not current. These are for today's dish:", "Diner A  CHECK (Milk)"]
}

// Returns the keys that select a product's cell, from any page.
fn cell(product: Str, column: Size) -> Text {
  "3/{product}\r{left.repeat(15)}{right.repeat(column)}"
}

const milk = 6

// The lines of label 2's list that are about its meals to ring.
fn Desk.to_ring(edit self) -> List<Text> {
  lines = listed(@press("{@to_label(2)}e")).filter_map(line => line.strip_suffix(" · to ring"))
  lines.map(line => Text(line.trim_prefix("Given 2027-01-08 to ")))
}

// Returns a desk at which Diners A and B have been given label 2.
fn soup_desk() -> Desk {
  var desk = sample_desk((80, 24))
  _ = desk.on_label(2, "Diner A", "g")
  expect not desk.on_label(2, "Diner B", "gy").contains("to ring")
  desk
}

test "case 4: a harmless delivery leaves nobody to ring, once it's typed in" {
  var desk = soup_desk()
  expect desk.press("/carrots\rn").contains("2 to ring")
  expect desk.to_ring() == ["Diner B  CHECK (Mustard, Peanuts)", "Diner A  CHECK (Milk)"]
  expect not desk.press("{cell("carrots", 0)}{"f".repeat(14)}").contains("to ring")
}

test "case 7: what a label says counts, though its dish has changed" {
  var desk = sample_desk((80, 24))
  _ = desk.on_label(2, "Diner A", "g/lentil soup\r{end}d5x")
  expect listed(desk.press("\r")).has("Lentil soup  OK")
  expect desk.to_ring() == ["Diner A  NO (Celery)"]

  desk.session = ui.Session.new((40, 12))
  for tab in 1..=5 {
    screen = desk.press("{tab}")
    expect screen.contains("1 to ring") and screen.contains("2 out of date, 1 unsafe")
  }
}

test "a NO outlasts its cause, its diner and its allergen" {
  var desk = sample_desk((80, 24))
  _ = desk.press("5aAnn\r{"e".repeat(14)}AKiwi\rx/carrots\rf/red lentils\rf/stock\rf1{down}py")
  expect not desk.on_label(3, "Ann", "g").contains("to ring")
  expect desk.press("/carrots\rm").contains("1 to ring")

  (keys, notice) = each(
    ("fy", "Carrots is free of Kiwi."),
    ("fy5bDy", "Removed Kiwi."),
    ("5ey", "Ann can eat Kiwi."),
    ("u".repeat(30), "There's nothing to undo."),
  )
  expect desk.press(keys).contains(notice)
  desk.restart()
  expect desk.state.calls.values().map(reasons => reasons.no) == [["Kiwi"]]
}

test "a meal whose dish is gone is all unknown, and still has what its label says" {
  var desk = sample_desk((80, 24))
  _ = desk.press("5{down}b1aToast\raMacaroni\r{home}py")
  expect not desk.on_label(3, "Diner B", "g").contains("to ring")
  expect desk.press("uu").contains("1 to ring")
  expect desk.state.calls.values() == [Reasons { check: ["Celery", "Mustard", "Peanuts"] }]
  _ = desk.press("5{down}{right.repeat(4)}x")
  expect desk.state.calls.values().map(reasons => reasons.no) == [["Gluten"]]
}

test "what's accepted holds when its allergen comes back, in any spelling" {
  var desk = sample_desk((80, 24))
  _ = desk.on_label(2, "Diner C", "gy")
  screen = desk.press("5{right.repeat(4)}DyA{each("Gluten", "gluten")}\r")
  expect screen.contains("Added") and not screen.contains("to ring")
  expect desk.press("{end}x").contains("1 to ring")
}

test "a meal to ring can't be taken back, nor its label withdrawn, even for a CHECK" {
  var desk = soup_desk()
  _ = desk.press("{cell("carrots", milk)}{each("b", "c")}")
  expect desk.press("{desk.to_label(2)}w")
    .contains("Can't withdraw it: label 2 has a meal to ring.")
  expect desk.on_label(2, "Given 2027-01-08 to Diner A", "d").contains("Can't take it back")
  expect desk.on_label(2, "Given 2027-01-08 to Diner B", "dy").contains("Took back")
  expect desk.press("{desk.to_label(1)}wy").contains("Withdrew label 1.")
}
