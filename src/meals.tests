// These tests give and forget meals from the keyboard, in the sample kitchen.
import time
import extra/term_ui as ui
import ./desk { Desk, cells, listed, sample_desk, unwrapped }
import ./keyboard {
  clear_box, down, end, escape, home, milk, mustard, page_down, peanuts, right, to_cell, to_column,
}
import ./sample

// Opens the label's list, moves to the line that starts with these words, and types the keys.
fn Desk.on_label(edit self, number: Size, words: Str, keys: Str) -> Text {
  lines = listed(@press("{@to_label(number)}e")).filter(line => not line.starts_with("Not current"))
  row = lines.find_where(line => line.starts_with(words)) else panic("{words} isn't in {lines}")
  @press("{down.repeat(row)}{keys}")
}

test "case 3: a current label is given once, never against a NO, and can be taken back" {
  var desk = sample_desk((80, 24))
  expect desk.on_label(1, "Diner B", "g").contains("Can't give it: label 1 isn't current.")
  _ = desk.press("1py")
  expect desk.on_label(3, "Diner A", "g").contains("Can't give it: NO (Milk) for Diner A.")
  expect desk.state.meals.is_empty()
  expect desk.on_label(3, "Diner B", "g").contains("Gave label 3 to Diner B.")
  expect desk.on_label(3, "Diner B", "g").contains("Already given today to Diner B.")
  expect desk.on_label(3, "Diner C", "g").contains("│ Diner C  CHECK (Gluten)")
  expect desk.state.meals.size == 1

  _ = desk.press("y")
  desk.restart()
  screen = desk.on_label(3, "Diner A", "")
  expect not screen.contains("to ring")
    and listed(screen) == [
      "Diner A  NO (Milk)",
      "Diner C  CHECK (Gluten) · given today",
      "Diner B  OK · given today",
      "Given 2027-01-08 to Diner C",
      "Given 2027-01-08 to Diner B",
    ]

  expect desk.press("{end}dn").contains("to Diner B") and desk.state.meals.size == 2
  expect desk.press("dy").contains("Took back label 3 from Diner B.")
  expect desk.press("5{down}dy").contains("Deleted Diner B.")
  expect desk.press("dy").contains("Can't delete: their label 3 is in use.")
}

test "g moves on once a meal is recorded, and stops at a question and at the last diner" {
  var desk = sample_desk((80, 24))
  expect desk.press("4{down}eggg").contains("│ Diner B  CHECK (Mustard)")
  expect desk.press("ng").contains("│ Diner B  CHECK (Mustard)") and desk.state.meals.is_empty()
  expect desk.press("yg").contains("│ Diner C  CHECK (Gluten)")
  expect desk.press("yg").contains("Gave label 2 to Diner A.")
  expect desk.press("g").contains("Already given today to Diner A.")
}

test "a withdrawn label can't be given, and doesn't keep its diners" {
  var desk = sample_desk((80, 24))
  _ = desk.on_label(2, "Diner A", "g{escape}w")
  expect desk.on_label(2, "Diner B", "gy").contains("Diner B  CHECK (Mustard)\n")
  expect desk.press("g").contains("Can't give it: label 2 is withdrawn.")
  expect desk.press("5r{clear_box}Ann\rdy").contains("Deleted Ann.")

  // A new diner of that name is someone else.
  expect not desk.press("aAnn\r\r").contains("Given")
  expect listed(desk.on_label(2, "Ann", "")).last() == "Given 2027-01-08 to Ann"
}

test "a label can be given again on another day, and a diner's meals are listed newest first" {
  var desk = sample_desk((80, 24))
  for day in [9, 10, 8] {
    desk.date = desk.date.with_day(day)
    _ = desk.on_label(2, "Diner A", "g")
  }

  expect listed(desk.press("5\r"))[4..] == [
    "Given Lentil soup, label 2, 2027-01-10",
    "Given Lentil soup, label 2, 2027-01-09",
    "Given Lentil soup, label 2, 2027-01-08",
  ]
  expect desk.press("{down.repeat(5)}dy").contains("Took back label 2 from Diner A.")
  expect desk.state.meals.keys().map(serving => serving.given_on.day) == [10, 8]
}

test "undo neither takes a meal back nor brings one back" {
  var desk = sample_desk((80, 24))
  _ = desk.press("3o")
  expect desk.on_label(2, "Diner A", "gu").contains("Given 2027-01-08 to Diner A")
  _ = desk.press("3o")
  expect not desk.on_label(2, "Given", "dyu").contains("Given")
}

test "a label's list says when its verdicts aren't about what was printed" {
  var desk = sample_desk((80, 24))
  expect not desk.on_label(2, "Diner A", "").contains("Not current")
  _ = desk.press("1aToast\rpyu")
  lines = listed(desk.on_label(3, "Diner A", ""))
  expect lines[..2] == ["Not current. These are for today's dish:", "Diner A  CHECK (Milk)"]
}

// Opens the list of who to ring, and returns each meal's diner and reasons.
fn Desk.to_ring(edit self) -> List<Text> {
  lines = listed(@press("R"))
  if lines == ["There's nobody to ring."] { return [] }
  lines.chunks(3).map(call => "{call[0].cut_text("  ").0}  {call[2]}")
}

// Returns a desk at which Diners A and B have been given label 2.
fn soup_desk() -> Desk {
  var desk = sample_desk((80, 24))
  _ = desk.on_label(2, "Diner A", "g")
  expect not desk.on_label(2, "Diner B", "gy").contains("to ring")
  desk
}

test "case 4: a harmless delivery leaves nobody to ring, once it's typed in" {
  var desk = soup_desk()
  expect desk.press("/carrots\rn").contains("2 to ring")
  expect desk.to_ring() == ["Diner B  CHECK (Mustard, Peanuts)", "Diner A  CHECK (Milk)"]
  expect not desk.press("{to_cell("carrots", 0)}{"f".repeat(14)}").contains("to ring")
}

test "case 5: a NO stays through a change, undo and a restart, until it's rung" {
  var desk = soup_desk()
  for keys in ["{to_cell("carrots", milk)}c", "/lentil soup\r{down}{down}d", "uu", ""] {
    if keys.is_empty() { desk.restart() }
    expect desk.press(keys).contains("1 to ring")
    expect listed(desk.press("R"))
      == ["Diner A  01632 960001", "Lentil soup, label 2, 2027-01-08", "NO (Milk)"]
  }

  expect desk.press("{desk.to_label(2)}w").contains("Can't withdraw it")
  screen = desk.on_label(2, "Given 2027-01-08 to Diner A  NO (Milk) · to ring", "d")
  expect screen.contains("Can't take it back")
  expect desk.press("R\r").contains("│ NO (Milk)") and desk.press("\rn").contains("1 to ring")
  expect not desk.press("\ry").contains("1 to ring") and desk.to_ring() == []
  expect desk.press("{desk.to_label(2)}w").contains("Withdrew label 2.")
}

test "case 6: accepting a CHECK doesn't accept a later NO, nor one NO another" {
  var desk = sample_desk((80, 24))
  _ = desk.on_label(2, "Diner B", "gy{to_cell("stock cubes", mustard)}m")
  expect desk.press("4").contains("out of date    2")
  expect desk.to_ring() == ["Diner B  NO (Mustard)"]
  _ = desk.press("\ry")
  expect desk.to_ring() == []
  _ = desk.press("{to_cell("carrots", peanuts)}c")
  expect desk.to_ring() == ["Diner B  NO (Mustard, Peanuts)"]
}

test "case 7: what a label says counts, though its dish has changed" {
  var desk = sample_desk((80, 24))
  _ = desk.on_label(2, "Diner A", "g/lentil soup\r{end}d5x")
  expect listed(desk.press("\r")).has("Lentil soup  OK")
  expect desk.to_ring() == ["Diner A  NO (Celery)"]

  desk.session = ui.Session.new((40, 12))
  for tab in 1..=5 {
    screen = desk.press("{tab}")
    expect screen.contains("1 to ring") and screen.contains("2 out of date, 1 unsafe")
  }
}

test "case 8: a meal outlasts its diner, and is judged only while its label is in use" {
  var desk = sample_desk((80, 24))
  _ = desk.press("5aDiner D\r")
  screen = desk.on_label(2, "Diner D", "gyu")
  expect desk.state.kitchen.diner_named("Diner D") is none
  expect listed(screen).has("Given 2027-01-08 to Diner D") and desk.to_ring() == []

  _ = desk.on_label(2, "Diner A", "g{escape}w{to_cell("carrots", milk)}c")
  expect desk.to_ring() == []
  _ = desk.press("{desk.to_label(2)}w")
  expect desk.to_ring()
    == ["Diner A  NO (Milk)", "Diner D  CHECK (Celery, Gluten, Milk, Mustard, Soya)"]
  expect desk.press("").contains("Diner D  no phone")
}

test "a NO that's been rung stays accepted through undo, and covers a CHECK" {
  var desk = soup_desk()
  _ = desk.press("{to_cell("carrots", milk)}cR\ry")
  for keys in ["u", "{to_cell("carrots", milk)}b", "{to_cell("carrots", milk)}c"] {
    _ = desk.press(keys)
    expect desk.to_ring() == []
  }
}

test "the list has NO first and then the newest, and its cursor stays on a meal" {
  var desk = sample_desk((80, 24))
  for (day, name) in [(8, "Diner A"), (10, "Diner C"), (9, "Diner B")] {
    desk.date = desk.date.with_day(day)
    _ = desk.on_label(2, name, "gy")
  }

  _ = desk.press("5{end}b/carrots\rn")
  names = desk.to_ring().map(line => Text(line[..7]))
  expect names == ["Diner C", "Diner B", "Diner A"]
  _ = desk.press("{to_cell("carrots", milk)}m{escape}")
  expect desk.to_ring().map(line => Text(line[..7])) == ["Diner A", "Diner C", "Diner B"]
  expect desk.press("{down}{down}/carrots\r{to_column(peanuts)}c{escape}\r").contains("│ Diner B")
}

test "at 40 by 12, the list and the questions show all 14 reasons" {
  var desk = sample_desk((40, 12))
  _ = desk.press("5aDiner D\rp020 7946 0000\r1aToast\rpy4{down}e{end}")
  all = "CHECK ({desk.state.kitchen.allergens.join(", ")})"
  for keys in ["", "g"] { expect unwrapped(desk.press(keys)).contains("Diner D {all}") }

  expect desk.press("y3AKiwi\r").contains("R ring")
  for keys in ["R", "\r"] {
    screen = unwrapped(desk.press(keys))
    expect screen.contains(
      "Diner D 020 7946 0000 Toast, label 3, 2027-01-08 {all.replace(")", ", Kiwi)")}"
    )
  }
}

test "a NO outlasts its cause, its diner and its allergen" {
  var desk = sample_desk((80, 24))
  _ = desk.press("5aAnn\r{"e".repeat(14)}AKiwi\rx/carrots\rf/red lentils\rf/stock\rf1{down}py")
  expect not desk.on_label(3, "Ann", "g").contains("to ring")
  expect desk.press("/carrots\rm").contains("1 to ring")

  (keys, notice) = each(
    ("fy", "Carrots is free of Kiwi."),
    ("fy5bDy", "Removed Kiwi."),
    ("5ey", "Ann can eat Kiwi."),
    ("u".repeat(30), "There's nothing to undo."),
  )
  expect desk.press(keys).contains(notice)
  desk.restart()
  expect desk.state.calls.values().map(reasons => reasons.no) == [["Kiwi"]]
}

test "a meal whose dish is gone is all unknown, and still has what its label says" {
  var desk = sample_desk((80, 24))
  _ = desk.press("5{down}b1aToast\raMacaroni\r{home}py")
  expect not desk.on_label(3, "Diner B", "g").contains("to ring")
  expect desk.press("uu").contains("1 to ring")
  expect desk.state.calls.values() == [Reasons { check: ["Celery", "Mustard", "Peanuts"] }]
  _ = desk.press("5{down}{right.repeat(4)}x")
  expect desk.state.calls.values().map(reasons => reasons.no) == [["Gluten"]]
}

test "what's accepted holds when its allergen comes back, in any spelling" {
  var desk = sample_desk((80, 24))
  _ = desk.on_label(2, "Diner C", "gy")
  screen = desk.press("5{right.repeat(4)}DyA{each("Gluten", "gluten")}\r")
  expect screen.contains("Added") and not screen.contains("to ring")
  expect desk.press("{end}x").contains("1 to ring")
}

test "a meal to ring can't be taken back, nor its label withdrawn, even for a CHECK" {
  var desk = soup_desk()
  _ = desk.press("{to_cell("carrots", milk)}{each("b", "c")}")
  expect desk.press("{desk.to_label(2)}w")
    .contains("Can't withdraw it: label 2 has a meal to ring.")
  expect desk.on_label(2, "Given 2027-01-08 to Diner A", "d").contains("Can't take it back")
  expect desk.on_label(2, "Given 2027-01-08 to Diner B", "dy").contains("Took back")
  expect desk.press("{desk.to_label(1)}wy").contains("Withdrew label 1.")
}

fn date(text: Str) -> time.Date { time.Date.parse(text) else panic("{text} isn't a date") }

// Returns a desk on 2027-06-01, with four meals of label 2.
fn june_desk() -> Desk {
  records = sample.records(date("2027-03-01"))
  var desk = Desk.new(records.kitchen, printed: records.labels)
  for (day, name) in [("03-02", "A"), ("03-02", "B"), ("03-03", "A"), ("06-01", "A")] {
    desk.date = date("2027-{day}")
    _ = desk.on_label(2, "Diner {name}", "gy")
  }

  desk
}

const june_meals: List<Text> = [
  "Given 2027-06-01 to Diner A",
  "Given 2027-03-03 to Diner A",
  "Given 2027-03-02 to Diner B",
  "Given 2027-03-02 to Diner A",
]

// The meals in label 2's list.
fn Desk.soups(edit self) -> List<Text> {
  listed(@press("{@to_label(2)}e")).filter(line => line.starts_with("Given"))
}

// Enters this in place of the date that F offers, and returns the words that are shown then.
fn Desk.ask_to_forget(edit self, typed: Str) -> Text { unwrapped(@press("5F{clear_box}{typed}\r")) }

test "forgetting, case 1: the meals of over 90 days ago go, but only after a yes" {
  var desk = june_desk()
  expect desk.press("5F").contains("│ 2027-03-03")
  expect desk.press("\r").contains("Forget 2 meals given before 2027-03-03?")
  _ = desk.press(each("n", escape, "\r\rn"))
  expect desk.soups() == june_meals

  expect desk.press("5F\ry").lines().has("Forgot 2 meals.")
  for _ in 0..2 {
    expect desk.soups() == june_meals[..2]
    screen = desk.press("5{down}\r")
    expect screen.contains("› Diner B") and not screen.contains("Given")
    desk.restart()
  }
}

test "forgetting, case 2: today's date leaves today's meal" {
  var desk = june_desk()
  expect desk.ask_to_forget(each("2027-06-01", " 2027-06-01 "))
    .starts_with("Forget 3 meals given before 2027-06-01?")
  expect desk.press("y").contains("Forgot 3 meals.") and desk.soups() == june_meals[..1]
  expect desk.on_label(2, "Diner A", "g").contains("Already given today to Diner A.")
}

test "forgetting, case 3: nothing is asked if no meal is old enough" {
  var desk = june_desk()
  _ = desk.ask_to_forget(each("2027-03-02", "0000-01-01"))
  expect desk.press("").lines().has("There's nothing to forget.") and desk.state.dialog is none
  _ = desk.press("y")
  expect desk.soups() == june_meals
}

test "forgetting, case 3: a date that's refused stays in its box" {
  var desk = june_desk()
  desk.session = ui.Session.new(each((80, 24), (40, 12)))
  for typed in ["2027-02-30", "3/3/2027", "", "2027-3-3", "20270303", "2027-03-03T00:00"] {
    expect desk.ask_to_forget(typed).contains("Type a real date, as 2027-06-01.")
    expect desk.state.dialog == :forget_date and desk.state.typed == typed
    _ = desk.press(escape)
  }

  for typed in ["2027-06-02", "9999-12-31"] {
    expect desk.ask_to_forget(typed).starts_with("{typed} That's after today, 2027-06-01.")
    expect not desk.press(escape).contains("Forget the meals")
  }

  desk.session = ui.Session.new((80, 24))
  expect desk.soups() == june_meals
}

test "forgetting, case 4: a forgotten meal doesn't hold its diner, or come back with them" {
  var desk = june_desk()
  expect desk.press("5{down}dy").contains("Can't delete")
  expect desk.press("F\rydy").contains("Deleted Diner B.")
  screen = desk.press("u\r")
  expect screen.contains("› Diner B") and not screen.contains("Given")
}

test "forgetting, case 5: undo passes over it, to the change before" {
  var desk = june_desk()
  expect desk.press("5{end}r{clear_box}Diner E\r").contains("· Diner E")
  expect desk.press("F\ryu").contains("· Diner C") and desk.soups() == june_meals[..2]
}

test "forgetting, case 7: at 40 by 12, the question, the notice and the help can be read" {
  var desk = june_desk()
  desk.session = ui.Session.new((40, 12))
  screen = desk.press("5F")
  expect screen.contains("Forget the meals given before") and screen.contains("2027-03-03")
  question = desk.press("\r")
  for words in ["2027-03-03", "2 meals", "y yes"] { expect question.contains(words) }
  expect desk.press("y").contains("Forgot 2 meals.")
  expect unwrapped(desk.press("?{page_down.repeat(9)}"))
    .contains("F on the Diners tab, forget old meals")
}

test "an old meal with a NO is kept and counted until it's rung, even once its cause is gone" {
  var desk = june_desk()
  _ = desk.press("{to_cell("carrots", peanuts)}c{each("", "u")}")
  desk.session = ui.Session.new((40, 12))
  kept = "Keeping 1 old meal with a NO to ring."
  expect unwrapped(desk.press("5F\r"))
    .starts_with("Forget 1 meal given before 2027-03-03? {kept} This can't be undone. y yes")
  expect unwrapped(desk.press("y")).contains("Forgot 1 meal. {kept}")
  expect unwrapped(desk.press("F\r")).contains("There's nothing to forget. {kept}")

  desk.restart()
  desk.session = ui.Session.new((80, 24))
  expect desk.press("").contains("1 to ring")
  expect desk.to_ring() == ["Diner B  NO (Peanuts), CHECK (Mustard)"]
  expect desk.press("\ry5F\ry").lines().has("Forgot 1 meal.") and desk.soups() == june_meals[..2]
}

test "an old meal that's to ring for a CHECK is forgotten, even if it had a NO that was rung" {
  var desk = june_desk()
  _ = desk.press(each("", "{to_cell("stock cubes", mustard)}mR\ry"))
  expect desk.press("3/carrots\rn").contains("4 to ring")
  screen = desk.press("5F\ry")
  expect screen.lines().has("Forgot 2 meals.") and screen.contains("2 to ring")
}

test "the question keeps its date past midnight, and time alone forgets nothing" {
  var desk = june_desk()
  _ = desk.press("5F\r")
  desk.date = date("2037-06-02")
  expect desk.press("y").contains("Forgot 2 meals.")
  desk.restart()
  expect desk.soups() == june_meals[..2]
}

test "a meal from after today, as when the clock was put back, isn't old" {
  var desk = june_desk()
  desk.date = date("2027-03-03")
  expect desk.ask_to_forget("2027-03-03").starts_with("Forget 2 meals")
  _ = desk.press("y")
  expect desk.soups() == june_meals[..2]
}

// Returns a desk at which Diner A has been given label 2, and Carrots have then left the soup.
fn desk_without_carrots() -> Desk {
  var desk = sample_desk((80, 24))
  screen = desk.on_label(2, "Diner A", "g/lentil soup\r{down}{down}d")
  expect screen.contains("Took Carrots out of Lentil soup.")
  expect desk.press("4").contains("out of date    2") and desk.to_ring() == []
  desk
}

test "bad news about a product that has left reaches its meals, after a rename and a restart" {
  var desk = desk_without_carrots()
  _ = desk.press("/carrots\rr{clear_box}Old carrots\r")
  desk.restart()
  screen = desk.press("{to_cell("old carrots", milk)}c4")
  expect screen.contains("UNSAFE         2")
  expect screen.contains("Made with Old carrots, which contains Milk;")
  expect desk.to_ring() == ["Diner A  NO (Milk)"]
  expect cells(desk.press("1"), "Lentil soup") == "C F F F M F F F ? F F ? F F"
}

test "a new delivery of a product that has left is a CHECK, until its label is typed in" {
  var desk = desk_without_carrots()
  expect desk.press("/carrots\rn4").contains("UNSAFE         2")
  expect desk.to_ring() == ["Diner A  CHECK (Milk)"]
  expect desk.press("{to_cell("carrots", 0)}{"f".repeat(14)}4").contains("out of date    2")
  expect desk.to_ring() == []
}

test "a label in use holds on to a product that has left, and one that's gone is all unknown" {
  var desk = sample_desk((80, 24))
  screen = desk.press("/roux\r{end}d4")
  expect screen.contains("UNSAFE         1")
  expect screen.contains("Made with Plain flour, which may contain Lupin;")
  expect desk.press("/plain flour\rdy").contains("Can't delete it: label 1 is in use.")
  expect desk.press("{right.repeat(5)}Dy").contains("Can't drop it: label 1 is unsafe for it.")
  expect desk.press("4wy/plain flour\rdy").contains("Deleted Plain flour.")

  desk.restart()
  words = unwrapped(desk.press("{desk.to_label(1)}w"))
  expect words.contains("UNSAFE 1")
  expect words.contains("Made with Plain flour, which was deleted, so is unknown for Celery, Eggs,")
}

test "a product that undo takes away is all unknown, and a new one of its name is another" {
  var desk = sample_desk((80, 24))
  _ = desk.press("/stewed\raPears\r{"f".repeat(14)}{home}py")
  expect not desk.on_label(3, "Diner A", "g").contains("to ring")
  _ = desk.press("{"u".repeat(15)}/stewed\raPears\r{"f".repeat(14)}")
  expect desk.to_ring() == ["Diner A  CHECK (Milk)"]
  expect desk.press("4")
    .contains("UNSAFE         3  2027-01-08  Stewed apples\n    Made with Pears")
}

test "a product of a label whose dish is gone still gives a NO" {
  var desk = sample_desk((80, 24))
  _ = desk.press("1aToast\raCarrots\r{home}py")
  _ = desk.on_label(3, "Diner A", "guu")
  expect desk.to_ring() == ["Diner A  CHECK (Milk)"]
  _ = desk.press("{to_cell("carrots", milk)}c")
  expect desk.to_ring() == ["Diner A  NO (Milk)"]
}
