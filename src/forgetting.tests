// Forgetting old meals: which go, what the cook is asked, and what's left on the disk.
import time
import extra/term_ui as ui
import server/scenarios {
  HostProcess, count_files_containing, move_clock, read_file, start_command, wait,
}
import ./desk { Desk, listed, unwrapped }
import ./keyboard { clear_box, down, end, escape, mustard, page_down, peanuts, to_cell }
import ./machine { press, screen }
import ./main
import ./sample

fn date(text: Str) -> time.Date { time.Date.parse(text) else panic("{text} isn't a date") }

// Returns a desk on 2027-06-01, with four meals of label 2.
fn june_desk() -> Desk {
  records = sample.records(date("2027-03-01"))
  var desk = Desk.new(records.kitchen, printed: records.labels)
  for (day, name) in [("03-02", "A"), ("03-02", "B"), ("03-03", "A"), ("06-01", "A")] {
    desk.date = date("2027-{day}")
    _ = desk.on_label(2, "Diner {name}", "gy")
  }

  desk
}

const june_meals: List<Text> = [
  "Given 2027-06-01 to Diner A",
  "Given 2027-03-03 to Diner A",
  "Given 2027-03-02 to Diner B",
  "Given 2027-03-02 to Diner A",
]

// The meals in label 2's list.
fn Desk.soups(edit self) -> List<Text> {
  listed(@press("{@to_label(2)}e")).filter(line => line.starts_with("Given"))
}

// Enters this in place of the date that F offers, and returns the words that are shown then.
fn Desk.ask_to_forget(edit self, typed: Str) -> Text { unwrapped(@press("5F{clear_box}{typed}\r")) }

test "the meals of over 90 days ago are forgotten, but only after a yes" {
  var desk = june_desk()
  expect desk.press("5F").contains("│ 2027-03-03")
  expect desk.press("\r").contains("Forget 2 meals given before 2027-03-03?")
  _ = desk.press(each("n", escape, "\r\rn"))
  expect desk.soups() == june_meals

  expect desk.press("5F\ry").lines().has("Forgot 2 meals.")
  for _ in 0..2 {
    expect desk.soups() == june_meals[..2]
    screen = desk.press("5{down}\r")
    expect screen.contains("› Diner B") and not screen.contains("Given")
    desk.restart()
  }
}

test "today's date leaves today's meal" {
  var desk = june_desk()
  expect desk.ask_to_forget(each("2027-06-01", " 2027-06-01 "))
    .starts_with("Forget 3 meals given before 2027-06-01?")
  expect desk.press("y").contains("Forgot 3 meals.") and desk.soups() == june_meals[..1]
  expect desk.on_label(2, "Diner A", "g").contains("Already given today to Diner A.")
}

test "nothing is asked if no meal is old enough" {
  var desk = june_desk()
  _ = desk.ask_to_forget(each("2027-03-02", "0000-01-01"))
  expect desk.press("").lines().has("There's nothing to forget.") and desk.state.dialog is none
  _ = desk.press("y")
  expect desk.soups() == june_meals
}

test "a date that's refused stays in its box" {
  var desk = june_desk()
  desk.session = ui.Session.new(each((80, 24), (40, 12)))
  for typed in ["2027-02-30", "3/3/2027", "", "2027-3-3", "20270303", "2027-03-03T00:00"] {
    expect desk.ask_to_forget(typed).contains("Type a real date, as 2027-06-01.")
    expect desk.state.dialog == :forget_date and desk.state.typed == typed
    _ = desk.press(escape)
  }

  for typed in ["2027-06-02", "9999-12-31"] {
    expect desk.ask_to_forget(typed).starts_with("{typed} That's after today, 2027-06-01.")
    expect not desk.press(escape).contains("Forget the meals")
  }

  desk.session = ui.Session.new((80, 24))
  expect desk.soups() == june_meals
}

test "a forgotten meal doesn't hold its diner, or come back with them" {
  var desk = june_desk()
  expect desk.press("5{down}dy").contains("Can't delete")
  expect desk.press("F\rydy").contains("Deleted Diner B.")
  screen = desk.press("u\r")
  expect screen.contains("› Diner B") and not screen.contains("Given")
}

test "undo passes over forgetting, to the change before" {
  var desk = june_desk()
  expect desk.press("5{end}r{clear_box}Diner E\r").contains("· Diner E")
  expect desk.press("F\ryu").contains("· Diner C") and desk.soups() == june_meals[..2]
}

test "at 40 by 12, the question, the notice and the help on forgetting can be read" {
  var desk = june_desk()
  desk.session = ui.Session.new((40, 12))
  screen = desk.press("5F")
  expect screen.contains("Forget the meals given before") and screen.contains("2027-03-03")
  question = desk.press("\r")
  for words in ["2027-03-03", "2 meals", "y yes"] { expect question.contains(words) }
  expect desk.press("y").contains("Forgot 2 meals.")
  expect unwrapped(desk.press("?{page_down.repeat(9)}"))
    .contains("F on the Diners tab, forget old meals")
}

test "an old meal with a NO is kept and counted until it's rung, even once its cause is gone" {
  var desk = june_desk()
  _ = desk.press("{to_cell("carrots", peanuts)}c{each("", "u")}")
  desk.session = ui.Session.new((40, 12))
  kept = "Keeping 1 old meal with a NO to ring."
  expect unwrapped(desk.press("5F\r"))
    .starts_with("Forget 1 meal given before 2027-03-03? {kept} This can't be undone. y yes")
  expect unwrapped(desk.press("y")).contains("Forgot 1 meal. {kept}")
  expect unwrapped(desk.press("F\r")).contains("There's nothing to forget. {kept}")

  desk.restart()
  desk.session = ui.Session.new((80, 24))
  expect desk.press("").contains("1 to ring")
  expect desk.to_ring() == ["Diner B  NO (Peanuts), CHECK (Mustard)"]
  expect desk.press("\ry5F\ry").lines().has("Forgot 1 meal.") and desk.soups() == june_meals[..2]
}

test "an old meal that's to ring for a CHECK is forgotten, even if it had a NO that was rung" {
  var desk = june_desk()
  _ = desk.press(each("", "{to_cell("stock cubes", mustard)}mR\ry"))
  expect desk.press("3/carrots\rn").contains("4 to ring")
  screen = desk.press("5F\ry")
  expect screen.lines().has("Forgot 2 meals.") and screen.contains("2 to ring")
}

test "the question keeps its date past midnight, and time alone forgets nothing" {
  var desk = june_desk()
  _ = desk.press("5F\r")
  desk.date = date("2037-06-02")
  expect desk.press("y").contains("Forgot 2 meals.")
  desk.restart()
  expect desk.soups() == june_meals[..2]
}

test "a meal from after today, as when the clock was put back, isn't old" {
  var desk = june_desk()
  desk.date = date("2027-03-03")
  expect desk.ask_to_forget("2027-03-03").starts_with("Forget 2 meals")
  _ = desk.press("y")
  expect desk.soups() == june_meals[..2]
}

// Gives the same four meals as `june_desk` in the real program, and leaves it open on 2027-06-01.
// The machine's clock starts on 2027-03-01.
fn open_in_june() -> HostProcess {
  cook = start_command("--sample kitchen", has_terminal: true)
  press(cook, "", "Fish pie")
  for (days, rows, name) in [(1, 2, "A"), (0, 0, "B"), (1, 2, "A"), (90, 2, "A")] {
    move_clock(24h * days)
    press(
      cook,
      "4{down}e{down.repeat(rows)}g{if name == "B" { "y" } else { "" }}",
      "Gave label 2 to Diner {name}.",
    )
  }

  wait(1s)
  cook
}

test "no file names a diner who's gone, once their meals are forgotten" with scenarios {
  scenarios.run(main.main, autostart: false, () => {
    cook = open_in_june()
    label = read_file("kitchen/labels/2.txt") else panic("it was printed")
    press(cook, "4{down}w5dydydy", "There's nobody here yet.")
    wait(1s)
    expect count_files_containing("Diner B") == 1
    press(cook, "F", "2027-03-03")
    press(cook, "\ry", "Forgot 2 meals.")
    wait(1s)
    cook.signal(:kill)
    expect count_files_containing("Diner B") == 0 and read_file("kitchen/labels/2.txt") == label

    again = start_command("kitchen", has_terminal: true)
    press(again, "4", "withdrawn      2")
    press(again, "{down}e", "Given 2027-06-01 to Diner A")
    expect screen(again).contains("Given 2027-03-03 to Diner A")
      and screen(again).count("Given") == 2
  })
}

test "whatever fails, old meals all go or all stay, and no file has them after a clean exit"
    with scenarios {
  scenarios.run(main.main, autostart: false, () => {
    cook = open_in_june()
    exit_code = simulate(() => {
      for keys in ["5F\r", "y", "q"] {
        cook.type_text(keys)
        wait(1s)
      }

      cook.wait_for_exit(1m)
    })

    again = start_command("kitchen", has_terminal: true)
    press(again, "4{down}e", "Given 2027-06-01 to Diner A")
    expect screen(again).contains("Given 2027-03-03 to Diner A")
    old_meals = screen(again).count("Given 2027-03-02")
    expect old_meals == 0 or (old_meals == 2 and exit_code != 0)
    if exit_code == 0 { expect count_files_containing("2027-03-02") == 0 }
  })
}

test "forgetting leaves no old meal in the file of a save that was cut short" with scenarios {
  scenarios.run(main.main, autostart: false, () => {
    cook = open_in_june()
    _ = simulate(() => {
      for keys in ["3o", "q"] {
        cook.type_text(keys)
        wait(1s)
      }

      cook.wait_for_exit(1m)
    })

    again = start_command("kitchen", has_terminal: true)
    press(again, "5F\ry", "Forgot 2 meals.")
    wait(1s)
    expect count_files_containing("2027-03-02") == 0
  })
}
