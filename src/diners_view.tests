import ./desk { Desk, cells, sample_desk }
import ./keyboard { clear_box, down, escape, paste, peanuts, right, to_column, tree_nuts }
import ./kitchen { Kitchen }

test "the sample's diners are listed with their marks and phone numbers" {
  var desk = sample_desk((80, 24))
  screen = desk.press("5")
  expect cells(screen, "Diner A") == "E E E E E E X E E E E E E E"
  expect cells(screen, "Diner B") == "E E E E E E E E X X E E E E"
  expect cells(screen, "Diner C") == "E E E E ? E E E E E E E E E"
  expect screen.contains("Celery: can eat · Diner A · 01632 960001")
  expect desk.press(down).contains("Diner B · 01632 960002")
  expect desk.press(down).contains("Diner C · no phone")
}

test "a diner is added with blanks, and marked in one run from the first allergen" {
  var desk = Desk.new(Kitchen.new())
  expect desk.press("5{right}").contains("There's nobody here yet.")
  expect cells(desk.press("aAnn\r"), "! Ann") == "? ? ? ? ? ? ? ? ? ? ? ? ? ?"
  expect cells(desk.press("exbeux"), "! Ann") == "E X ? X ? ? ? ? ? ? ? ? ? ?"
  expect cells(desk.press("AKiwi\re"), "! Ann") == "E X ? X ? ? ? ? ? ? ? ? ? ? E"
}

test "a run of e stops at what a diner avoids, which takes a yes to overrule" {
  var desk = sample_desk((80, 24))
  expect desk.press("5{"e".repeat(14)}").contains("Diner A avoids Milk. Can they eat it now?")
  expect cells(desk.press("n"), "Diner A") == "E E E E E E X E E E E E E E"
  expect cells(desk.press("ey"), "Diner A") == "E E E E E E E E E E E E E E"
}

test "a diner is renamed, deleted and brought back, and the cursor stays on them" {
  var desk = sample_desk((80, 24))
  expect desk.press("5r{clear_box}diner  b\r").contains("There's already a \"Diner B\".")
  expect desk.press("{clear_box}Zoe\r").contains("can eat · Zoe")
  expect desk.press("u").contains("can eat · Diner A")
  expect desk.press("dn").contains("Diner A  ") and not desk.press("dy").contains("Diner A  ")
  expect cells(desk.press("u"), "Diner A") == "E E E E E E X E E E E E E E"
  expect desk.press("/butter\r{escape}").contains("· Diner A · 01632 960001")
}

test "a phone number is any one line, or nothing" {
  var desk = sample_desk((80, 24))
  expect desk.press("5p (son)\r").contains("Diner A · 01632 960001 (son)")
  expect desk.press("p{clear_box}{paste("\u{202a}+44 1\next. 2\u{202c}")}\r")
    .contains("Diner A · +44 1 ext. 2")
  expect desk.press("p{clear_box} \r").contains("Diner A · no phone")
  expect desk.press("uu").contains("Diner A · 01632 960001 (son)")
}

test "an allergen that someone avoids can't be dropped" {
  var desk = sample_desk((80, 24))
  expect desk.press("{each(3, 5)}{right.repeat(9)}Dy").contains("Can't drop it: Diner B avoids it.")
  expect desk.state.revision == 0
}

test "at 40 by 12, all five tabs show, and so do marks that are out of sight" {
  var desk = sample_desk((40, 12))
  screen = desk.press("5")
  expect screen.starts_with("1Menu 2Recipes 3Pantry 4Labels 5Diners\n")
  expect cells(screen, "Diner A") == "E E E E X" and cells(screen, "Diner C") == "E E E E ?"
}

test "the last column has X and ? if they're out of sight on either side, and otherwise E" {
  var desk = sample_desk((40, 12))
  names = ["Diner A", "Diner B", "Diner C"]
  screen = desk.press("5{down}{to_column(tree_nuts)}b{to_column(0)}")
  expect screen.contains("Cel Cru Egg Fis +10\n")
  expect names.map(name => cells(screen, name)) == ["E E E E X", "E E E E X?", "E E E E ?"]

  moved = desk.press(to_column(peanuts))
  expect moved.contains("Mil Mol Mus Pea +10\n")
  expect names.map(name => cells(moved, name)) == ["X E E E E", "E E X X ?", "E E E E ?"]
}
