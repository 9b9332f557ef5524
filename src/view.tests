// These tests type at a Desk, which runs the view with no terminal.
import ./desk { Desk, cells, sample_desk }
import ./fixtures { Slot, pie_kitchen, product, today }
import ./keyboard {
  clear_box, down, end, escape, home, key_for, lupin, milk, page_down, right, to_column, up,
}
import ./kitchen { Kitchen, Mark }
import ./labels
import ./sample
import ./storage

test "a narrow screen scrolls sideways to the selected allergen" {
  var desk = Desk.new(Kitchen.new(), (40, 12))
  expect not desk.press("aRice\r").contains("Tre")
  expect desk.press(right.repeat(20)).contains("Tre")
}

test "the menu shows what's carried up, and follows a change at once" {
  var desk = Desk.new(pie_kitchen())
  expect cells(desk.press(""), "Pie") == "? F F F C F C F F F F M? F F"
  expect cells(desk.press("/stock\rfc1"), "Pie") == "F C F F C F C F F F F M? F F"
}

test "the selected cell names its sources" {
  var desk = Desk.new(pie_kitchen())
  screen = desk.press(right.repeat(11))
  expect screen.contains("Soya: may contain, and partly unknown · Pie")
  expect screen.contains("may contain: Flour") and screen.contains("unknown: Stock")
}

test "a trace leads to the blank, and shows the answer once that's filled in" {
  var desk = Desk.new(pie_kitchen())
  screen = desk.press("t")
  expect screen.contains("Pie  unknown\n└ Sauce  unknown\n  └ Stock  unknown (left blank)")
  expect desk.press("{down}{down}\rf").contains("Stock is free of Celery.")
  expect desk.press(escape).contains("Everything in Pie is recorded as free of Celery.")
}

test "a substitute is approved, suggested with all that's new, and swapped in" {
  var made = pie_kitchen()
  product(edit made, "Spread", [("Soya", :contains), ("Tree nuts", :may_contain), ("Lupin", none)])
  var desk = Desk.new(made)
  expect desk.press("s").contains("No approved substitute")
  expect desk.press("/butter\rvaspread\r").contains("Approved Spread for Butter.")

  for keys in ["1s", "\r"] {
    screen = desk.press(keys)
    expect screen.contains("Spread in place of Butter, in Roux")
    expect screen.contains("NEW contains: Soya") and screen.contains("NEW unknown: Lupin")
    expect screen.contains("NEW may contain: Tree nuts") and screen.contains("removes: Milk")
  }

  // The pie has butter of its own, so one swap doesn't free it of milk.
  expect desk.press("").contains("Pie: Lupin F → ?, Soya M? → C, Tree nuts F → M")
  expect cells(desk.press("y1"), "Pie") == "? F F F C ? C F F F F C F M"
  expect cells(desk.press("s\ry1"), "Pie") == "? F F F C ? F F F F F C F M"
}

test "a substitute with a blank label shows every allergen, even on a narrow screen" {
  var desk = Desk.new(pie_kitchen(), (40, 24))
  screen = desk.press("/potato\rvaMystery tin\r1s").words().list().join(" ")
  expect screen.contains("NEW unknown: {Kitchen.new().allergens.join(", ")}")
}

test "a withdrawn substitute isn't suggested" {
  var desk = Desk.new(pie_kitchen())
  expect desk.press("/potato\rvaflour\rd1s").contains("No approved substitute")
}

test "a change deep in a sauce lists the printed label, until it's withdrawn" {
  var desk = Desk.new(pie_kitchen())
  expect desk.press("p").contains("UNKNOWN, COULD CONTAIN: Celery, Soya")
  expect not desk.press("y").contains("out of date")
  expect desk.press("/flour\r{right}{right}m").contains("1 out of date, 1 unsafe")

  screen = desk.press("4")
  expect screen.contains("UNSAFE") and screen.contains("Eggs: was free, now may contain")

  // A new label doesn't take the old one off any meal.
  expect desk.press("py").contains("1 out of date, 1 unsafe")
  expect not desk.press("wy").contains("out of date")
  expect desk.press("{down}w").contains("1 out of date, 1 unsafe")
}

test "the help opens and closes" {
  var desk = Desk.new(pie_kitchen())
  expect desk.press("?").contains("suggest approved substitutes")
  expect desk.press("").contains("PgDn more") and desk.press(page_down).contains("list who to ring")
  expect not desk.press(escape).contains("suggest approved substitutes")
}

test "a key stays on one line with its words" {
  var desk = Desk.new(pie_kitchen())
  screen = desk.press("3")
  for hint in ["o out of/in stock", "D drop allergen", "q quit"] { expect screen.contains(hint) }
}

test "whatever is pressed, the kitchen stays sound and the list of labels is fresh" (
  choices: List<u8>,
) {
  var desk = sample_desk((80, 24))
  _ = desk.press("")
  for choice in choices.first_items(60) {
    printed = desk.state.labels.map(label => label.wording())
    events = desk.session.active_events().filter(event => event != :key(:char('q'), :plain))
    desk.session.send_event(events[choice % events.size])
    _ = desk.press("")

    expect desk.state.kitchen.flaw() is none
    expect desk.state.reviews == Frozen.of(labels.review(desk.state.labels, desk.state.kitchen))
    expect desk.state.labels.first_items(printed.size).map(label => label.wording()) == printed
  }
}

test "every page can be drawn at any size" (columns: u8, rows: u8) {
  var desk = sample_desk((Int(columns), Int(rows) % 50))
  for keys in [
    "",
    "t",
    "1s",
    "\r",
    "n3v",
    "a",
    escape,
    "1\r",
    "p",
    "y4",
    "e",
    "g",
    "y5",
    "\r",
    "3n/carrots\rnR",
    "\r",
    "y4{down}e{end}d",
    "n",
    "5F",
    "\r",
    "?",
  ] {
    _ = desk.press(keys)
  }
}

test "a long review of a swap starts with its warnings, and scrolls" {
  var made = pie_kitchen()
  for number in 10..50 {
    fixtures.recipe(edit made, "Pie {number}", ["Roux"], is_on_menu: true)
  }

  var desk = Desk.new(made)
  screen = desk.press("/flour\rvaMeal\r1s\r")
  expect screen.contains("│   NEW unknown: Celery") and screen.contains("y yes")
  expect desk.press(page_down.repeat(20)).contains("Pie 49:")
}

test "wide letters in a name don't push its cells out of their columns" {
  var desk = Desk.new(Kitchen.new())
  lines = desk.press("a{"豆腐".repeat(20)}\raRice\r").lines()
  expect tui.display_width(lines[3]) == tui.display_width(lines[4])
}

test "at 50 columns, the menu shows that the soup has unknowns out of sight" {
  var desk = sample_desk((50, 24))
  screen = desk.press("")
  expect screen.contains("Cel Cru Egg Fis Glu Lup +8\n")
  expect cells(screen, "Lentil soup") == "C F F F M F ?"
  expect cells(screen, "Fish pie (short)") == "F M F C C M CM"
  expect cells(screen, "Stewed apples") == "F F F F F F F"
  expect screen.contains("C contains  M may  ? unknown  F free  + more ← →")

  // The last column now stands for those on both sides.
  expect cells(desk.press(right.repeat(10)), "Lentil soup") == "F F F ? F F CM?"
  expect desk.press("").contains("Lup Mil Mol Mus Pea Ses +8\n")
}

test "at every width and scroll position, a lone blank is on the menu" {
  width = each(10..=82)
  var made = Kitchen.new()
  product(edit made, "Tin", [(each("Celery", "Milk", "Tree nuts"), none)])
  fixtures.recipe(edit made, "Pie", ["Tin"], is_on_menu: true)

  var desk = Desk.new(made, (width, 40))
  for _ in 0..14 {
    lines = desk.press("").lines()
    heading = lines.find_where(line => line.starts_with("─")) else panic("there's no table")
    expect lines[heading + 1].contains("+") == (width < 75)
    expect lines[heading + 2].count("?") == 1
    _ = desk.press(right)
  }
}

test "at 50 columns, the menu still says that a label is unsafe" {
  var desk = sample_desk((50, 24))
  expect desk.press("").contains("1 out of date, 1 unsafe")
}

test "at 40 by 12, the table shows the row that a mark would go in" {
  var desk = sample_desk((40, 12))
  expect cells(desk.press("3"), "Apples") == "F F F F F ┃"

  desk.state.save_problem = "{storage.Replaced {}}"
  expect desk.press("").contains("NOT SAVED") and desk.press("").contains("[F]")
}

test "a label's warnings are shown, however many ingredients it has" {
  var desk = Desk.new(pie_kitchen())
  _ = desk.press("\r")
  for number in 10..35 { _ = desk.press("aDonated item {number}\r") }
  expect desk.press("1py4").contains("UNKNOWN, COULD CONTAIN: Celery")
}

test "a trace names its allergen, however long the way to it is" {
  var desk = sample_desk((80, 24))
  _ = desk.press("r{clear_box}Smoked haddock and leek pie with parsley mash\r\r{down}{down}")
  _ = desk.press("r{clear_box}White sauce with nutmeg and bay\r\r{down}")
  expect desk.press("{right.repeat(milk)}t").contains("Milk in Roux")
}

test "two brands with long names can be told apart in the pantry" {
  var desk = sample_desk((80, 24))
  screen = desk.press("3aVegetable stock cubes (Hillside)\raVegetable stock cubes (Riverside)\r")
  expect screen.contains("\nVegetable s… (Hillside) ")
  expect screen.contains("\nVegetable s…(Riverside) ")
}

test "a dish can't be deleted while it has a label in use, and one that's put back is unsafe" {
  var desk = sample_desk((80, 24))
  expect desk.press("dy").contains("Can't delete it: label 1 is in use.")
  expect desk.press("4").contains("UNSAFE         1")
  expect desk.press("").contains("Lupin: was free, now may contain")
  expect desk.press("1{down}dy").contains("Can't delete it: label 2 is in use.")
  expect desk.press("{down}{down}dy").contains("Deleted Stewed apples.")
  expect desk.press("4wy1dy").contains("Deleted Fish pie.")

  screen = desk.press("4{down}w")
  expect screen.contains("UNSAFE         1") and screen.contains("The dish was deleted")
  expect screen.contains("1 out of date, 1 unsafe")
}

test "an allergen can't be dropped while a label in use is unsafe for it" {
  var desk = sample_desk((80, 24))
  expect desk.press("{right.repeat(lupin)}Dy").contains("Can't drop it: label 1 is unsafe for it.")
  expect desk.press("{right.repeat(5)}Dy").contains("Removed Sesame.")

  screen = desk.press("4")
  expect screen.contains("UNSAFE         1") and screen.contains("out of date    2")
}

// Each is done to a row of a tab in the sample kitchen, or to one of four allergens from Lupin on.
type Chore =
  | print(row: Slot)
  | mark(row: Slot, column: Slot, Mark?)
  | print_new_dish
  | delete(row: Slot, is_dish: Bool)
  | drop(column: Slot)
  | toggle_label(row: Slot)
  | undo

type Chores = List<Chore> where it.size <= 10

fn Chore.keys(self, turn: Size) -> Text {
  match self {
    :print(row) => "1{down.repeat(row)}py"
    :mark(row, column, mark) => "3{down.repeat(row)}{to_column(lupin + column)}{key_for(mark)}y"
    :print_new_dish => "1aBake {turn}\rpy"
    :delete(row, is_dish) => "{if is_dish { 1 } else { 2 }}{down.repeat(row)}dy"
    :drop(column) => "3{to_column(lupin + column)}Dy"
    :toggle_label(row) => "4{down.repeat(row)}wy"
    :undo => "u"
  }
}

fn Desk.unsafe_labels(self) -> Set<Size> {
  Set.of(@state.reviews.filter(review => review.standing == :unsafe).map(review => review.index))
}

test "no deleting or dropping takes UNSAFE off a label, and one with no dish has it" (
  chores: Chores,
) {
  set_time_limit(120s)

  // With its diners, the sample would never let Milk or Mustard be dropped.
  var records = sample.records(today())
  for id in records.kitchen.diners.keys() { records.kitchen.delete_diner(id) }
  var desk = Desk.new(records.kitchen, printed: records.labels)

  for turn, chore in chores {
    unsafe = desk.unsafe_labels()
    _ = desk.press(chore.keys(turn))
    if chore is :delete(_, _) | :drop(_) { expect desk.unsafe_labels() == unsafe }

    for index, label in desk.state.labels {
      if label.is_withdrawn or desk.state.kitchen.foods.has(label.dish) { continue }
      expect desk.unsafe_labels().has(index)
    }
  }
}

test "a refusal gives the lowest five labels in use and counts the rest, even at 40 by 12" {
  made = sample.records(today()).kitchen
  (count, expected) = each(
    (1, "label 1001"),
    (2, "labels 1001, 1002 are"),
    (5, "labels 1001, 1002, 1003, 1004, 1005 are"),
    (6, "labels 1001, 1002, 1003, 1004, 1005 and 1 more"),
    (1005, "labels 1001, 1002, 1003, 1004, 1005 and 1000 more"),
  )
  first = sample.records(today()).labels[0]
  printed = List.filled_by(1000 + count, index => {
    labels.Label { ..first, number: index + 1, is_withdrawn: index < 1000 }
  })

  var desk = Desk.new(made, each((80, 24), (40, 12)), printed)
  screen = desk.press(each("dy", "{right.repeat(lupin)}Dy")).words().list().join(" ")
  expect screen.contains("it: {expected}") and screen.contains("[") and screen.contains("q quit")
  expect desk.state.revision == 0 and desk.state.history.is_empty()
}

test "a labeled sauce's refusal names its label, and a labeled dish can leave the menu" {
  var desk = sample_desk((80, 24))
  expect desk.press("o").contains("Fish pie is off the menu.")
  expect desk.press("2{down}{down}{down}{down}pydy").contains("Can't delete it: label 3 is in use.")
  expect desk.press("4{down}w2{down}{down}{down}{down}dy").contains("Fish pie still uses it.")
}

test "a label that's withdrawn or has no dish doesn't stop an allergen from being dropped" {
  var desk = sample_desk((80, 24))
  _ = desk.press(each("4wy", "4wy1dy4{down}w"))
  unsafe = desk.unsafe_labels()
  expect desk.press("1{right.repeat(lupin)}Dy").contains("Removed Lupin.")
  expect desk.unsafe_labels() == unsafe
}

test "a label that doesn't list Kiwi is unsafe once its dish may contain it" {
  var desk = sample_desk((80, 24))
  expect desk.press("AKiwi\r4").contains("out of date    2")
  expect desk.press("/carrots\rm").contains("2 out of date, 2 unsafe")
  expect desk.press("4").contains("UNSAFE         2")
  expect desk.press("u").contains("out of date    2")
}

test "a label's \"Free of\" is checked against an allergen that's back in another spelling" {
  var desk = sample_desk((80, 24))
  screen = desk.press("{right.repeat(10)}DyAsesame\r4")
  expect screen.contains("UNSAFE         2") and screen.contains("sesame: was free, now unknown")
}

test "a doubled w withdraws no unsafe label, and a yes withdraws just the one that's shown" {
  var desk = sample_desk((80, 24))
  expect desk.press("/carrots\r{right.repeat(milk)}c").contains("2 out of date, 2 unsafe")
  screen = desk.press("4ww")
  expect desk.state.labels.map(label => label.is_withdrawn) == [false, false]
  for words in ["Withdraw UNSAFE label 2?", "│ Lentil soup", "│ Milk: was free, now contains"] {
    expect screen.contains(words)
  }

  _ = desk.press("y")
  expect desk.state.labels.map(label => label.is_withdrawn) == [false, true]
}

type Tap = w | yes | no | cancel | enter | down | top
type Taps = List<Tap> where it.size <= 12

table key_of(tap: Tap) -> Text {
  :w      => "w"
  :yes    => "y"
  :no     => "n"
  :cancel => escape
  :enter  => "\r"
  :down   => down
  :top    => home
}

test "an unsafe label only goes by a yes to a question that shows it, and any other by one w" (
  taps: Taps,
  is_small: Bool,
) {
  set_time_limit(120s)

  // Labels 1 to 3 are unsafe, 4 is out of date and 5 is current.
  var desk = sample_desk(if is_small { (40, 12) } else { (80, 24) })
  _ = desk.press("/carrots\r{right.repeat(milk)}c1aToast\rpyu/mash\rpyr{clear_box}Champ\rpy4")
  reasons = ["Lupin: was free, now may contain", "Milk: was free, now contains", "dish was deleted"]

  var is_asking = false
  for tap in taps {
    if tap is :enter and not is_asking { continue }  // That would open the dish.
    index = desk.state.reviews[desk.state.place.row].index
    var expected = desk.state.labels.map(label => label.is_withdrawn)
    if is_asking {
      if tap is :yes { expected[index] = true }
      is_asking = tap is not (:yes | :no | :cancel)
    } else if tap is :w {
      is_asking = index < 3 and not expected[index]
      if not is_asking { expected[index] = not expected[index] }
    }

    screen = desk.press(key_of(tap))
    expect desk.state.labels.map(label => label.is_withdrawn) == expected
    expect screen.contains("Withdraw UNSAFE label {index + 1}?") == is_asking
    if is_asking {
      question = screen.lines().filter_map(line => line.split_text("│").get(1)).join("")
      expect question.contains(desk.state.labels[index].name) and question.contains(reasons[index])
      expect question.contains("y yes")
    }
  }
}

test "a stray twin of an allergen leaves labels as they stood, and can be dropped" {
  var records = sample.records(today())
  records.kitchen.add_allergen("Twin")
  made = fixtures.respelled(records.kitchen, "Twin", each("Sesame\u{200b}", "Mustard\u{200b}"))
  var desk = Desk.new(made, printed: records.labels)
  expect desk.press("").contains("2 out of date, 1 unsafe")
  expect not records.labels[1].differences(made).is_empty()
  expect desk.press("{right.repeat(14)}Dy").contains("1 out of date, 1 unsafe")
}
