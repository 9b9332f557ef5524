// A label in use keeps its warning: what it stops the cook from deleting or dropping, and how it's
// withdrawn.
import ./desk { Desk, sample_desk }
import ./fixtures { Slot, today }
import ./keyboard { clear_box, down, escape, home, key_for, lupin, milk, right, to_cell, to_column }
import ./kitchen { Mark }
import ./labels { LabelNumber }
import ./sample

test "a dish can't be deleted while it has a label in use, and one that's put back is unsafe" {
  var desk = sample_desk((80, 24))
  expect desk.press("dy").contains("Can't delete it: label 1 is in use.")
  expect desk.press("4").contains("UNSAFE         1")
  expect desk.press("").contains("Lupin: was free, now may contain")
  expect desk.press("1{down}dy").contains("Can't delete it: label 2 is in use.")
  expect desk.press("{down}{down}dy").contains("Deleted Stewed apples.")
  expect desk.press("4wy1dy").contains("Deleted Fish pie.")

  screen = desk.press("4{down}w")
  expect screen.contains("UNSAFE         1") and screen.contains("The dish was deleted")
  expect screen.contains("1 out of date, 1 unsafe")
}

test "an allergen can't be dropped while a label in use is unsafe for it" {
  var desk = sample_desk((80, 24))
  expect desk.press("{right.repeat(lupin)}Dy").contains("Can't drop it: label 1 is unsafe for it.")
  expect desk.press("{right.repeat(5)}Dy").contains("Removed Sesame.")

  screen = desk.press("4")
  expect screen.contains("UNSAFE         1") and screen.contains("out of date    2")
}

// Each is done to a row of a tab in the sample kitchen, or to one of four allergens from Lupin on.
type Chore =
  | print(row: Slot)
  | mark(row: Slot, column: Slot, Mark?)
  | print_new_dish
  | delete(row: Slot, is_dish: Bool)
  | drop(column: Slot)
  | toggle_label(row: Slot)
  | undo

type Chores = List<Chore> where it.size <= 10

fn Chore.keys(self, turn: Size) -> Text {
  match self {
    :print(row) => "1{down.repeat(row)}py"
    :mark(row, column, mark) => "3{down.repeat(row)}{to_column(lupin + column)}{key_for(mark)}y"
    :print_new_dish => "1aBake {turn}\rpy"
    :delete(row, is_dish) => "{if is_dish { 1 } else { 2 }}{down.repeat(row)}dy"
    :drop(column) => "3{to_column(lupin + column)}Dy"
    :toggle_label(row) => "4{down.repeat(row)}wy"
    :undo => "u"
  }
}

fn Desk.unsafe_labels(self) -> Set<LabelNumber> {
  Set.of(@state.reviews.filter(review => review.standing == :unsafe).map(review => review.number))
}

test "no deleting or dropping takes UNSAFE off a label, and one with no dish has it" (
  chores: Chores,
) {
  set_time_limit(120s)

  // With its diners, the sample would never let Milk or Mustard be dropped.
  var records = sample.records(today())
  for id in records.kitchen.diners.keys() { records.kitchen.delete_diner(id) }
  var desk = Desk.new(records.kitchen, printed: records.labels)

  for turn, chore in chores {
    unsafe = desk.unsafe_labels()
    _ = desk.press(chore.keys(turn))
    if chore is :delete(_, _) | :drop(_) { expect desk.unsafe_labels() == unsafe }

    for label in desk.state.labels {
      if label.is_withdrawn or desk.state.kitchen.foods.has(label.dish) { continue }
      expect desk.unsafe_labels().has(label.number)
    }
  }
}

test "a refusal gives the lowest five labels in use and counts the rest, even at 40 by 12" {
  made = sample.records(today()).kitchen
  (count, expected) = each(
    (1, "label 1001"),
    (2, "labels 1001, 1002 are"),
    (5, "labels 1001, 1002, 1003, 1004, 1005 are"),
    (6, "labels 1001, 1002, 1003, 1004, 1005 and 1 more"),
    (1005, "labels 1001, 1002, 1003, 1004, 1005 and 1000 more"),
  )
  first = sample.records(today()).labels[0]
  printed = List.filled_by(1000 + count, index => {
    labels.Label { ..first, number: LabelNumber(index + 1), is_withdrawn: index < 1000 }
  })

  var desk = Desk.new(made, each((80, 24), (40, 12)), printed)
  screen = desk.press(each("dy", "{right.repeat(lupin)}Dy")).words().list().join(" ")
  expect screen.contains("it: {expected}") and screen.contains("[") and screen.contains("q quit")
  expect desk.state.revision == 0 and desk.state.history.is_empty()
}

test "a labeled sauce's refusal names its label, and a labeled dish can leave the menu" {
  var desk = sample_desk((80, 24))
  expect desk.press("o").contains("Fish pie is off the menu.")
  expect desk.press("2{down}{down}{down}{down}pydy").contains("Can't delete it: label 3 is in use.")
  expect desk.press("4{down}w2{down}{down}{down}{down}dy").contains("Fish pie still uses it.")
}

test "a label that's withdrawn or has no dish doesn't stop an allergen from being dropped" {
  var desk = sample_desk((80, 24))
  _ = desk.press(each("4wy", "4wy1dy4{down}w"))
  unsafe = desk.unsafe_labels()
  expect desk.press("1{right.repeat(lupin)}Dy").contains("Removed Lupin.")
  expect desk.unsafe_labels() == unsafe
}

test "a doubled w withdraws no unsafe label, and a yes withdraws just the one that's shown" {
  var desk = sample_desk((80, 24))
  expect desk.press("/carrots\r{right.repeat(milk)}c").contains("2 out of date, 2 unsafe")
  screen = desk.press("4ww")
  expect desk.state.labels.map(label => label.is_withdrawn) == [false, false]
  for words in ["Withdraw UNSAFE label 2?", "│ Lentil soup", "│ Milk: was free, now contains"] {
    expect screen.contains(words)
  }

  _ = desk.press("y")
  expect desk.state.labels.map(label => label.is_withdrawn) == [false, true]
}

type Tap = w | yes | no | cancel | enter | down | top
type Taps = List<Tap> where it.size <= 12

table key_of(tap: Tap) -> Text {
  :w      => "w"
  :yes    => "y"
  :no     => "n"
  :cancel => escape
  :enter  => "\r"
  :down   => down
  :top    => home
}

test "an unsafe label only goes by a yes to a question that shows it, and any other by one w" (
  taps: Taps,
  is_small: Bool,
) {
  set_time_limit(120s)

  // Labels 1 to 3 are unsafe, 4 is out of date and 5 is current.
  var desk = sample_desk(if is_small { (40, 12) } else { (80, 24) })
  _ = desk.press("/carrots\r{right.repeat(milk)}c1aToast\rpyu/mash\rpyr{clear_box}Champ\rpy4")
  reasons = ["Lupin: was free, now may contain", "Milk: was free, now contains", "dish was deleted"]

  var is_asking = false
  for tap in taps {
    if tap is :enter and not is_asking { continue }  // That would open the dish.
    index = desk.state.reviews[desk.state.place.row].number.position()
    var expected = desk.state.labels.map(label => label.is_withdrawn)
    if is_asking {
      if tap is :yes { expected[index] = true }
      is_asking = tap is not (:yes | :no | :cancel)
    } else if tap is :w {
      is_asking = index < 3 and not expected[index]
      if not is_asking { expected[index] = not expected[index] }
    }

    screen = desk.press(key_of(tap))
    expect desk.state.labels.map(label => label.is_withdrawn) == expected
    expect screen.contains("Withdraw UNSAFE label {index + 1}?") == is_asking
    if is_asking {
      question = screen.lines().filter_map(line => line.split_text("│").get(1)).join("")
      expect question.contains(desk.state.labels[index].name) and question.contains(reasons[index])
      expect question.contains("y yes")
    }
  }
}

// The numbers of the labels on the Labels tab, from the top.
fn numbers_listed(screen: Str) -> List<Int> {
  screen.lines().filter_map(line => {
    (start, some(_)) = line.cut_text("  {today()}  ") else return none
    start.words().last()?.to_int()
  })
}

test "w goes by the selected label's number, wherever that's listed, and keeps its position" {
  var desk = sample_desk((80, 24))
  _ = desk.press("/stewed\rpypy")
  _ = desk.on_label(3, "Diner A", "g{to_cell("sugar", milk)}m")
  expect numbers_listed(desk.press("4")) == [4, 3, 1, 2]
  expect desk.press("{down}w").contains("Can't withdraw it: label 3 has a meal to ring.")
  expect desk.press("{home}w").contains("Withdraw UNSAFE label 4?")

  screen = desk.press("y")
  expect numbers_listed(screen) == [3, 1, 2, 4] and screen.contains("Label 3, printed")
}
