// The Labels tab and its count, as they're drawn.
import ./desk { Desk, sample_desk, tall, unwrapped }
import ./fixtures { Plan, Slot, id_of, leaves, marks_in, pie_kitchen, symbol_for, today }
import ./keyboard { down, home, right }
import ./labels { LabelNumber }
import ./sample

test "a change deep in a sauce lists the printed label, until it's withdrawn" {
  var desk = Desk.new(pie_kitchen())
  expect desk.press("p").contains("UNKNOWN, COULD CONTAIN: Celery, Soya")
  expect not desk.press("y").contains("out of date")
  expect desk.press("/flour\r{right}{right}m").contains("1 out of date, 1 unsafe")

  screen = desk.press("4")
  expect screen.contains("UNSAFE") and screen.contains("Eggs: was free, now may contain")

  // A new label doesn't take the old one off any meal.
  expect desk.press("py").contains("1 out of date, 1 unsafe")
  expect not desk.press("wy").contains("out of date")
  expect desk.press("{down}w").contains("1 out of date, 1 unsafe")
}

test "the labels page shows the words of the selected label" {
  var desk = Desk.new(pie_kitchen(), tall)
  expect desk.press("py/roux\rpy4").lines().has("Label 2, printed 2027-01-08")
  lines = desk.press(down).lines()
  expect lines.has("Label 1, printed 2027-01-08")
    and lines.has("UNKNOWN, COULD CONTAIN: Celery, Soya")
}

test "a label's warnings are shown, however many ingredients it has" {
  var desk = Desk.new(pie_kitchen())
  _ = desk.press("\r")
  for number in 10..35 { _ = desk.press("aDonated item {number}\r") }
  expect desk.press("1py4").contains("UNKNOWN, COULD CONTAIN: Celery")
}

test "at 50 columns, the menu still says that a label is unsafe" {
  var desk = sample_desk((50, 24))
  expect desk.press("").contains("1 out of date, 1 unsafe")
}

test "a label that doesn't list Kiwi is unsafe once its dish may contain it" {
  var desk = sample_desk((80, 24))
  expect desk.press("AKiwi\r4").contains("out of date    2")
  expect desk.press("/carrots\rm").contains("2 out of date, 2 unsafe")
  expect desk.press("4").contains("UNSAFE         2")
  expect desk.press("u").contains("out of date    2")
}

test "a label's \"Free of\" is checked against an allergen that's back in another spelling" {
  var desk = sample_desk((80, 24))
  screen = desk.press("{right.repeat(10)}DyAsesame\r4")
  expect screen.contains("UNSAFE         2") and screen.contains("sesame: was free, now unknown")
}

test "a stray twin of an allergen leaves labels as they stood, and can be dropped" {
  var records = sample.records(today())
  records.kitchen.add_allergen("Twin")
  made = fixtures.respelled(records.kitchen, "Twin", each("Sesame\u{200b}", "Mustard\u{200b}"))
  var desk = Desk.new(made, printed: records.labels)
  expect desk.press("").contains("2 out of date, 1 unsafe")
  expect not records.labels[1].differences(made).is_empty()
  expect desk.press("{right.repeat(14)}Dy").contains("1 out of date, 1 unsafe")
}

test "each label that a reprint would change is listed and counted" (
  earlier: Plan,
  later: Plan,
  withdrawn: Slot,
  deleted: Slot?,
) {
  before = earlier.build()
  var now = later.build()
  if deleted is some(slot) {
    now.delete(id_of(now, "P{slot}")) catch :used_in(_) {}
  }

  var printed = List.filled_by(
    4,
    slot => labels.print(before, id_of(before, "R{slot}"), LabelNumber(slot + 1), today()),
  )
  printed[withdrawn].is_withdrawn = true
  var desk = Desk.new(now, tall, printed)
  lines = desk.press("4").lines()

  var stale = 0, unsafe = 0
  for label in printed {
    outcomes = [before, now].map(made => {
      symbols = made.allergens.map(allergen => symbol_for(marks_in(made, label.dish, allergen)))
      (symbols, Set.of(leaves(made, label.dish, "Milk").map(leaf => leaf.0)))
    })

    (said, answers) = (outcomes[0].0, outcomes[1].0)
    printed_with = outcomes[0].1.filter(id => before.foods[id].kind is :product(_))
    is_unsafe = understates(said, answers) or printed_with.any(id => {
      understates(said, now.allergens.map(allergen => symbol_for(marks_in(now, id, allergen))))
    })

    words = if label.is_withdrawn {
      "withdrawn"
    } else if is_unsafe {
      "UNSAFE"
    } else if outcomes[0] != outcomes[1] {
      "out of date"
    } else {
      "current"
    }

    expect lines.has("{words.pad_end(15)}{label.number}  2027-01-08  {label.name}")
    if words == "UNSAFE" { unsafe += 1 }
    if words == "UNSAFE" or words == "out of date" { stale += 1 }
  }

  alert = (if stale > 0 { "{stale} out of date" } else { "" })
    + if unsafe > 0 { ", {unsafe} unsafe" } else { "" }
  expect lines[0].cut_text("Diners").1?.trim() == alert
}

fn understates(said: [Text], now: [Text]) -> Bool {
  for at, symbol in now {
    if symbol != said[at] and (said[at] == "F" or symbol == "C") { return true }
  }

  false
}

// The words of the selected label, between the list's rule and the notice.
fn preview_in(screen: Str) -> List<Text> {
  lines = screen.lines()
  rule = lines.find_last_where(line => line.starts_with("─")) else panic("{screen}")
  rest = lines[rule + 1..]
  rest[..rest.find("") else rest.size].map(line => Text(line))
}

test "a label's ingredients come second on paper and last in its preview, unless it has none" {
  var desk = sample_desk((80, 24))
  _ = desk.press("aToast\rpy")
  preview = preview_in(desk.press(desk.to_label(3)))
  expect preview.last() == "Label 3, printed 2027-01-08"
  expect not preview.any(line => line.contains("Ingredients"))
  expect not desk.state.labels[2].wording().contains("Ingredients")

  _ = desk.press("/toast\raButter\r{home}py")
  expect desk.state.labels[3].wording().lines()[1] == "Ingredients: Butter"
  expect preview_in(desk.press(desk.to_label(4))).last() == "Ingredients: Butter"

  words = unwrapped(desk.press(desk.to_label(3)))
  expect words.contains("UNSAFE 3 2027-01-08 Toast Milk: was unknown, now contains;")
  expect words.contains("Now has: Butter; No longer has: Toast UNSAFE 1")
}
