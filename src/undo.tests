// How far undo goes back, and what it leaves alone. The model in recording.tests has undo too.
import ./desk { Desk, sample_desk }
import ./fixtures { id_of, pie_kitchen }

test "undo takes back one change at a time, and leaves a page that's gone" {
  var desk = Desk.new(pie_kitchen())
  _ = desk.press("aSoup\raLeek\r")
  soup = id_of(desk.state.kitchen, "Soup")
  expect desk.press("u").contains("Undone: Added Leek to Soup.")
  expect desk.press("uu").contains("There's nothing to undo.")
  expect desk.state.place.page is :menu and desk.state.kitchen.foods == pie_kitchen().foods

  _ = desk.press("aStew\r")
  expect id_of(desk.state.kitchen, "Stew") != soup
}

test "undo goes back through the last 100 changes, and no further" {
  var desk = Desk.new(pie_kitchen())
  _ = desk.press("/flour\r{"o".repeat(101)}")
  expect desk.press("u".repeat(100)).contains("Undone")
  expect desk.press("u").contains("There's nothing to undo.")
  expect desk.state.kitchen.foods[id_of(desk.state.kitchen, "Flour")].is_out_of_stock()
}

test "undo doesn't take back a label, but can put it out of date" {
  var desk = Desk.new(pie_kitchen())
  expect desk.press("/stock\rf1pyu").contains("1 out of date, 1 unsafe")
  expect desk.press("4wy1dy4w").contains("The dish was deleted")
  expect desk.press("p\r").contains("The dish was deleted") and desk.state.labels.size == 1
}

test "undo neither takes a meal back nor brings one back" {
  var desk = sample_desk((80, 24))
  _ = desk.press("3o")
  expect desk.on_label(2, "Diner A", "gu").contains("Given 2027-01-08 to Diner A")
  _ = desk.press("3o")
  expect not desk.on_label(2, "Given", "dyu").contains("Given")
}

test "undo leaves the page of a diner or a dish that's gone" {
  var desk = sample_desk((80, 24))
  expect not desk.press(each("5aAnn\r\ru", "aToast\reu")).contains(" › ")
}
