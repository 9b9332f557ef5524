// The box that takes a name: which names are refused, and how twins are renamed.
import ./desk { Desk, sample_desk }
import ./fixtures { pie_kitchen, twins_kitchen }
import ./keyboard { clear_box, escape }
import ./kitchen { Kitchen }

test "a name that's taken stays in its dialog" {
  var desk = Desk.new(Kitchen.new())
  expect desk.press("aRice\rarice\r").contains("There's already a \"Rice\".")
  _ = desk.press(escape)
  expect desk.state.dialog is none and desk.state.kitchen.foods.size == 1
}

test "a renamed product stays in its recipes, and can't take another's name" {
  var desk = Desk.new(pie_kitchen())
  expect desk.press("/flour\rr{clear_box}pie\r").contains("There's already")
  expect desk.press("{clear_box}Plain flour\r/roux\r").contains("  Plain flour")
}

test "a second Plain flour is refused, however its spaces are typed" {
  var desk = sample_desk((80, 24))
  twin = each("plain  flour", "Plain\u{a0}flour", "Plain flour\u{200b}")
  expect desk.press("3a{twin}\r").contains("There's already a \"Plain flour\".")
  expect desk.press("{clear_box}Plainflour\r").contains("Added Plainflour.")
}

test "either twin can be renamed, but not to another spelling of the other" {
  var desk = Desk.new(twins_kitchen())
  _ = desk.press("/{each("flour", "flour\u{200b}")}\r")
  expect desk.press("r{clear_box}{each("FLOUR", "FLOUR\u{200b}")}\r").contains("There's already")
  expect desk.press("{clear_box}Meal\r").contains("to Meal.")
  expect desk.press("aflour\r").contains("There's already")
}
