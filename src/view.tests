// A Session runs the view with no terminal.
import ./kitchen { Kitchen }

const right = "\x1b[C"
const escape = "\x1b"

type Desk { state: App, session: ui.Session }

fn Desk.new(take kitchen: Kitchen, size: (Int, Int) = (80, 24)) -> Desk {
  Desk { state: App.new(kitchen), session: ui.Session.new(size) }
}

// Types the keys, and returns what's on the screen then.
fn Desk.press(edit self, keys: Str) -> Text {
  @session.send_keys(keys, uses_alt: false)
  frame = @session.render((edit provider) => with ui.View = edit provider { show(edit @state) })
  frame.text()
}

// Returns the cells of the table's row for this food, with a space between each two.
fn cells(screen: Str, name: Str) -> Text {
  line = screen.lines().first_where(each => each.starts_with("{name}  ")) else panic("{screen}")
  line[name.size..].replace("[", " ").replace("]", " ").words().list().join(" ")
}

test "a product is added with blanks, and its label is typed in one run" {
  var desk = Desk.new(Kitchen.new())
  expect cells(desk.press("aButter\r"), "Butter") == "? ? ? ? ? ? ? ? ? ? ? ? ? ?"
  screen = desk.press("ffbf{right}mc")
  expect cells(screen, "Butter") == "F F ? F ? M C ? ? ? ? ? ? ?"
  expect screen.contains("Butter contains Milk.")
}

test "a name that's taken stays in its dialog" {
  var desk = Desk.new(Kitchen.new())
  expect desk.press("aRice\rarice\r").contains("There's already a \"Rice\".")
  _ = desk.press(escape)
  expect desk.state.dialog is none and desk.state.kitchen.foods.size == 1
}

test "a narrow screen scrolls sideways to the selected allergen" {
  var desk = Desk.new(Kitchen.new(), (40, 12))
  expect not desk.press("aRice\r").contains("Tre")
  expect desk.press(right.repeat(20)).contains("Tre")
}
