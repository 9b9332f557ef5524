// Runs the view with no terminal, for the tests of other modules.
import json
import time
import extra/term_ui as ui
import extra/tui
import ./app { App }
import ./fixtures { today }
import ./keyboard { down }
import ./kitchen { Kitchen }
import ./labels { Label, LabelNumber }
import ./meals { Meals }
import ./sample
import ./storage { Records }
import ./view

pub data Desk { state: App, session: ui.Session, date: time.Date = today() }

// A screen that's tall enough for every list.
pub const tall: (Int, Int) = (80, 100)

pub fn Desk.new(
  take kitchen: Kitchen,
  size: (Int, Int) = (80, 24),
  take printed: List<Label> = [],
  given: Meals = Map(),
) -> Desk {
  Desk { state: App.new(kitchen, printed, given), session: ui.Session.new(size) }
}

pub fn sample_desk(size: (Int, Int)) -> Desk {
  records = sample.records(today())
  Desk.new(records.kitchen, size, records.labels)
}

pub fn Desk.draw(edit self) -> tui.Frame {
  @session.render((edit provider) => with ui.View = edit provider { view.show(edit @state, @date) })
}

// Types the keys one at a time, so Esc is never Alt, and returns what's on the screen then.
pub fn Desk.press(edit self, keys: Str) -> Text {
  @session.send_keys(keys, uses_alt: false)
  @draw().text()
}

// Starts again from what would be saved, as the program does.
pub fn Desk.restart(edit self) {
  saved = Records { kitchen: @state.kitchen, labels: @state.labels, meals: @state.meals }.to_json()
  records = json.decode_saved<Records>(saved)
  @state = App.new(records.kitchen, records.labels, records.meals)
}

// Returns the keys that select a label on the Labels tab, wherever it's listed.
pub fn Desk.to_label(self, number: LabelNumber) -> Text {
  row = @state.reviews.find_where(review => review.number == number) else panic("no such label")
  "4{down.repeat(row)}"
}

// Returns the cells of the table's row with this name, with a space between each two.
pub fn cells(screen: Str, name: Str) -> Text {
  line = screen.lines().first_where(each => each.starts_with("{name}  ")) else panic("{screen}")
  line[name.size..].replace("[", " ").replace("]", " ").words().list().join(" ")
}

// Returns the page's lines between its title and its notice, at 80 by 24.
pub fn listed(screen: Str) -> List<Text> {
  lines = screen.lines()
  top = lines.find_where(line => line.contains(" › ")) else panic("{screen}")
  rest = lines[top + 1..]
  rest[..rest.find("") else rest.size].map(line => Text(line))
}

// The words in the dialog, or on the page if there's none.
pub fn unwrapped(screen: Str) -> Text {
  boxed = screen.lines().filter_map(line => line.split_text("│").get(1)).join(" ")
  (if boxed.is_empty() { Text(screen) } else { boxed }).replace("┃", " ").words().list().join(" ")
}

// Opens the label's list, moves to the line that starts with these words, and types the keys.
pub fn Desk.on_label(edit self, number: LabelNumber, words: Str, keys: Str) -> Text {
  lines = listed(@press("{@to_label(number)}e")).filter(line => not line.starts_with("Not current"))
  row = lines.find_where(line => line.starts_with(words)) else panic("{words} isn't in {lines}")
  @press("{down.repeat(row)}{keys}")
}

// Opens the list of who to ring, and returns each meal's diner and reasons.
pub fn Desk.to_ring(edit self) -> List<Text> {
  lines = listed(@press("R"))
  if lines == ["There's nobody to ring."] { return [] }
  lines.chunks(3).map(call => "{call[0].cut_text("  ").0}  {call[2]}")
}
