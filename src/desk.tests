// Runs the view with no terminal, for the tests of other modules.
import json
import time
import extra/term_ui as ui
import extra/tui
import ./app { App }
import ./fixtures { today }
import ./kitchen { Kitchen }
import ./sample
import ./storage { Records }
import ./view

pub data Desk { state: App, session: ui.Session, date: time.Date = today() }

pub fn Desk.new(take kitchen: Kitchen, size: (Int, Int) = (80, 24)) -> Desk {
  Desk { state: App.new(kitchen), session: ui.Session.new(size) }
}

pub fn sample_desk(size: (Int, Int)) -> Desk {
  records = sample.records(today())
  Desk { state: App.new(records.kitchen, records.labels), session: ui.Session.new(size) }
}

pub fn Desk.draw(edit self) -> tui.Frame {
  @session.render((edit provider) => with ui.View = edit provider { view.show(edit @state, @date) })
}

// Types the keys one at a time, so Esc is never Alt, and returns what's on the screen then.
pub fn Desk.press(edit self, keys: Str) -> Text {
  @session.send_keys(keys, uses_alt: false)
  @draw().text()
}

// Starts again from what would be saved, as the program does.
pub fn Desk.restart(edit self) {
  saved = Records { kitchen: @state.kitchen, labels: @state.labels, meals: @state.meals }.to_json()
  records = json.decode_saved<Records>(saved)
  @state = App.new(records.kitchen, records.labels, records.meals)
}

// Returns the cells of the table's row with this name, with a space between each two.
pub fn cells(screen: Str, name: Str) -> Text {
  line = screen.lines().first_where(each => each.starts_with("{name}  ")) else panic("{screen}")
  line[name.size..].replace("[", " ").replace("]", " ").words().list().join(" ")
}

// Returns the page's lines between its title and its notice, at 80 by 24.
pub fn listed(screen: Str) -> List<Text> {
  lines = screen.lines()
  top = lines.find_where(line => line.contains(" › ")) else panic("{screen}")
  rest = lines[top + 1..]
  rest[..rest.find("") else rest.size].map(line => Text(line))
}
