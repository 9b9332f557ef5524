// Types at the real main on a simulated machine, where copies can run at once and be killed. This
// is for the tests of other modules.
import extra/tui
import server/scenarios { HostProcess, becomes_true }

pub fn screen(copy_of_dish: HostProcess) -> Text {
  var pane = tui.Pane.new(80, 24, 0)
  _ = pane.push(copy_of_dish.terminal_output().bytes)
  pane.frame(0).text()
}

pub fn press(copy_of_dish: HostProcess, keys: Str, expected: Str) {
  copy_of_dish.type_text(keys)
  expect becomes_true(5s, () => screen(copy_of_dish).contains(expected))
}
