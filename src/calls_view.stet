// Shows the meals that the cook has to ring someone about.
import extra/tui { Run }
import ./app { App }
import ./verdicts_view

// The count that follows the tabs on every page.
pub fn alert(state: App) -> List<Run> {
  if state.calls.is_empty() { return [] }
  [Run { text: " {state.calls.size} to ring ", style: verdicts_view.style_of(:no) }]
}
