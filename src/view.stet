// What the screen shows, and what each key does.
import time { Date }
import extra/term_ui as ui
import extra/tui { Run, Style }
import ./app { App, Page }
import ./calls_view
import ./dialogs
import ./diners_view
import ./foods_view
import ./keys { Keys }
import ./labels_view
import ./substitutes_view
import ./trace_view
import ./verdicts_view

const tabs: List<(Char, Page)> = [
  ('1', :menu),
  ('2', :recipes),
  ('3', :pantry),
  ('4', :labels),
  ('5', :diners),
]

// This runs again after every key or timer, so change the state only inside a handler.
pub fn show(edit state: App, today: Date) {
  // No key forgets a meal but the yes to a question.
  claim before App.forget(_, _) { last dialogs.is_confirmed(_) returned true }

  // A notice lasts until the next key.
  ui.intercept_keys(_ => {
    state.notice.clear()
    false
  })

  if state.save_problem is some(problem) {
    ui.text("NOT SAVED, still trying: {problem}", style: Style {
      color: :red,
      bold: true,
      reverse: true,
    })
  }

  ui.with_size((width, height) => screen(edit state, width, height, today))
  dialogs.show(edit state, today)
}

fn screen(edit state: App, width: Size, height: Size, today: Date) {
  var keys = Keys.new()
  tab_bar(edit state, width)

  // It's offered before the page's own keys, so that it isn't left out where room is short.
  if state.place.page is not :calls and keys.is_typed('R', "ring", not state.calls.is_empty()) {
    state.visit(:calls)
  }

  match state.place.page {
    :menu | :recipes | :pantry | :recipe(_) | :approved(_) => {
      foods_view.page(edit state, edit keys, height)
      table_keys(edit state, edit keys)
    }
    :labels => labels_view.page(edit state, edit keys, height)
    :diners => {
      diners_view.page(edit state, edit keys)
      table_keys(edit state, edit keys)
      if keys.is_typed('F', "forget old meals") { state.start_forgetting(today) }
    }
    :diner(id) => verdicts_view.diner_page(edit state, edit keys, id)
    :eaters(id) => verdicts_view.dish_page(edit state, edit keys, id)
    :label(number) => verdicts_view.label_page(edit state, edit keys, number, today)
    :calls => calls_view.page(edit state, edit keys)
    :suggestions(id, within) => substitutes_view.page(edit state, edit keys, id, within)
    :trace(id) => trace_view.page(edit state, edit keys, id)
  }

  if not state.trail.is_empty() and keys.is_pressed(:escape, "back") { state.go_back() }
  if keys.is_typed('u', "undo", not state.history.is_empty()) { state.undo() }
  if keys.is_typed('/', "find") { state.open_dialog(:pick(:search)) }
  if keys.is_typed('?', "help") { state.open_dialog(:help) }
  if keys.is_typed('q', "quit") { ui.quit() }

  if state.dialog is not none {
    ui.label("")
    return ui.key_help()
  }

  // A refusal may list more labels than fit on a line. Its second line is taken from the hints.
  notice_rows = if tui.display_width(state.notice) > width { 2 } else { 1 }
  ui.column(height: :fixed(notice_rows), () => ui.text(state.notice, style: Style { bold: true }))
  keys.show(width, max(height / 3 - 1 - notice_rows, 1))
}

fn title(state: App, page: Page) -> Text {
  match page {
    :menu => "Menu"
    :recipes => "Recipes"
    :pantry => "Pantry"
    :labels => "Labels"
    :diners => "Diners"
    :calls => "Who to ring"
    :diner(id) => state.diner_name(id)
    :eaters(id) => "Who can eat {state.kitchen.name(id)}"
    :label(number) => "Label {number}: {state.label(number).name}"
    :recipe(id) => state.kitchen.name(id)
    :approved(id) => "Approved in place of {state.kitchen.name(id)}"
    :suggestions(id, _) => "Suggestions for {state.kitchen.name(id)}"
    :trace(id) => "{state.allergen()} in {state.kitchen.name(id)}"
  }
}

// Without their padding, all the tabs fit in 40 columns.
fn tab_runs(state: App, open: Page, padding: Str) -> List<Run> {
  var runs = List<Run>()
  for (key, page) in tabs {
    if padding.is_empty() and not runs.is_empty() { runs.push(Run { text: " " }) }
    runs.push(Run {
      text: "{padding}{key}{padding}{title(state, page)}{padding}",
      style: Style { bold: page == open, reverse: page == open },
    })
  }

  runs
}

// The tabs, and below them the way from the open tab to this page.
fn tab_bar(edit state: App, width: Size) {
  pages = state.trail.map(bookmark => bookmark.place.page) + [state.place.page]
  var runs = tab_runs(state, pages[0], " ")
  if tui.row_width(runs) > width { runs = tab_runs(state, pages[0], "") }
  for (key, page) in tabs {
    if ui.is_pressed(:char(key)) { state.switch_to(page) }
  }

  alert = calls_view.alert(state) + labels_view.alert(state)
  is_beside = tui.row_width(runs + alert) <= width
  ui.styled_text(if is_beside { runs + alert } else { runs }, wraps: false)
  if not is_beside and not alert.is_empty() { ui.styled_text(alert) }
  if pages.size == 1 { return ui.separator() }

  // Only this page's title says which allergen a trace is for, so the earlier ones give way to it.
  var titles = pages.last_items(3).map(page => title(state, page))
  while titles.size > 1 and tui.display_width(titles.join(" › ")) > width { _ = titles.remove(0) }
  ui.label(titles.join(" › "), style: Style { color: :cyan })
}

fn table_keys(edit state: App, edit keys: Keys) {
  if keys.is_typed('a', "add") { state.start_adding() }
  is_pantry = state.place.page is :pantry
  if keys.is_typed('A', "add allergen", is_pantry) { state.open_dialog(:name(:new_allergen)) }
  if keys.is_typed('D', "drop allergen", is_pantry) { state.ask(:remove_allergen) }
}
