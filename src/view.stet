// What the screen shows, and what each key does.
import extra/term_ui as ui
import extra/tui { Run, Style }
import ./answers
import ./app { App, Page }
import ./dialogs
import ./grid
import ./kitchen { Id }

const tabs: List<(Char, Page)> = [('1', :menu), ('2', :recipes), ('3', :pantry)]

// This runs again after every key or timer, so change the state only inside a handler.
pub fn show(edit state: App) {
  // A notice lasts until the next key.
  ui.intercept_keys(_ => {
    state.notice.clear()
    false
  })

  tab_bar(edit state)
  table_page(edit state)
  if not state.trail.is_empty() and ui.is_pressed(:escape, help: "back") { state.go_back() }
  if ui.is_pressed(:char('/'), help: "find") { state.open_dialog(:pick(:search)) }
  if ui.is_pressed(:char('q'), help: "quit") { ui.quit() }

  ui.label(if state.dialog is none { state.notice[..] } else { "" }, style: Style { bold: true })
  ui.key_help()
  dialogs.show(edit state)
}

fn title(state: App, page: Page) -> Text {
  match page {
    :menu => "Menu"
    :recipes => "Recipes"
    :pantry => "Pantry"
    :recipe(id) => state.kitchen.name(id)
  }
}

// The tabs, and below them the way from the open tab to this page.
fn tab_bar(edit state: App) {
  pages = state.trail.map(place => place.page) + [state.place.page]
  var runs = List<Run>()
  for (key, page) in tabs {
    is_open = page == pages[0]
    runs.push(Run {
      text: " {key} {title(state, page)} ",
      style: Style { bold: is_open, reverse: is_open },
    })

    if ui.is_pressed(:char(key)) { state.switch_to(page) }
  }

  ui.styled_text(runs, wraps: false)
  if pages.size == 1 { return ui.separator() }
  ui.label(pages.last_items(3).map(page => title(state, page)).join(" › "), style: Style {
    color: :cyan,
  })
}

fn table_page(edit state: App) {
  rows = state.rows()
  grid.show(edit state, rows)
  ui.separator()
  if rows.get(state.place.row) is some(id) {
    cell_details(state, id)
    food_keys(edit state, id)
  } else {
    ui.text("There's nothing here yet. Press a to add something.")
  }

  if ui.is_pressed(:char('a'), help: "add") {
    state.open_dialog(match state.place.page {
      :menu => :name(:new_dish)
      :recipes => :name(:new_recipe)
      :pantry => :name(:new_product)
      :recipe(id) => :pick(:ingredient(id))
    })
  }
}

fn cell_details(state: App, id: Id) {
  answer = answers.answer(state.kitchen, id, state.allergen())
  ui.styled_text(
    [
      Run { text: "{state.allergen()}: {answer.words}", style: grid.style_of(answer) },
      Run { text: " · {state.kitchen.name(id)}" },
    ],
    wraps: false,
  )
}

// A key that doesn't suit the selected food isn't offered, but still says why it does nothing.
fn food_keys(edit state: App, id: Id) {
  is_product = state.kitchen.foods[id].kind is :product(_)
  if pressed('c', "contains", is_product) { state.mark(id, :contains) }
  if pressed('m', "may", is_product) { state.mark(id, :may_contain) }
  if pressed('f', "free", is_product) { state.mark(id, :free) }
  if pressed('b', "blank", is_product) { state.mark(id, none) }
  if pressed('o', "on/off menu", not is_product) { state.toggle_menu(id) }

  is_open = state.place.page == :recipe(id) or state.place.page is :pantry
  if not is_open and ui.is_pressed(:enter, help: "open") { state.open(id) }
  if state.place.page is :recipe(recipe) and id != recipe and pressed('d', "take out") {
    state.remove_ingredient(recipe, id)
  }
}

fn pressed(key: Char, help: Str, is_offered: Bool = true) -> Bool {
  ui.is_pressed(:char(key), help: if is_offered { help } else { "" })
}
