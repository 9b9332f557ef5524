// The boxes that ask the cook for something.
import time { Date }
import extra/term_ui as ui
import extra/tui { Style }
import ./app { App, Choice, Naming, Picking, Question }
import ./calls_view
import ./labels { keeps_warnings }
import ./meals
import ./substitutes_view
import ./verdicts_view

part dialogs_questions

pub fn show(edit state: App, today: Date) {
  match state.dialog {
    some(:name(naming)) => if is_entered(edit state, title_for(naming)) {
      state.submit_name(naming)
    }
    some(:phone(id)) => if is_entered(edit state, "Phone number") { state.submit_phone(id) }
    some(:pick(picking)) => pick_dialog(edit state, picking)
    some(:question(question)) => question_dialog(edit state, question, today)
    some(:forget_date) => if is_entered(edit state, "Forget the meals given before") {
      state.submit_date(today)
    }
    some(:help) => help_dialog(edit state)
    some(:whole_row) | none => {}  // A row's box is drawn by its list.
  }
}

// Ends each dialog with the reason for a refusal, if there was one, and its keys.
fn footer(edit state: App) {
  ui.text(state.notice, style: ui.theme().error)
  if ui.is_pressed(:escape, help: "cancel") { state.dialog = none }
  ui.key_help()
}

table title_for(naming: Naming) -> Str {
  :new_product                   => "New product"
  :new_dish                      => "New dish"
  :new_recipe                    => "New recipe"
  :new_allergen                  => "New allergen"
  :new_diner                     => "New diner"
  :rename(_) or :rename_diner(_) => "Rename"
}

// A box for one line of text, which it leaves in `typed`. Returns true at Enter.
fn is_entered(edit state: App, title: Str) -> Bool {
  var is_done = false
  ui.dialog("line", title, () => {
    is_done = ui.text_input("typed", edit state.typed)
    footer(edit state)
  })

  is_done
}

fn pick_dialog(edit state: App, picking: Picking) {
  title: Text = match picking {
    :ingredient(recipe) => "Add to {state.kitchen.name(recipe)}"
    :substitute(original) => "Approve in place of {state.kitchen.name(original)}"
    :search => "Find"
  }

  ui.dialog("pick", title, () => {
    is_done = ui.text_input("filter", edit state.typed, placeholder: "Type part of a name")
    if ui.has_changed("typed", state.typed) { state.picked = none }

    choices = state.choices(picking)
    choice_list(edit state, picking, choices)
    if is_done { state.submit_choice(picking, choices) }
    footer(edit state)
  })
}

fn choice_list(edit state: App, picking: Picking, choices: [Choice]) {
  height: ui.Length = :fixed(8)
  if state.selection(picking, choices) is some(selected) {
    moved_to = ui.list(
      "choices",
      choices.size,
      selected,
      takes_focus: false,
      height: height,
      at => { choice_label(state, choices[at]) },
    )

    if moved_to != selected { state.picked = moved_to }
    return
  }

  // A `ui.list` always has a selection.
  ui.scroll_list("unchosen", choices.size, takes_focus: false, height: height, at => {
    choice_label(state, choices[at])
    if ui.is_clicked() { state.picked = at }
  })

  if ui.is_pressed(:down, help: "choose") { state.picked = 0 }
}

fn choice_label(state: App, choice: Choice) {
  ui.label(match choice {
    :existing(id) => state.kitchen.name(id)
    :new_product => "+ New product: {state.typed}"
  })
}

const help = """
  1 to 5   the menu, all recipes, the pantry, the labels, the diners
  arrows   move.  Enter opens, Esc goes back, / finds, u undoes
  a r d    add, rename, delete or take out
  A D      add or drop an allergen

  On a product, going by its label:
  c m f b  contains, may contain, free of, blank (unknown)
  n        new delivery: blank the row, to type in the new label
  o        out of stock, or back in

  On a dish or a recipe, which is (short) if something is out:
  t        trace the selected mark back to its sources
  p        print a meal label
  e        list who can eat it
  o        put it on the menu, or take it off

  On either:
  v        view and approve its substitutes
  s        suggest approved substitutes from the pantry

  On a diner:
  x e b    avoids, can eat, blank
  Enter    their verdict for each dish on the menu, and meals
  p        change their phone number

  Meals:
  e g      on a label, list who can eat it, and give it to a diner
  d        take back a meal that was recorded by mistake
  R        list who to ring, where Enter marks a meal as rung
  F        on the Diners tab, forget old meals
  """

fn help_dialog(edit state: App) {
  ui.dialog("help", "Keys  PgDn more  Esc close", width: :fixed(70), () => {
    ui.text(help)
    footer(edit state)
  })
}
