// The questions that wait for a yes: the box that each has, what it says, and what the yes does.
part of dialogs

fn question_dialog(edit state: App, question: Question, today: Date) {
  (title, width) = box_for(question)
  ui.dialog("question", title, width: width, () => {
    describe(state, question, today)
    if is_confirmed(edit state) { carry_out(edit state, question, today) }
  })
}

// Like `footer`, for a question. Returns true at a yes.
pub fn is_confirmed(edit state: App) -> Bool {
  is_yes = ui.is_pressed(:char('y'), help: "yes")
  if ui.is_pressed(:char('n')) { state.dialog = none }
  footer(edit state)
  is_yes
}

const narrow: ui.Length = :fixed(50)
const wide: ui.Length = :percent(90)

// Returns the question's title and its width.
fn box_for(question: Question) -> (Text, ui.Length) {
  match question {
    :call_free(_)
      | :delete(_)
      | :remove_allergen
      | :call_edible(_)
      | :delete_diner(_)
      | :forget(_) => ("Are you sure?", narrow)
    :take_back(_) => ("Take back this meal?", narrow)
    :print(_) => ("Print this label?", wide)
    :swap(_) => long_box("Make this swap?")
    :withdraw(number) => long_box("Withdraw UNSAFE label {number}?")
    :give(_) => long_box("Give it?")
    :rung(_) => long_box("Rung?")
  }
}

// A long question scrolls its footer out of sight, so its title has the keys too.
fn long_box(title: Str) -> (Text, ui.Length) { ("{title}  y yes  n no  PgDn more", wide) }

fn describe(state: App, question: Question, today: Date) {
  match question {
    :call_free(id) => ui.text(
      "{state.kitchen.name(id)} has a warning for {state.allergen()}. Does its label now say that it's free?"
    )
    :delete(id) => ui.text("Delete {state.kitchen.name(id)}?")
    :remove_allergen =>
      ui.text("Stop tracking {state.allergen()}, and erase its marks on every product and diner?")
    :call_edible(id) =>
      ui.text("{state.diner_name(id)} avoids {state.allergen()}. Can they eat it now?")
    :delete_diner(id) => ui.text("Delete {state.diner_name(id)}?")
    :swap(swap) => {
      substitutes_view.suggestion(state.kitchen, swap)
      substitutes_view.effects(state.kitchen, swap)
    }
    :print(dish) => ui.text(state.next_label(dish, today).wording().trim_end())
    :withdraw(number) => {
      ui.text(state.label(number).name, style: Style { bold: true })
      ui.text(state.label(number).differences(state.kitchen).join("\n"))
    }
    :give(serving) => {
      verdicts_view.verdict_row(state.diner_name(serving.diner), state.reasons_against(serving))
      ui.text(verdicts_view.meal_words(state, serving))
    }
    :take_back(serving) => {
      ui.text(state.meals[serving].name, style: Style { bold: true })
      ui.text(verdicts_view.meal_words(state, serving))
    }
    :rung(serving) => calls_view.call(state, serving)
    :forget(before) => {
      tally = meals.tally(state.meals, before)
      ui.text(
        "Forget {tally.forgotten.with_noun("meal")} given before {before}?{tally.kept_words()}"
      )
      ui.text("This can't be undone.")
    }
  }
}

// This isn't a method of App, since it would have to be let off App's claims on every method.
fn carry_out(edit state: App, question: Question, today: Date) {
  // Tidying the kitchen doesn't change the meals that have gone out.
  claim if question is :delete(_) | :remove_allergen {
    keeps_warnings(state.labels, old state.kitchen, state.kitchen)
  }

  state.dialog = none
  match question {
    :call_free(id) => state.record_mark(id, :free)
    :delete(id) => state.delete(id)
    :remove_allergen => state.remove_allergen()
    :call_edible(id) => state.record_stance(id, :can_eat)
    :delete_diner(id) => state.delete_diner(id)
    :swap(swap) => state.swap(swap)
    :print(dish) => state.print_label(dish, today)
    :withdraw(number) => state.toggle_withdrawn(number, is_confirmed: true)
    :give(serving) => state.give(serving, is_confirmed: true)
    :take_back(serving) => state.take_back(serving, is_confirmed: true)
    :rung(serving) => state.mark_rung(serving)
    :forget(before) => state.forget(before)
  }
}
