// Compares runs of keys with a slow model of the meals, which is written from the rules in
// README.md and NOTES.md.
import ./app { App, Entry }
import ./desk { Desk, listed, sample_desk }
import ./fixtures { Slot, leaves }
import ./keyboard { clear_box, down, key_for, to_cell, to_column }
import ./kitchen { DinerId, Id, Mark, Stance }
import ./labels { Label, LabelNumber }
import ./meals { Serving }

const products: List<Text> = ["Carrots", "Stock cubes", "Red lentils", "Apples"]
const allergens: List<Text> = ["Celery", "Gluten", "Milk", "Mustard"]

// A slot picks among whichever diners, labels or meals there are by then.
type Step =
  | mark(product: Slot, allergen: Slot, Mark?)
  | mark_diner(diner: Slot, allergen: Slot, Stance?)
  | deliver(product: Slot)
  | take_out(row: Slot)
  | rename(product: Slot)
  | delete(product: Slot)
  | drop_or_add(allergen: Slot)
  | add_diner
  | delete_diner(Slot)
  | print(is_new_dish: Bool)
  | give(label: Slot, diner: Slot, is_yes: Bool)
  | take_back(meal: Slot)
  | ring(call: Slot)
  | forget(days_ago: Slot, is_yes: Bool)
  | toggle_label(Slot)
  | undo
  | next_day
  | restart

type Steps = List<Step> where it.size <= 20

// A reason's weight is 2 for NO, 1 for CHECK and 0 for none.
type Weights = Map<Text, Int>

data Given {
  serving: Serving,
  products: List<Id>,
  name: Text,
  accepted: Weights,
  nos: Set<Text> = Set(),
}

// `printed_with` has each label's products, as they were when it was printed.
data Book { given: List<Given> = [], printed_with: Map<LabelNumber, List<Id>> = Map() }

fn weight(stance: Stance?, marks: [Mark?]) -> Int {
  if stance == :can_eat or marks.all(mark => mark == :free) { return 0 }
  if stance == :avoids and (marks.has(:contains) or marks.has(:may_contain)) { 2 } else { 1 }
}

// The present marks of all that's in the label's dish, and of the products that it was printed
// with.
fn marks_behind(state: App, label: Label, printed_with: [Id], allergen: Str) -> List<Mark?> {
  foods = [label.dish] + printed_with
  foods.flat_map(id => leaves(state.kitchen, id, allergen)).map(leaf => leaf.1)
}

fn Book.is_unsafe(self, state: App, label: Label) -> Bool {
  if label.is_withdrawn { return false }
  not state.kitchen.foods.has(label.dish) or state.kitchen.allergens.any(allergen => {
    marks = marks_behind(state, label, @printed_with[label.number], allergen)
    match label.answers.get(allergen) {
      some(:contains) => false
      some(:free) => marks.any(mark => mark != :free)
      none => marks.has(:contains) or marks.has(:may_contain)
      else => marks.has(:contains)
    }
  })
}

fn weights(state: App, serving: Serving, printed_with: [Id]) -> Weights {
  (made, label) = (state.kitchen, state.label(serving.label))
  var found = Map<Text, Int>()
  if label.is_withdrawn { return found }
  for allergen in made.allergens {
    stance = made.diners.get(serving.diner)?.marks.get(allergen)
    now = marks_behind(state, label, printed_with, allergen)
    said: List<Mark?> = match label.answers.get(allergen) {
      none | some(:free) => []
      some(:unknown) => [none]
      else => [:may_contain]
    }

    found[allergen] = max(weight(stance, now), weight(stance, said))
  }

  found
}

fn Given.reasons(self, state: App) -> Weights {
  var found = weights(state, @serving, @products)
  for allergen in @nos { found[allergen] = 2 }
  found
}

fn Given.is_to_ring(self, state: App) -> Bool {
  @reasons(state).any((allergen, now) => now > (@accepted.get(allergen) else 0))
}

fn Book.follow(edit self, state: App) {
  for label in state.labels[@printed_with.size..] {
    inside = leaves(state.kitchen, label.dish, "Milk").map(leaf => leaf.0)
    @printed_with[label.number] = inside.filter(id => state.kitchen.foods[id].kind is :product(_))
  }

  for edit meal in @given {
    if state.kitchen.diners.get(meal.serving.diner) is some(diner) { meal.name = diner.name }
    for allergen, now in weights(state, meal.serving, meal.products) {
      if now == 2 and meal.accepted.get(allergen) != 2 { meal.nos.add(allergen) }
    }
  }
}

// The positions of the meals to ring, as they should be listed. No day here is before an earlier
// one.
fn Book.calls(self, state: App) -> List<Size> {
  var found = List<Size>()
  for at, meal in reverse @given {
    if meal.is_to_ring(state) { found.push(at) }
  }

  found.sorted_by(at => not @given[at].reasons(state).values().has(2))
}

// A product that's renamed keeps the start of its name, so Find still leads to it.
fn product_id(state: App, product: Slot) -> Id? {
  state.kitchen.listed(food => food.name.starts_with(products[product])).first()
}

// If the allergen has been dropped, the first stands in for it.
fn column_of(state: App, allergen: Slot) -> Size {
  state.kitchen.allergens.find(allergens[allergen]) else 0
}

fn Desk.select(edit self, number: LabelNumber, entry: Entry) {
  _ = @press("{@to_label(number)}e")
  _ = @press(down.repeat(@state.entries().find(entry) else panic("it's listed")))
}

fn Book.give(edit self, edit desk: Desk, number: LabelNumber, diner: DinerId, is_yes: Bool) {
  serving = Serving { label: number, diner, given_on: desk.date }
  accepted = weights(desk.state, serving, [])
  worst = accepted.values().max() else 0
  is_allowed = desk.state.reviews.any(
    review => review.number == number and review.standing == :current
  )
    and not @given.any(meal => meal.serving == serving)
    and worst < 2

  desk.select(serving.label, :diner(diner))
  expect desk.press("g").contains("Give it?") == (is_allowed and worst == 1)
  _ = desk.press(if is_yes { "y" } else { "n" })
  if is_allowed and (worst == 0 or is_yes) {
    @given.push(Given { serving, products: @printed_with[number], name: "", accepted })
  }
}

fn Book.forget(edit self, edit desk: Desk, days_ago: Slot, is_yes: Bool) {
  typed = "{desk.date.plus_days(-days_ago) else panic("there's such a day")}"
  left_over = @given.filter(meal => "{meal.serving.given_on}" >= typed or not meal.nos.is_empty())
  count = @given.size - left_over.size
  screen = desk.press("5F{clear_box}{typed}\r")
  expect screen.contains("There's nothing to forget.") == (count == 0)
  expect screen.contains("Forget {count.with_noun("meal")} given before {typed}?") == (count > 0)
  expect desk.press(if is_yes { "y" } else { "n" }).contains("Forgot {count} meal")
    == (is_yes and count > 0)
  if is_yes { @given = left_over }
}

// Types the step's keys, and makes any change to the meals in the book.
fn Book.apply(edit self, edit desk: Desk, step: Step, turn: Size) {
  state = copy desk.state
  diners = state.kitchen.diners_by_name()
  keys: Text = match step {
    :mark(product, _, _) | :deliver(product) | :rename(product) | :delete(product)
      if product_id(state, product) is none => ""
    :mark(product, allergen, mark) =>
      "{to_cell(products[product], column_of(state, allergen))}{key_for(mark)}y"
    :mark_diner(row, allergen, stance) => {
      key = if stance is none { "b" } else if stance == :avoids { "x" } else { "ey" }
      "5{down.repeat(row)}{to_column(column_of(state, allergen))}{key}"
    }
    :deliver(product) => "3/{products[product]}\rn"
    :take_out(row) => "3/lentil soup\r{down.repeat(row)}d"
    :rename(product) => "3/{products[product]}\rr {turn}\r"
    :delete(product) => {
      id = product_id(state, product) else panic("it's there")
      var is_needed = state.kitchen.foods.any((_, food) => food.ingredients().has(id))
      for label in state.labels {
        if not label.is_withdrawn and @printed_with[label.number].has(id) { is_needed = true }
      }

      _ = desk.press("3/{products[product]}\rdy")
      expect desk.state.kitchen.foods.has(id) == is_needed
      ""
    }
    :drop_or_add(allergen) if state.kitchen.allergens.has(allergens[allergen]) =>
      "5{to_column(column_of(state, allergen))}Dy"
    :drop_or_add(allergen) => "5A{allergens[allergen]}\r"
    :add_diner => "5aGuest {turn}\r"
    :delete_diner(slot) => {
      if diners.is_empty() { return }
      id = diners[slot % diners.size]
      _ = desk.press("5{down.repeat(slot % diners.size)}dy")
      expect desk.state.kitchen.diners.has(id) == @given.any(meal => {
        meal.serving.diner == id and not state.label(meal.serving.label).is_withdrawn
      })

      ""
    }
    :print(is_new_dish) => if is_new_dish { "1aBake {turn}\rpy" } else { "3/lentil soup\rpy" }
    :give(label, diner, is_yes) => {
      if diners.is_empty() { return }
      @give(
        edit desk,
        LabelNumber(state.labels.size - label % state.labels.size),
        diners[diner % diners.size],
        is_yes,
      )
      ""
    }
    :take_back(slot) => {
      if @given.is_empty() { return }
      meal = @given[slot % @given.size]
      desk.select(meal.serving.label, :meal(meal.serving))
      if not meal.is_to_ring(state) { _ = @given.remove(slot % @given.size) }
      "dy"
    }
    :ring(slot) => {
      calls = @calls(state)
      if calls.is_empty() { return }
      edit meal = @given[calls[slot % calls.size]]
      for allergen, now in meal.reasons(state) {
        meal.accepted[allergen] = max(now, meal.accepted.get(allergen) else 0)
      }

      meal.nos = Set()
      "1R{down.repeat(slot % calls.size)}\ry"
    }
    :forget(days_ago, is_yes) => {
      @forget(edit desk, days_ago, is_yes)
      ""
    }
    :toggle_label(slot) => {
      number = LabelNumber(1 + slot % state.labels.size)
      is_held = @given.any(meal => meal.serving.label == number and meal.is_to_ring(state))
      _ = desk.press("{desk.to_label(number)}wy")
      expect (desk.state.label(number).is_withdrawn == state.label(number).is_withdrawn) == is_held
      ""
    }
    :undo => "u"
    :next_day => {
      desk.date = desk.date.plus_days(1) else panic("there's a next day")
      ""
    }
    :restart => {
      desk.restart()
      ""
    }
  }

  _ = desk.press(keys)
}

// The allergens that the line lists after this word.
fn named_after(line: Str, word: Str) -> Set<Text> {
  rest = line.cut_text("{word} (").1 else return Set()
  Set.of(rest.cut(')').0.split_text(", ").map(name => Text(name)))
}

test "the meals, the unsafe labels and the list of who to ring are the model's" (
  steps: Steps,
  taken_out: Slot,
) {
  set_time_limit(120s)
  var desk = sample_desk((160, 90)), book = Book {}
  book.follow(desk.state)
  opening: List<Step> = [:add_diner, :give(0, 0, true), :give(0, 1, true), :give(0, 3, true)]

  // Few runs would forget anything by themselves, so each ends by forgetting all that it can. Nor
  // would many mark a product that has left the soup, so most start by taking one out.
  ending: List<Step> = [:next_day, :give(0, 2, true), :forget(0, true)]
  for turn, step in opening + [:take_out(taken_out)] + steps + ending {
    book.apply(edit desk, step, turn)
    book.follow(desk.state)
    expect desk.state.meals.keys() == book.given.map(meal => meal.serving)
    for review in desk.state.reviews {
      expect (review.standing == :unsafe)
        == book.is_unsafe(desk.state, desk.state.label(review.number))
    }

    calls = book.calls(desk.state)
    screen = desk.press("1R")
    expect screen.lines()[0].contains(" {calls.size} to ring") == (calls.size > 0)
    expect screen.contains("nobody to ring") == calls.is_empty()
    if calls.is_empty() { continue }

    lines = listed(screen)
    expect lines.size == 3 * calls.size
    for row, at in calls {
      meal = book.given[at]
      expect lines[3 * row].starts_with("{meal.name}  ")
      expect lines[3 * row + 1].ends_with("label {meal.serving.label}, {meal.serving.given_on}")
      for (word, wanted) in [("NO", 2), ("CHECK", 1)] {
        expect named_after(lines[3 * row + 2], word)
          == Set.of(meal.reasons(desk.state).filter((_, now) => now == wanted).keys())
      }
    }
  }
}
