import ./fixtures { Plan, id_of, leaves, pie_kitchen, product, today }

// Prints the pie's label, changes the kitchen, and says what has become of the label.
fn after(change: fn(edit Kitchen) fails kitchen.Refusal) -> (Standing, Text) {
  var made = pie_kitchen()
  label = print(made, id_of(made, "Pie"), 1, today())
  change(edit made)
  (label.standing(made), label.differences(made).join("; "))
}

fn after_marking(name: Str, allergen: Str, mark: kitchen.Mark?) -> (Standing, Text) {
  after((edit made) => made.set_mark(id_of(made, name), allergen, mark))
}

test "a label names every allergen, and keeps the unknown ones apart from the free" {
  made = pie_kitchen()
  expect print(made, id_of(made, "Pie"), 7, today()).wording() == """
    Pie
    Ingredients: Butter, Flour, Potato, Stock
    CONTAINS: Gluten, Milk
    MAY CONTAIN: Soya
    UNKNOWN, COULD CONTAIN: Celery, Soya
    Free of: Crustaceans, Eggs, Fish, Lupin, Molluscs, Mustard, Peanuts, Sesame, Sulphites, Tree nuts
    Label 7, printed 2027-01-08

    """
}

test "a label that understates a risk is unsafe, and one that overstates it is just out of date" {
  expect after_marking("Flour", "Eggs", none) == (:unsafe, "Eggs: was free, now unknown")
  expect after_marking("Stock", "Celery", :contains)
    == (:unsafe, "Celery: was unknown, now contains")
  expect after_marking("Stock", "Celery", :free) == (:out_of_date, "Celery: was unknown, now free")
}

test "a change that doesn't alter the label leaves it current" {
  expect after_marking("Potato", "Milk", :contains) == (:current, "")
  expect after((edit made) => made.rename(id_of(made, "Roux"), "Paste")) == (:current, "")
  expect after((edit made) => made.set_in_stock(id_of(made, "Flour"), false)) == (:current, "")
}

test "a new name, new ingredients or other allergens put a label out of date" {
  expect after((edit made) => made.rename(id_of(made, "Pie"), "Bake"))
    == (:out_of_date, "Renamed to Bake")
  expect after((edit made) => made.add_allergen("Kiwi"))
    == (:out_of_date, "Kiwi: was not listed, now unknown")
  expect after((edit made) => made.remove_allergen(2)) == (:out_of_date, "Eggs: no longer tracked")
  expect after((edit made) => {
    product(edit made, "Swede")
    made.exchange(id_of(made, "Pie"), id_of(made, "Potato"), id_of(made, "Swede"))
  }) == (:out_of_date, "Now has: Swede; No longer has: Potato")
}

test "a new dish with a deleted one's name doesn't inherit its labels" {
  expect after((edit made) => {
    made.delete(id_of(made, "Pie"))
    fixtures.recipe(edit made, "Pie", ["Sauce", "Potato", "Butter"])
  }) == (:unsafe, "The dish was deleted, so this can't be checked.")
}

test "a label is current just when a reprint would read the same" (earlier: Plan, later: Plan) {
  (before, now) = (earlier.build(), later.build())
  dish = id_of(before, "R0")
  label = print(before, dish, 1, today())
  expect label.standing(before) == :current

  is_same = print(now, dish, 1, today()).wording() == label.wording()
  expect (label.standing(now) == :current) == is_same
  expect label.differences(now).is_empty() == is_same

  was_free = leaves(before, dish, "Milk").all(leaf => leaf.1 == :free)
  is_free = leaves(now, dish, "Milk").all(leaf => leaf.1 == :free)
  if was_free and not is_free { expect label.standing(now) == :unsafe }
}

test "the dangerous differences come first" {
  expect after((edit made) => {
    made.set_mark(id_of(made, "Stock"), "Celery", :free)
    made.set_mark(id_of(made, "Stock"), "Sesame", :may_contain)
  }) == (:unsafe, "Sesame: was free, now may contain; Celery: was unknown, now free")
}

// A dish of two products can have each answer.
table marks_for(answer: Answer) -> [kitchen.Mark?; 2] {
  :contains       => [:contains, :free]
  :may_or_unknown => [:may_contain, none]
  :may_contain    => [:may_contain, :free]
  :unknown        => [none, :free]
  :free           => [:free, :free]
}

fn track(edit made: Kitchen, allergen: Str, answer: Answer) {
  made.add_allergen(allergen)
  for at, name in ["Tin", "Jar"] {
    made.set_mark(id_of(made, name), allergen, marks_for(answer)[at])
  }
}

// For what a label says, or none if it doesn't list the allergen, the answers that make it unsafe.
table unsafe_with(said: Answer?) -> List<Answer> {
  none            => [:contains, :may_or_unknown, :may_contain]
  some(:free)     => [:contains, :may_or_unknown, :may_contain, :unknown]
  some(:contains) => []
  else            => [:contains]
}

test "every pair of what a label says and what's so is judged, however the allergen is spelled" {
  (said, now) = (Answer.all.get(each(0..=5)), each(Answer.all))
  spelling = each("Pine nuts", "PINE NUTS", "Pine\u{a0} nuts\u{200b}")

  var made = Kitchen.new()
  for name in ["Tin", "Jar"] { product(edit made, name) }
  fixtures.recipe(edit made, "Pie", ["Tin", "Jar"])
  if said is some(answer) { track(edit made, "Pine nuts", answer) }
  label = print(made, id_of(made, "Pie"), 1, today())
  if said is not none { made.remove_allergen(14) }
  track(edit made, spelling, now)

  is_unsafe = unsafe_with(said).has(now)
  expect (label.standing(made) == :unsafe) == is_unsafe
  expect label.is_unsafe_for(made, spelling) == is_unsafe
  expect (label.standing(made) == :current) == (said == now and spelling == "Pine nuts")
  expect label.differences(made).is_empty() == (label.standing(made) == :current)
}

test "every pair of what a label says and a product that has left is judged, and the product named" {
  choices: List<kitchen.Mark?> = [:contains, :may_contain, none, :free]
  (said, mark) = (Answer.all.get(each(0..=5)), choices[each(0..4)])

  var made = Kitchen.new()
  for name in ["Tin", "Jar", "Rice"] { product(edit made, name) }
  fixtures.recipe(edit made, "Pie", ["Tin", "Jar", "Rice"])
  if said is some(answer) { track(edit made, "Kiwi", answer) }
  if said is not none { made.set_mark(id_of(made, "Rice"), "Kiwi", :free) }
  label = print(made, id_of(made, "Pie"), 1, today())
  if said is not none { made.remove_allergen(14) }
  track(edit made, "Kiwi", :free)
  made.remove_ingredient(label.dish, id_of(made, "Rice"))
  made.set_mark(id_of(made, "Rice"), "Kiwi", mark)

  is_unsafe = unsafe_with(said).has(answers.answer(made, id_of(made, "Rice"), "Kiwi"))
  expect label.standing(made) == if is_unsafe { :unsafe } else { :out_of_date }
  expect label.is_unsafe_for(made, "Kiwi") == is_unsafe
  first = label.differences(made)[0]
  expect (first.starts_with("Made with Rice") and first.ends_with("Kiwi")) == is_unsafe
}

test "a label that reads as a reprint would is still unsafe for the product that it had" {
  expect after((edit made) => {
    old_potato = id_of(made, "Potato")
    made.rename(old_potato, "Old potato")
    product(edit made, "Potato")
    made.exchange(id_of(made, "Pie"), old_potato, id_of(made, "Potato"))
    made.set_mark(old_potato, "Eggs", :may_contain)
  }) == (:unsafe, "Made with Old potato, which may contain Eggs")
}
