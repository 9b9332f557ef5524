import ./fixtures { Plan, Slot, id_of, leaves, pie_kitchen, product, recipe }

fn approve(edit made: Kitchen, original: Str, substitute: Str) {
  made.approve(id_of(made, original), id_of(made, substitute))
}

fn suggested(made: Kitchen, name: Str, allergen: Str, within: Id? = none) -> List<Text> {
  suggest(made, id_of(made, name), within, allergen)
    .map(swap => { "{made.name(swap.substitute)} in {made.name(swap.recipe)}" })
}

test "only what's approved and in the pantry is suggested" {
  var made = pie_kitchen()
  for name in ["Oil", "Lard", "Ghee"] { product(edit made, name) }
  recipe(edit made, "Dripping", ["Lard"])
  for name in ["Oil", "Lard", "Dripping"] { approve(edit made, "Butter", name) }
  made.set_in_stock(id_of(made, "Lard"), false)

  expect suggested(made, "Butter", "Milk") == ["Oil in Roux", "Oil in Pie"]
  expect suggested(made, "Butter", "Milk", id_of(made, "Pie")) == ["Oil in Pie"]
  expect suggested(made, "Sauce", "Milk") == ["Oil in Roux"]
  expect suggested(made, "Oil", "Milk").is_empty()
}

test "a substitute that would make a loop isn't suggested" {
  var made = pie_kitchen()
  approve(edit made, "Flour", "Sauce")
  expect suggested(made, "Pie", "Gluten").is_empty()
}

test "what has run out comes first, then what clears the allergen, then the fewest warnings" {
  var made = pie_kitchen()
  product(edit made, "Ghee", [("Milk", :contains)])
  product(edit made, "Spread", [("Soya", :contains)])
  product(edit made, "Oil")
  product(edit made, "Starch", [("Lupin", none)])
  for name in ["Ghee", "Spread", "Oil"] { approve(edit made, "Butter", name) }
  approve(edit made, "Flour", "Starch")
  made.set_in_stock(id_of(made, "Flour"), false)
  expect suggested(made, "Roux", "Milk")
    == ["Starch in Roux", "Oil in Roux", "Spread in Roux", "Ghee in Roux"]
}

test "a weaker warning than the original's is still new, and so is one that the dish already has" {
  var made = pie_kitchen()
  product(edit made, "Spread", [("Gluten", :contains), ("Milk", none), ("Soya", :may_contain)])
  expect warnings(made, id_of(made, "Flour"), id_of(made, "Spread")) == [
    Warning { allergen: "Gluten", risk: :contains, is_new: false },
    Warning { allergen: "Milk", risk: :unknown, is_new: true },
    Warning { allergen: "Soya", risk: :may_contain, is_new: false },
  ]
  expect warnings(made, id_of(made, "Butter"), id_of(made, "Spread")).all(shown => shown.is_new)
}

test "deleting a food withdraws its approvals" {
  var made = pie_kitchen()
  product(edit made, "Oil")
  approve(edit made, "Butter", "Oil")
  made.delete(id_of(made, "Oil"))
  expect made.approvals.is_empty()
}

test "every suggestion can be made, and brings only what it warned of" (plan: Plan, slot: Slot) {
  var made = plan.build()
  for original in made.foods.keys() {
    for name in ["P{slot}", "R{slot}"] {
      made.approve(original, id_of(made, name)) catch :own_substitute {}
    }
  }

  for swap in suggest(made, id_of(made, "R0"), none, "Milk") {
    var after = copy made
    after.exchange(swap.recipe, swap.original, swap.substitute)
    shown = warnings(made, swap.original, swap.substitute)
    for dish, _ in made.foods {
      had = leaves(made, dish, "Milk").map(leaf => leaf.1)
      for (_, mark) in leaves(after, dish, "Milk") {
        if mark == :free or had.has(mark) { continue }
        name = if mark is some(recorded) { recorded.name } else { "unknown" }
        expect shown.any(
          warning => warning.is_new and warning.allergen == "Milk" and warning.risk.name == name
        )
      }
    }
  }
}
