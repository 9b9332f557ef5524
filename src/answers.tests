import ./fixtures { Plan, id_of, leaves, pie_kitchen, recipe }

test "marks and blanks are carried up through every recipe" {
  made = pie_kitchen()
  pie = id_of(made, "Pie")
  expect answer(made, pie, "Gluten") == :contains
  expect answer(made, pie, "Celery") == :unknown
  expect answer(made, pie, "Soya") == :may_or_unknown
  expect answer(made, id_of(made, "Roux"), "Soya") == :may_contain
  expect answer(made, pie, "Eggs") == :free
}

test "a change to a product reaches the dish at once" {
  var made = pie_kitchen()
  made.set_mark(id_of(made, "Flour"), "Eggs", none)
  expect answer(made, id_of(made, "Pie"), "Eggs") == :unknown
}

test "a recipe with nothing in it is unknown, and so is a dish that uses it" {
  var made = pie_kitchen()
  recipe(edit made, "Gravy", [])
  recipe(edit made, "Mash", ["Potato", "Gravy"])
  expect row(made, id_of(made, "Mash")).all(shown => shown == :unknown)
}

test "recipes that share recipes don't multiply the work" {
  var made = pie_kitchen()
  recipe(edit made, "A0", ["Stock"])
  recipe(edit made, "B0", ["Potato"])
  for level in 1..=70 {
    for side in ["A", "B"] {
      recipe(edit made, "{side}{level}", ["A{level - 1}", "B{level - 1}"])
    }
  }

  expect answer(made, id_of(made, "A70"), "Celery") == :unknown
}

test "the table agrees with a model that follows every route" (plan: Plan) {
  made = plan.build()
  milk = made.allergens.find("Milk") else panic("milk is a usual allergen")
  for id, _ in made.foods {
    marks = leaves(made, id, "Milk").map(leaf => leaf.1)
    uncertain =
      (if marks.has(:may_contain) { "M" } else { "" }) + (if marks.has(none) { "?" } else { "" })
    expected = if marks.all(mark => mark == :free) {
      "F"
    } else if marks.has(:contains) {
      "C"
    } else {
      uncertain[..]
    }

    expect row(made, id)[milk].symbol == expected
  }
}
