import ./fixtures { Plan, id_of, leaves, pie_kitchen, recipe }

fn outline(made: Kitchen, name: Str, allergen: Str) -> List<Text> {
  routes(made, id_of(made, name), allergen).map(step => {
    ">".repeat(step.depth) + made.name(step.id) + if step.is_repeat { " again" } else { "" }
  })
}

test "a trace has every route to a source, and no other branch" {
  made = pie_kitchen()
  expect outline(made, "Pie", "Milk") == ["Pie", ">Sauce", ">>Roux", ">>>Butter", ">Butter"]
  expect outline(made, "Pie", "Soya") == ["Pie", ">Sauce", ">>Roux", ">>>Flour", ">>Stock"]
  expect outline(made, "Pie", "Eggs").is_empty()
}

test "a shared recipe is opened once" {
  var made = pie_kitchen()
  recipe(edit made, "Supper", ["Roux", "Sauce"])
  expect outline(made, "Supper", "Gluten")
    == ["Supper", ">Roux", ">>Flour", ">Sauce", ">>Roux again"]
}

test "a trace ends at just the sources that the model finds" (plan: Plan) {
  made = plan.build()
  for id, _ in made.foods {
    expected = Set.of(leaves(made, id, "Milk").filter(leaf => leaf.1 != :free).map(leaf => leaf.0))
    steps = routes(made, id, "Milk")
    ends = steps.map(step => step.id).filter(inner => made.foods[inner].ingredients().is_empty())
    expect Set.of(ends) == expected
    expect Set.of(Risk.all.flat_map(risk => sources(made, id, "Milk", risk))) == expected

    for at in 1..steps.size {
      outer = steps[..at].last_where(step => step.depth < steps[at].depth) else panic("no parent")
      expect made.foods[outer.id].ingredients().has(steps[at].id)
    }
  }
}
