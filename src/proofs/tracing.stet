// The lemmas behind the claims on `routes`.
part of tracing

// What's true of a trace stays true as lines are added.
proof fn more_lines(kitchen: Kitchen, before: [Step], after: [Step], allergen: Str) {
  require before.is_prefix_of(after)
  claim every at in 0..before.size {
    if is_true_branch(kitchen, before, at) { is_true_branch(kitchen, after, at) }
  }

  claim every at in 0..before.size {
    every id: Id {
      if has_branch(before, at, id) { has_branch(after, at, id) }
    }
  }

  claim every id: Id {
    if is_opened(kitchen, before, id, allergen) { is_opened(kitchen, after, id, allergen) }
  }
}

proof fn new_branch(kitchen: Kitchen, steps: [Step], outer: Int, at: Int) {
  claim if is_under(steps, outer, at) and lists(kitchen, steps[outer].id, steps[at].id) {
    is_true_branch(kitchen, steps, at) and has_branch(steps, outer, steps[at].id)
  }
}

// A food has a risk just when it's a source itself, or one of its ingredients has one.
proof fn risk_comes_from_within(kitchen: Kitchen, id: Id, allergen: Str) {
  require kitchen.foods.has(id)

  spec food = kitchen.foods[id]
  claim has_risk(kitchen, id, allergen)
    == (own_risk(food, allergen) is not none
      or any inner in food.ingredients() { has_risk(kitchen, inner, allergen) })

  prove every inner in food.ingredients() {
    if has_risk(kitchen, inner, allergen) { has_risk(kitchen, id, allergen) }
  } by {
    risk_rises(kitchen, id, inner, allergen)
  }

  prove every source: Id {
    every depth: Depth {
      if is_within(kitchen, id, source, depth.levels) {
        source == id or any inner in food.ingredients() { goes_into(kitchen, inner, source) }
      }
    }
  } by {
    through_an_ingredient(kitchen, id, source, depth.levels)
  }
}

proof fn risk_rises(kitchen: Kitchen, id: Id, inner: Id, allergen: Str) {
  require lists(kitchen, id, inner)
  claim if has_risk(kitchen, inner, allergen) { has_risk(kitchen, id, allergen) }

  nesting.one_deeper(kitchen, id, id, inner)
  prove every source: Id {
    if goes_into(kitchen, inner, source) { goes_into(kitchen, id, source) }
  } by {
    nesting.chains(kitchen, id, inner, source)
  }
}

proof fn through_an_ingredient(kitchen: Kitchen, id: Id, source: Id, depth: Int) {
  require kitchen.foods.has(id)

  spec ingredients = kitchen.foods[id].ingredients()
  claim if is_within(kitchen, id, source, depth) {
    source == id or any inner in ingredients { goes_into(kitchen, inner, source) }
  }

  decreases max(depth, 0)

  if depth > 0 {
    prove every recipe, food in kitchen.foods {
      if food.ingredients().has(source) and is_within(kitchen, id, recipe, depth - 1) {
        any inner in ingredients { goes_into(kitchen, inner, source) }
      }
    } by {
      through_an_ingredient(kitchen, id, recipe, depth - 1)
      prove every inner in ingredients {
        if goes_into(kitchen, inner, recipe) { goes_into(kitchen, inner, source) }
      } by {
        nesting.one_deeper(kitchen, inner, recipe, source)
      }
    }
  }
}

// If each line's food is opened, so is everything below the top one that isn't free.
proof fn opens_every_depth(
  kitchen: Kitchen,
  steps: [Step],
  id: Id,
  inner: Id,
  allergen: Str,
  depth: Int,
) {
  require every step in steps { is_opened(kitchen, steps, step.id, allergen) }
  require if has_risk(kitchen, id, allergen) { is_opened(kitchen, steps, id, allergen) }
  claim if is_within(kitchen, id, inner, depth) and has_risk(kitchen, inner, allergen) {
    is_opened(kitchen, steps, inner, allergen)
  }

  decreases max(depth, 0)

  if depth > 0 and has_risk(kitchen, inner, allergen) {
    prove every recipe, food in kitchen.foods {
      if food.ingredients().has(inner) and is_within(kitchen, id, recipe, depth - 1) {
        is_opened(kitchen, steps, inner, allergen)
      }
    } by {
      risk_rises(kitchen, recipe, inner, allergen)
      opens_every_depth(kitchen, steps, id, recipe, allergen, depth - 1)
    }
  }
}
