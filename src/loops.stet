// Shows which changes can't put a recipe inside itself. There's no code here, only proofs.
import ./kitchen { Id, Kitchen }
import ./nesting { Depth, goes_into, is_within }

// Whether no recipe includes itself, at any depth.
pub spec fn has_no_loop(kitchen: Kitchen) -> Bool {
  opaque

  every id, food in kitchen.foods {
    every inner in food.ingredients() { not goes_into(kitchen, inner, id) }
  }
}

pub spec fn lists(kitchen: Kitchen, id: Id, inner: Id) -> Bool {
  kitchen.foods.has(id) and kitchen.foods[id].ingredients().has(inner)
}

// Whether no recipe has gained an ingredient.
pub spec fn gains_nothing(before: Kitchen, after: Kitchen) -> Bool {
  every id, food in after.foods {
    every inner in food.ingredients() { lists(before, id, inner) }
  }
}

// Whether no recipe has gained an ingredient, except that this one may have gained `added`.
pub spec fn gains_only(before: Kitchen, after: Kitchen, recipe: Id, added: Id) -> Bool {
  every id, food in after.foods {
    every inner in food.ingredients() {
      lists(before, id, inner) or (id == recipe and inner == added)
    }
  }
}

proof fn was_within(before: Kitchen, after: Kitchen, outer: Id, inner: Id, depth: Int) {
  require gains_nothing(before, after)
  claim if is_within(after, outer, inner, depth) { is_within(before, outer, inner, depth) }
  decreases max(depth, 0)

  if depth > 0 {
    prove every id, _ in after.foods {
      if is_within(after, outer, id, depth - 1) { is_within(before, outer, id, depth - 1) }
    } by {
      was_within(before, after, outer, id, depth - 1)
    }
  }
}

pub proof fn no_gain_no_loop(before: Kitchen, after: Kitchen) {
  about has_no_loop(before), has_no_loop(after)
  claim if gains_nothing(before, after) and has_no_loop(before) { has_no_loop(after) }

  if gains_nothing(before, after) {
    prove every id, food in after.foods {
      every outer in food.ingredients() {
        every depth: Depth {
          if is_within(after, outer, id, depth.levels) { goes_into(before, outer, id) }
        }
      }
    } by {
      was_within(before, after, outer, id, depth.levels)
    }
  }
}

pub spec fn was_there_or_came(before: Kitchen, recipe: Id, added: Id, dish: Id, inner: Id) -> Bool {
  goes_into(before, dish, inner)
    or (goes_into(before, dish, recipe) and goes_into(before, added, inner))
}

// Whatever is new in a dish came in with the added ingredient.
pub proof fn only_the_addition_comes(
  before: Kitchen,
  after: Kitchen,
  recipe: Id,
  added: Id,
  dish: Id,
  inner: Id,
) {
  require gains_only(before, after, recipe, added)
  claim if goes_into(after, dish, inner) { was_there_or_came(before, recipe, added, dish, inner) }

  prove every depth: Depth {
    if is_within(after, dish, inner, depth.levels) {
      was_there_or_came(before, recipe, added, dish, inner)
    }
  } by {
    comes_within(before, after, recipe, added, dish, inner, depth.levels)
  }
}

proof fn comes_within(
  before: Kitchen,
  after: Kitchen,
  recipe: Id,
  added: Id,
  dish: Id,
  inner: Id,
  depth: Int,
) {
  require gains_only(before, after, recipe, added)
  claim if is_within(after, dish, inner, depth) {
    was_there_or_came(before, recipe, added, dish, inner)
  }

  decreases max(depth, 0)

  if depth > 0 {
    prove every id, food in after.foods {
      if food.ingredients().has(inner) and is_within(after, dish, id, depth - 1) {
        was_there_or_came(before, recipe, added, dish, inner)
      }
    } by {
      comes_within(before, after, recipe, added, dish, id, depth - 1)
      if lists(before, id, inner) {
        if goes_into(before, dish, id) {
          nesting.one_deeper(before, dish, id, inner)
        } else {
          // The recipe that lists it came in with the addition.
          nesting.one_deeper(before, added, id, inner)
        }
      }
    }
  }
}

// It's enough to check that the added ingredient doesn't include the recipe.
pub proof fn checked_gain_no_loop(before: Kitchen, after: Kitchen, recipe: Id, added: Id) {
  require gains_only(before, after, recipe, added), not goes_into(before, added, recipe)
  claim if has_no_loop(before) { has_no_loop(after) }

  if has_no_loop(before) {
    prove every id, food in after.foods {
      every inner in food.ingredients() { not goes_into(after, inner, id) }
    } by {
      only_the_addition_comes(before, after, recipe, added, inner, id)
      if lists(before, id, inner) and goes_into(before, added, id) {
        nesting.one_deeper(before, added, id, inner)
        nesting.chains(before, added, inner, recipe)
      }
    }
  }
}
