// Shows which deletions and dropped allergens leave an unsafe label unsafe.
part of labels

// Whether each label in use that was unsafe still is.
pub spec fn keeps_warnings(printed: [Label], before: Kitchen, after: Kitchen) -> Bool {
  opaque

  every label in printed {
    if not label.is_withdrawn and misleads(label, before) { misleads(label, after) }
  }
}

// Whether the food is still there, and the same as far as this allergen goes.
spec fn is_kept(before: Kitchen, after: Kitchen, id: Id, allergen: Str) -> Bool {
  (was, now) = (before.foods.get(id), after.foods.get(id))
  was is some(earlier)
    and now is some(later)
    and later.ingredients() == earlier.ingredients()
    and (later.kind is :product(_)) == (earlier.kind is :product(_))
    and later.mark(allergen) == earlier.mark(allergen)
}

spec fn keeps_dish(before: Kitchen, after: Kitchen, dish: Id, allergen: Str) -> Bool {
  every id, _ in before.foods {
    if goes_into(before, dish, id) { is_kept(before, after, id, allergen) }
  }
}

proof fn stays_within(
  before: Kitchen,
  after: Kitchen,
  dish: Id,
  allergen: Str,
  inner: Id,
  depth: Int,
) {
  require keeps_dish(before, after, dish, allergen)
  claim if is_within(before, dish, inner, depth) { is_within(after, dish, inner, depth) }
  decreases max(depth, 0)

  if depth > 0 {
    prove every id, _ in before.foods {
      if is_within(before, dish, id, depth - 1) {
        is_within(after, dish, id, depth - 1) and is_kept(before, after, id, allergen)
      }
    } by {
      stays_within(before, after, dish, allergen, id, depth - 1)
    }
  }
}

proof fn still_misleads(label: Label, before: Kitchen, after: Kitchen, allergen: Str) {
  require keeps_dish(before, after, label.dish, allergen)
  require every id: Id {
    if label.was_printed_with(id) {
      if before.foods.has(id) {
        is_kept(before, after, id, allergen)
      } else {
        not after.foods.has(id)
      }
    }
  }

  require every tracked in after.allergens { before.allergens.has(tracked) }
  claim if misleads_about(label, before, allergen) { misleads_about(label, after, allergen) }

  prove every id, _ in before.foods {
    every depth: Depth {
      if is_within(before, label.dish, id, depth.levels) { goes_into(after, label.dish, id) }
    }
  } by {
    stays_within(before, after, label.dish, allergen, id, depth.levels)
  }

  prove every risk: Risk {
    products_carry(label, before, allergen, risk) == products_carry(label, after, allergen, risk)
  }
}

pub proof fn deleting_keeps_warnings(printed: [Label], before: Kitchen, after: Kitchen, id: Id) {
  require every label in printed {
    label.is_withdrawn or (label.dish != id and not label.was_printed_with(id))
  }

  require every _, food in before.foods { not food.ingredients().has(id) }
  require every other: Id {
    other == id or identical(after.foods.get(other), before.foods.get(other))
  }

  require after.allergens == before.allergens
  claim keeps_warnings(printed, before, after)

  prove every label in printed {
    every allergen in before.allergens {
      if not label.is_withdrawn and misleads_about(label, before, allergen) {
        misleads_about(label, after, allergen)
      }
    }
  } by {
    // No recipe lists the deleted food, so no other dish has it.
    prove not goes_into(before, label.dish, id)
    still_misleads(label, before, after, allergen)
  }
}

pub proof fn dropping_keeps_warnings(
  printed: [Label],
  before: Kitchen,
  after: Kitchen,
  dropped: Str,
) {
  require every label in printed {
    label.is_withdrawn
      or not before.foods.has(label.dish)
      or not misleads_about(label, before, dropped)
  }

  require every id, _ in after.foods { before.foods.has(id) }
  require every tracked in after.allergens { before.allergens.has(tracked) }
  require every allergen in before.allergens {
    allergen == dropped
      or (after.allergens.has(allergen)
        and every id, _ in before.foods { is_kept(before, after, id, allergen) })
  }

  claim keeps_warnings(printed, before, after)

  prove every label in printed {
    every allergen in before.allergens {
      if allergen != dropped and misleads_about(label, before, allergen) {
        misleads_about(label, after, allergen)
      }
    }
  } by {
    still_misleads(label, before, after, allergen)
  }
}
