// Suggests approved substitutes from the pantry, and says what each would bring with it.
import ./answers { Risk, carries, is_recorded_free }
import ./kitchen { Approval, Id, Kitchen }
import ./loops
import ./nesting { contents, goes_into, is_in_pantry, is_stocked }

// Putting `substitute` in place of `original`, in one recipe.
pub data Swap { recipe: Id, original: Id, substitute: Id }

pub fn Swap.words(self, kitchen: Kitchen) -> Text {
  "{kitchen.name(@substitute)} in place of {kitchen.name(@original)}, in {kitchen.name(@recipe)}"
}

// A risk that a substitute carries. It's new unless the original carries the very same one. It's
// compared with the original and not the dish, where another ingredient could hide it.
pub data Warning { allergen: Text, risk: Risk, is_new: Bool }

pub fn warnings(kitchen: Kitchen, original: Id, substitute: Id) -> List<Warning> {
  require kitchen.foods.has(original), kitchen.foods.has(substitute)
  claim every allergen in kitchen.allergens {
    every risk: Risk {
      if carries(kitchen, substitute, allergen, risk) {
        any shown in result { shown.allergen == allergen and shown.risk == risk }
      }
    }
  }

  claim every shown in result {
    carries(kitchen, substitute, shown.allergen, shown.risk)
      and shown.is_new == not carries(kitchen, original, shown.allergen, shown.risk)
  }

  var found = List<Warning>()
  for at, allergen in kitchen.allergens {
    // The warnings so far are all of the risks for the allergens that are done, and no others.
    invariant every earlier in kitchen.allergens[..at] {
      every risk: Risk {
        if carries(kitchen, substitute, earlier, risk) {
          any shown in found { shown.allergen == earlier and shown.risk == risk }
        }
      }
    }

    invariant every shown in found {
      carries(kitchen, substitute, shown.allergen, shown.risk)
        and shown.is_new == not carries(kitchen, original, shown.allergen, shown.risk)
    }

    before = answers.risks(kitchen, original, allergen)
    after = answers.risks(kitchen, substitute, allergen)
    for risk in Risk.all {
      if after.has(risk) {
        found.push(Warning { allergen, risk, is_new: not before.has(risk) })
      }
    }
  }

  found
}

// Returns the allergens that the substitute is free of and the original isn't.
pub fn cleared(kitchen: Kitchen, original: Id, substitute: Id) -> List<Text> {
  require kitchen.foods.has(original), kitchen.foods.has(substitute)
  claim every allergen in result {
    kitchen.allergens.has(allergen)
      and is_recorded_free(kitchen, substitute, allergen)
      and not is_recorded_free(kitchen, original, allergen)
  }

  claim every allergen in kitchen.allergens {
    if is_recorded_free(kitchen, substitute, allergen)
        and not is_recorded_free(kitchen, original, allergen) {
      result.has(allergen)
    }
  }

  kitchen.allergens.filter(allergen => {
    answers.answer(kitchen, substitute, allergen) is :free
      and answers.answer(kitchen, original, allergen) is not :free
  })
}

// Returns what could be used for this ingredient of this recipe.
pub fn available(kitchen: Kitchen, recipe: Id, original: Id) -> List<Id> {
  claim every substitute in result {
    kitchen.approvals.has(Approval { original, substitute })
      and is_stocked(kitchen, substitute)
      and not goes_into(kitchen, substitute, recipe)
  }

  claim every pair in kitchen.approvals {
    if pair.original == original
        and is_stocked(kitchen, pair.substitute)
        and not goes_into(kitchen, pair.substitute, recipe) {
      result.has(pair.substitute)
    }
  }

  var found = List<Id>()
  for pair in kitchen.approvals {
    if pair.original == original
        and is_in_pantry(kitchen, pair.substitute)
        and not contents(kitchen, pair.substitute).has(recipe) {
      found.push(pair.substitute)
    }
  }

  found
}

// Whether the substitute is approved, is in the pantry and wouldn't put the recipe inside itself.
pub spec fn is_available(kitchen: Kitchen, swap: Swap) -> Bool {
  kitchen.approvals.has(Approval { original: swap.original, substitute: swap.substitute })
    and is_stocked(kitchen, swap.substitute)
    and not goes_into(kitchen, swap.substitute, swap.recipe)
}

// Whether the swap can be made, and replaces this food or something inside it.
pub spec fn is_wanted(kitchen: Kitchen, swap: Swap, id: Id, within: Id?) -> Bool {
  replaces_it = swap.original == id and (within is none or within == swap.recipe)
  loops.lists(kitchen, swap.recipe, swap.original)
    and is_available(kitchen, swap)
    and (replaces_it or goes_into(kitchen, id, swap.recipe))
}

// Returns the swaps for this food wherever it's used, or only `within` one recipe, and the swaps
// for anything inside it. First come those for what has run out, then those that get rid of the
// allergen, and then those with the fewest new warnings.
pub fn suggest(kitchen: Kitchen, id: Id, within: Id?, allergen: Str) -> List<Swap> {
  require kitchen.foods.has(id)
  claim every swap: Swap { result.has(swap) == is_wanted(kitchen, swap, id, within) }

  // Each rank is worked out once, and not at each comparison.
  var ranked = gather(kitchen, id, within).map(swap => (rank(kitchen, swap, allergen), swap))
  ranked.sort_by(entry => entry.0)
  ranked.map(entry => entry.1)
}

fn gather(kitchen: Kitchen, id: Id, within: Id?) -> List<Swap> {
  require kitchen.foods.has(id)
  claim every swap: Swap { result.has(swap) == is_wanted(kitchen, swap, id, within) }

  inside = Set.of(contents(kitchen, id))
  var swaps = List<Swap>()
  for recipe, food in kitchen.foods {
    invariant every swap: Swap {
      swaps.has(swap) == (not _rest.has(swap.recipe) and is_wanted(kitchen, swap, id, within))
    }

    spec earlier = swaps
    for at, original in food.ingredients() {
      invariant every swap: Swap {
        is_done = swap.recipe == recipe and food.ingredients()[..at].has(swap.original)
        swaps.has(swap) == (earlier.has(swap) or (is_done and is_wanted(kitchen, swap, id, within)))
      }

      is_this_use = original == id and (within is none or within == recipe)
      if is_this_use or inside.has(recipe) { swaps.append(swaps_for(kitchen, recipe, original)) }
    }
  }

  swaps
}

fn swaps_for(kitchen: Kitchen, recipe: Id, original: Id) -> List<Swap> {
  claim every swap: Swap {
    result.has(swap)
      == (swap.recipe == recipe and swap.original == original and is_available(kitchen, swap))
  }

  available(kitchen, recipe, original).map(substitute => Swap { recipe, original, substitute })
}

fn rank(kitchen: Kitchen, swap: Swap, allergen: Str) -> (Bool, Bool, Int) {
  (
    is_in_pantry(kitchen, swap.original),
    not cleared(kitchen, swap.original, swap.substitute).has(allergen),
    warnings(kitchen, swap.original, swap.substitute).count(warning => warning.is_new),
  )
}

// The harm that the warnings are there to prevent: a swap gives some dish, however far above it, a
// risk that wasn't shown as new.
pub proof fn no_swap_surprises(
  before: Kitchen,
  after: Kitchen,
  swap: Swap,
  dish: Id,
  allergen: Str,
  risk: Risk,
) {
  require kitchen.is_exchange(before, after, swap.recipe, swap.original, swap.substitute)
  require carries(after, dish, allergen, risk), not carries(before, dish, allergen, risk)
  claim carries(before, swap.substitute, allergen, risk)
  claim not carries(before, swap.original, allergen, risk)

  prove every inner: Id {
    if goes_into(after, dish, inner) {
      loops.was_there_or_came(before, swap.recipe, swap.substitute, dish, inner)
    }
  } by {
    loops.only_the_addition_comes(before, after, swap.recipe, swap.substitute, dish, inner)
  }

  prove every inner, food in after.foods {
    if answers.is_source(food, allergen, risk) {
      before.foods.has(inner) and answers.is_source(before.foods[inner], allergen, risk)
    }
  } by {
    prove after.foods[swap.recipe].ingredients().has(swap.substitute)
  }

  // The dish had the recipe, and so the original. Any risk of the original's was there already.
  prove goes_into(before, dish, swap.recipe)

  nesting.one_deeper(before, dish, swap.recipe, swap.original)
  prove every inner: Id {
    if goes_into(before, swap.original, inner) { goes_into(before, dish, inner) }
  } by {
    nesting.chains(before, dish, swap.original, inner)
  }
}
