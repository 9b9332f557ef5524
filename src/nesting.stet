// Finds everything that goes into a food, through recipes inside recipes.
import ./kitchen { Id, Kitchen }

// Whether `inner` is `outer` itself, or is reached from it through at most `depth` recipes.
pub spec fn is_within(kitchen: Kitchen, outer: Id, inner: Id, depth: Int) -> Bool {
  decreases max(depth, 0)

  inner == outer
    or (depth > 0 and any id, food in kitchen.foods {
      food.ingredients().has(inner) and is_within(kitchen, outer, id, depth - 1)
    })
}

// A number of levels with no limit, which a bare Int in an `any` would have.
pub spec data Depth { levels: Int }

// Whether `inner` is `outer` itself, or an ingredient of it at any depth.
pub spec fn goes_into(kitchen: Kitchen, outer: Id, inner: Id) -> Bool {
  any depth: Depth { is_within(kitchen, outer, inner, depth.levels) }
}

// Whether the ingredients of all these foods are among them too.
spec fn is_closed(kitchen: Kitchen, ids: [Id]) -> Bool {
  every id in ids {
    kitchen.foods.has(id) and every inner in kitchen.foods[id].ingredients() { ids.has(inner) }
  }
}

proof fn closed_has_every_depth(kitchen: Kitchen, ids: [Id], outer: Id, depth: Int) {
  require is_closed(kitchen, ids), ids.has(outer)
  claim every inner: Id {
    if is_within(kitchen, outer, inner, depth) { ids.has(inner) }
  }

  decreases max(depth, 0)

  if depth > 0 { closed_has_every_depth(kitchen, ids, outer, depth - 1) }
}

pub proof fn found_at(kitchen: Kitchen, outer: Id, inner: Id, depth: Depth) {
  claim if is_within(kitchen, outer, inner, depth.levels) { goes_into(kitchen, outer, inner) }
}

pub proof fn one_deeper(kitchen: Kitchen, outer: Id, id: Id, inner: Id) {
  require goes_into(kitchen, outer, id)
  require kitchen.foods.has(id), kitchen.foods[id].ingredients().has(inner)
  claim goes_into(kitchen, outer, inner)

  prove every depth: Depth {
    if is_within(kitchen, outer, id, depth.levels) { goes_into(kitchen, outer, inner) }
  } by {
    found_at(kitchen, outer, inner, Depth { levels: max(depth.levels, 0) + 1 })
  }
}

// An ingredient's ingredients go into the dish too.
pub proof fn chains(kitchen: Kitchen, outer: Id, middle: Id, inner: Id) {
  require goes_into(kitchen, outer, middle)
  claim if goes_into(kitchen, middle, inner) { goes_into(kitchen, outer, inner) }

  prove every depth: Depth {
    if is_within(kitchen, middle, inner, depth.levels) { goes_into(kitchen, outer, inner) }
  } by {
    chains_within(kitchen, outer, middle, inner, depth.levels)
  }
}

proof fn chains_within(kitchen: Kitchen, outer: Id, middle: Id, inner: Id, depth: Int) {
  require goes_into(kitchen, outer, middle)
  claim if is_within(kitchen, middle, inner, depth) { goes_into(kitchen, outer, inner) }
  decreases max(depth, 0)

  if depth > 0 {
    prove every id, food in kitchen.foods {
      if food.ingredients().has(inner) and is_within(kitchen, middle, id, depth - 1) {
        goes_into(kitchen, outer, inner)
      }
    } by {
      chains_within(kitchen, outer, middle, id, depth - 1)
      one_deeper(kitchen, outer, id, inner)
    }
  }
}

// Returns the food and all of its ingredients at every depth, the nearest first. Each is visited
// once, however many recipes share it.
pub fn contents(kitchen: Kitchen, outer: Id) -> List<Id> {
  require kitchen.foods.has(outer)
  claim every id in result { kitchen.foods.has(id) }
  claim every id: Id { result.has(id) == goes_into(kitchen, outer, id) }

  var found: List<Id> = [outer], seen = Set.of([outer]), done = 0
  proof found_at(kitchen, outer, outer, Depth { levels: 0 })
  while done < found.size {
    invariant 0 <= done <= found.size and found.has(outer)
    invariant every id: Id { seen.has(id) == found.has(id) }
    invariant every id in found { kitchen.foods.has(id) and goes_into(kitchen, outer, id) }
    invariant every i in 0..done {
      every inner in kitchen.foods[found[i]].ingredients() { seen.has(inner) }
    }

    current = found[done]
    ingredients = kitchen.foods[current].ingredients()
    for at, inner in ingredients {
      invariant done < found.size and found[done] == current and found.has(outer)
      invariant every id: Id { seen.has(id) == found.has(id) }
      invariant every id in found { kitchen.foods.has(id) and goes_into(kitchen, outer, id) }
      invariant every i in 0..done {
        every earlier in kitchen.foods[found[i]].ingredients() { seen.has(earlier) }
      }

      invariant every earlier in ingredients[..at] { seen.has(earlier) }

      proof one_deeper(kitchen, outer, current, inner)
      if not seen.has(inner) {
        seen.add(inner)
        found.push(inner)
      }
    }

    done += 1
  }

  prove is_closed(kitchen, found)
  prove every depth: Depth {
    every inner: Id {
      if is_within(kitchen, outer, inner, depth.levels) { found.has(inner) }
    }
  } by {
    closed_has_every_depth(kitchen, found, outer, depth.levels)
  }

  found
}

// Whether every product in the food, at every depth, is in stock.
pub spec fn is_stocked(kitchen: Kitchen, id: Id) -> Bool {
  every inner, food in kitchen.foods {
    if goes_into(kitchen, id, inner) and food.kind is :product(product) { product.is_in_stock }
  }
}

// A recipe is in the pantry if all that it takes is.
pub fn is_in_pantry(kitchen: Kitchen, id: Id) -> Bool {
  require kitchen.foods.has(id)
  claim result == is_stocked(kitchen, id)

  not contents(kitchen, id).any(inner => kitchen.foods[inner].is_out_of_stock())
}
