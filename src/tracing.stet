// Follows a mark on a dish back to the ingredients that it comes from.
import ./answers { Risk, is_recorded_free, is_source, own_risk }
import ./kitchen { Id, Kitchen }
import ./loops { lists }
import ./nesting { Depth, contents, goes_into, is_within }

part proofs/tracing

// Returns every food in this one, at any depth, that brings this risk.
pub fn sources(kitchen: Kitchen, id: Id, allergen: Str, risk: Risk) -> List<Id> {
  require kitchen.foods.has(id)
  claim every inner in result { kitchen.foods.has(inner) }
  claim every inner, food in kitchen.foods {
    result.has(inner) == (goes_into(kitchen, id, inner) and is_source(food, allergen, risk))
  }

  contents(kitchen, id).filter(inner => own_risk(kitchen.foods[inner], allergen) == risk)
}

// A line of a trace. It's an ingredient of the nearest line above that's less deep. A recipe's
// ingredients are only listed the first time, since the routes can double at each level.
pub data Step { id: Id, depth: Size, is_repeat: Bool = false }

// Whether the food contains the allergen, may contain it or is unknown for it.
pub spec fn has_risk(kitchen: Kitchen, id: Id, allergen: Str) -> Bool {
  opaque

  kitchen.foods.has(id) and not is_recorded_free(kitchen, id, allergen)
}

// Whether one line is drawn as a branch of another: below it, one level in, with no way out
// between.
pub spec fn is_under(steps: [Step], outer: Int, inner: Int) -> Bool {
  0 <= outer < inner < steps.size
    and steps[inner].depth == steps[outer].depth + 1
    and every between in outer + 1..inner { steps[between].depth > steps[outer].depth }
}

// Whether this line is drawn under a recipe that really lists its food.
pub spec fn is_true_branch(kitchen: Kitchen, steps: [Step], at: Int) -> Bool {
  opaque

  any outer in 0..at {
    is_under(steps, outer, at) and lists(kitchen, steps[outer].id, steps[at].id)
  }
}

pub spec fn has_branch(steps: [Step], outer: Int, id: Id) -> Bool {
  opaque

  any at in 0..steps.size { steps[at].id == id and is_under(steps, outer, at) }
}

// Whether the food has a line, under which is each of its ingredients that isn't free.
pub spec fn is_opened(kitchen: Kitchen, steps: [Step], id: Id, allergen: Str) -> Bool {
  opaque

  kitchen.foods.has(id) and any at in 0..steps.size {
    steps[at].id == id and every inner in kitchen.foods[id].ingredients() {
      if has_risk(kitchen, inner, allergen) { has_branch(steps, at, inner) }
    }
  }
}

type Search { steps: List<Step> = [], leads_to_source: Map<Id, Bool> = Map() }

spec fn remembers_rightly(search: Search, kitchen: Kitchen, allergen: Str) -> Bool {
  every id, leads in search.leads_to_source {
    leads == has_risk(kitchen, id, allergen)
      and if leads { is_opened(kitchen, search.steps, id, allergen) }
  }
}

// Returns the food's tree of ingredients, without the branches that are free of the allergen.
pub fn routes(kitchen: Kitchen, id: Id, allergen: Str) -> List<Step> {
  require kitchen.foods.has(id)

  // The screen says that everything is free when there are no lines.
  claim result.is_empty() == is_recorded_free(kitchen, id, allergen)

  // No source is left out, and no route to one.
  claim every inner: Id {
    if goes_into(kitchen, id, inner) and has_risk(kitchen, inner, allergen) {
      is_opened(kitchen, result, inner, allergen)
    }
  }

  // Nothing is blamed that's free, and no route is made up.
  claim every step in result { has_risk(kitchen, step.id, allergen) }
  claim if result.first() is some(top) { top.id == id and top.depth == 0 }
  claim every at in 1..result.size { is_true_branch(kitchen, result, at) }

  var search = Search {}
  search.follow(kitchen, id, allergen, 0)
  prove every inner: Id {
    every depth: Depth {
      if is_within(kitchen, id, inner, depth.levels) and has_risk(kitchen, inner, allergen) {
        is_opened(kitchen, search.steps, inner, allergen)
      }
    }
  } by {
    opens_every_depth(kitchen, search.steps, id, inner, allergen, depth.levels)
  }

  search.steps
}

fn Search.follow(edit self, kitchen: Kitchen, id: Id, allergen: Str, depth: Size) {
  proved require kitchen.foods.has(id), remembers_rightly(self, kitchen, allergen)
  spec top = old @steps.size
  claim remembers_rightly(self, kitchen, allergen)
  claim (old @steps).is_prefix_of(@steps)
  claim (@steps.size > top) == has_risk(kitchen, id, allergen)
  claim if @steps.size > top { @steps[top].id == id and @steps[top].depth == depth }
  claim every at in top + 1..@steps.size { @steps[at].depth > depth }
  claim every at in top + 1..@steps.size { is_true_branch(kitchen, @steps, at) }
  claim every at in top..@steps.size {
    has_risk(kitchen, @steps[at].id, allergen)
      and is_opened(kitchen, @steps, @steps[at].id, allergen)
  }

  claim every found, leads in @leads_to_source {
    if leads and @steps.size == top { (old @leads_to_source).get(found) == true }
  }

  food = kitchen.foods[id]
  if @leads_to_source.get(id) is some(leads) {
    if leads {
      @steps.push(Step { id, depth, is_repeat: not food.ingredients().is_empty() })
      proof more_lines(kitchen, old @steps, @steps, allergen)
    }

    return
  }

  @steps.push(Step { id, depth })
  proof more_lines(kitchen, old @steps, @steps, allergen)
  size_before = @steps.size
  ingredients = food.ingredients()
  for done, inner in ingredients {
    invariant remembers_rightly(self, kitchen, allergen)
    invariant (old @steps).is_prefix_of(@steps) and @steps.size > top
    invariant @steps[top].id == id and @steps[top].depth == depth
    invariant (@steps.size > size_before)
      == any earlier in ingredients[..done] { has_risk(kitchen, earlier, allergen) }
    invariant every earlier in ingredients[..done] {
      if has_risk(kitchen, earlier, allergen) { has_branch(@steps, top, earlier) }
    }

    invariant every at in top + 1..@steps.size { @steps[at].depth > depth }
    invariant every at in top + 1..@steps.size { is_true_branch(kitchen, @steps, at) }
    invariant every at in top + 1..@steps.size {
      has_risk(kitchen, @steps[at].id, allergen)
        and is_opened(kitchen, @steps, @steps[at].id, allergen)
    }

    invariant every found, leads in @leads_to_source {
      if leads and @steps.size == size_before { (old @leads_to_source).get(found) == true }
    }

    spec earlier_steps = @steps
    @follow(kitchen, inner, allergen, depth + 1)
    proof more_lines(kitchen, earlier_steps, @steps, allergen)
    proof new_branch(kitchen, @steps, top, earlier_steps.size)
  }

  proof risk_comes_from_within(kitchen, id, allergen)
  is_needed = @steps.size > size_before or own_risk(food, allergen) is not none
  prove is_needed == has_risk(kitchen, id, allergen)
  prove is_opened(kitchen, @steps, id, allergen)
  if not is_needed { _ = @steps.pop() }
  prove is_needed or identical(@steps, old @steps)
  @leads_to_source[id] = is_needed
}
