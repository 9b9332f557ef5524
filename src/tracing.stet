// Follows a mark on a dish back to the ingredients that it comes from.
import ./answers { Risk, is_source, own_risk }
import ./kitchen { Id, Kitchen }
import ./nesting { contents, goes_into }

// Returns every food in this one, at any depth, that brings this risk.
pub fn sources(kitchen: Kitchen, id: Id, allergen: Str, risk: Risk) -> List<Id> {
  require kitchen.foods.has(id)
  claim every inner in result { kitchen.foods.has(inner) }
  claim every inner, food in kitchen.foods {
    result.has(inner) == (goes_into(kitchen, id, inner) and is_source(food, allergen, risk))
  }

  contents(kitchen, id).filter(inner => own_risk(kitchen.foods[inner], allergen) == risk)
}

// A line of a trace. It's an ingredient of the nearest line above that's less deep. A recipe's
// ingredients are only listed the first time, since the routes can double at each level.
pub data Step { id: Id, depth: Size, is_repeat: Bool = false }

type Search { steps: List<Step> = [], leads_to_source: Map<Id, Bool> = Map() }

// Returns the food's tree of ingredients, without the branches that are free of the allergen.
pub fn routes(kitchen: Kitchen, id: Id, allergen: Str) -> List<Step> {
  var search = Search {}
  search.follow(kitchen, id, allergen, 0)
  search.steps
}

fn Search.follow(edit self, kitchen: Kitchen, id: Id, allergen: Str, depth: Size) {
  food = kitchen.foods[id]
  if @leads_to_source.get(id) is some(leads) {
    if leads {
      @steps.push(Step { id, depth, is_repeat: not food.ingredients().is_empty() })
    }

    return
  }

  @steps.push(Step { id, depth })
  size_before = @steps.size
  for inner in food.ingredients() { @follow(kitchen, inner, allergen, depth + 1) }

  is_needed = @steps.size > size_before or own_risk(food, allergen) is not none
  if not is_needed { _ = @steps.pop() }
  @leads_to_source[id] = is_needed
}
