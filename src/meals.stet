// The meals that diners were given.
import time { Date }
import ./kitchen { DinerId, Kitchen }
import ./verdicts { Reasons }

// Stands for one meal, so the same diner, label and day can't be on record twice. A label goes by
// its number.
pub data Serving { label: Size, diner: DinerId, given_on: Date }

// `name` is the last that its diner had, so it outlasts them.
pub data Meal { name: Text, accepted: Reasons }

// They're in the order that they were recorded.
pub type Meals = Map<Serving, Meal>

// Brings the meals up to date with the kitchen.
pub fn judge(meals: Meals, kitchen: Kitchen) -> Meals {
  var judged = Map<Serving, Meal>()
  for serving, meal in meals {
    judged[serving] = Meal { ..meal, name: kitchen.diners.get(serving.diner)?.name else meal.name }
  }

  judged
}

// The clock may have been put back, so the date counts before the order of recording does.
pub fn newest_first(take servings: List<Serving>) -> List<Serving> {
  claim every serving: Serving { result.has(serving) == (old servings).has(serving) }

  servings.sort_by(serving => serving.given_on)
  servings.reverse()
  servings
}
