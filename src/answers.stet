// Works out what a food holds of each allergen. Nothing here is stored, so nothing can be stale.
import ./kitchen { Food, Id, Kitchen }
import ./nesting { contents, goes_into }

// A reason why a food can't be called free of an allergen.
pub table Risk | words: Str {
  contains     | "contains"
  may_contain  | "may contain"
  unknown      | "unknown"
}

// What a cell of the table says. No symbol is empty, since a reader could take that for "free".
pub table Answer | symbol: Str | words: Str {
  contains       | "C"         | "contains"
  may_or_unknown | "M?"        | "may contain, and partly unknown"
  may_contain    | "M"         | "may contain"
  unknown        | "?"         | "unknown"
  free           | "F"         | "free"
}

// Whether some packet names the allergen, which a blank alone doesn't.
pub fn Answer.is_declared(self) -> Bool { self is :contains | :may_or_unknown | :may_contain }

// The risks that a food's ingredients bring, for one allergen.
pub data Risks { contains: Bool = false, may_contain: Bool = false, unknown: Bool = false }

// Whether this food is itself a source of the risk. A recipe with nothing in it is a blank too.
pub spec fn is_source(food: Food, allergen: Str, risk: Risk) -> Bool {
  match food.kind {
    :recipe(recipe) => risk is :unknown and recipe.ingredients.size == 0
    :product(product) => match risk {
      :contains => product.marks.get(allergen) is some(:contains)
      :may_contain => product.marks.get(allergen) is some(:may_contain)
      :unknown => not product.marks.has(allergen)
    }
  }
}

// Whether the food is a source of the risk, by its present marks. One that's gone is all
// unknown.
pub spec fn brings(kitchen: Kitchen, id: Id, allergen: Str, risk: Risk) -> Bool {
  if kitchen.foods.get(id) is some(food) {
    is_source(food, allergen, risk)
  } else {
    risk is :unknown
  }
}

// Whether the food, or anything in it at any depth, is a source of the risk.
pub spec fn carries(kitchen: Kitchen, id: Id, allergen: Str, risk: Risk) -> Bool {
  any inner, food in kitchen.foods {
    goes_into(kitchen, id, inner) and is_source(food, allergen, risk)
  }
}

// The spec's rule, in its own words: every ingredient at every depth is recorded as free.
pub spec fn is_recorded_free(kitchen: Kitchen, id: Id, allergen: Str) -> Bool {
  every inner, food in kitchen.foods {
    if goes_into(kitchen, id, inner) {
      match food.kind {
        :product(product) => product.marks.get(allergen) is some(:free)
        :recipe(recipe) => recipe.ingredients.size > 0
      }
    }
  }
}

// Whether this is the answer that the cook should see.
pub spec fn is_right(kitchen: Kitchen, id: Id, allergen: Str, shown: Answer) -> Bool {
  is_certain = carries(kitchen, id, allergen, :contains)
  is_possible = carries(kitchen, id, allergen, :may_contain)
  has_blank = carries(kitchen, id, allergen, :unknown)
  match shown {
    :contains => is_certain
    :may_or_unknown => not is_certain and is_possible and has_blank
    :may_contain => not is_certain and is_possible and not has_blank
    :unknown => not is_certain and not is_possible and has_blank
    :free => not is_certain and not is_possible and not has_blank
  }
}

pub fn own_risk(food: Food, allergen: Str) -> Risk? {
  claim every risk: Risk { (result == risk) == is_source(food, allergen, risk) }

  if food.kind is :recipe(recipe) {
    return if recipe.ingredients.is_empty() { :unknown } else { none }
  }

  match food.mark(allergen) {
    some(:contains) => :contains
    some(:may_contain) => :may_contain
    some(:free) => none
    none => :unknown
  }
}

pub fn risk_of(kitchen: Kitchen, id: Id, allergen: Str) -> Risk? {
  claim every risk: Risk { (result == risk) == brings(kitchen, id, allergen, risk) }

  if kitchen.foods.get(id) is some(food) { own_risk(food, allergen) } else { :unknown }
}

pub fn Risks.has(self, risk: Risk) -> Bool {
  match risk {
    :contains => @contains
    :may_contain => @may_contain
    :unknown => @unknown
  }
}

pub fn Risks.union(self, other: Risks) -> Risks {
  Risks {
    contains: @contains or other.contains,
    may_contain: @may_contain or other.may_contain,
    unknown: @unknown or other.unknown,
  }
}

// A blank can't change "contains", but it could turn "may contain" into that, so both are shown.
pub fn Risks.answer(self) -> Answer {
  if @contains { return :contains }
  if @may_contain {
    return if @unknown { :may_or_unknown } else { :may_contain }
  }

  if @unknown { :unknown } else { :free }
}

// The risks that these foods bring themselves. A caller finds them once for all of the allergens.
pub fn risks_among(kitchen: Kitchen, ids: [Id], allergen: Str) -> Risks {
  claim result.contains == any id in ids { brings(kitchen, id, allergen, :contains) }
  claim result.may_contain == any id in ids { brings(kitchen, id, allergen, :may_contain) }
  claim result.unknown == any id in ids { brings(kitchen, id, allergen, :unknown) }

  var found = Risks {}
  for id in ids {
    match risk_of(kitchen, id, allergen) {
      some(:contains) => found.contains = true
      some(:may_contain) => found.may_contain = true
      some(:unknown) => found.unknown = true
      none => {}
    }
  }

  found
}

pub fn risks(kitchen: Kitchen, id: Id, allergen: Str) -> Risks {
  require kitchen.foods.has(id)
  claim every risk: Risk { result.has(risk) == carries(kitchen, id, allergen, risk) }

  risks_among(kitchen, contents(kitchen, id), allergen)
}

fn answer_among(kitchen: Kitchen, id: Id, inside: [Id], allergen: Str) -> Answer {
  proved require every inner in inside { kitchen.foods.has(inner) }
  proved require every inner: Id { inside.has(inner) == goes_into(kitchen, id, inner) }
  claim is_right(kitchen, id, allergen, result)
  claim (result is :free) == is_recorded_free(kitchen, id, allergen)

  risks_among(kitchen, inside, allergen).answer()
}

pub fn answer(kitchen: Kitchen, id: Id, allergen: Str) -> Answer {
  require kitchen.foods.has(id)
  claim is_right(kitchen, id, allergen, result)
  claim (result is :free) == is_recorded_free(kitchen, id, allergen)

  answer_among(kitchen, id, contents(kitchen, id), allergen)
}

// Returns the food's answer for each of the kitchen's allergens, in order.
pub fn row(kitchen: Kitchen, id: Id) -> List<Answer> {
  require kitchen.foods.has(id)
  claim result.size == kitchen.allergens.size
  claim every at, allergen in kitchen.allergens { is_right(kitchen, id, allergen, result[at]) }
  claim every at, allergen in kitchen.allergens {
    (result[at] is :free) == is_recorded_free(kitchen, id, allergen)
  }

  inside = contents(kitchen, id)
  kitchen.allergens.map(allergen => answer_among(kitchen, id, inside, allergen))
}
