// Judges whether a label is current, out of date or unsafe.
part of labels

// The most urgent comes first.
pub table Standing | words: Str {
  unsafe           | "UNSAFE"
  out_of_date      | "out of date"
  current          | "current"
}

// Whether any product that the label was printed with brings the risk, wherever that product is
// now.
pub spec fn products_carry(label: Label, kitchen: Kitchen, allergen: Str, risk: Risk) -> Bool {
  label.products is some(products) and any id, _ in products { brings(kitchen, id, allergen, risk) }
}

// Whether the label says "free" where the dish or one of those products no longer is, doesn't say
// "contains" where one does, or says nothing where one may.
pub spec fn misleads_about(label: Label, kitchen: Kitchen, allergen: Str) -> Bool {
  opaque

  // A spec needs a value even where a name is too long for its key to fit in memory.
  if not (label.spelling_of(allergen) returns _) { return false }
  printed = label.says(kitchen, allergen)
  is_certain = carries(kitchen, label.dish, allergen, :contains)
    or products_carry(label, kitchen, allergen, :contains)
  is_possible = carries(kitchen, label.dish, allergen, :may_contain)
    or products_carry(label, kitchen, allergen, :may_contain)
  is_free = is_recorded_free(kitchen, label.dish, allergen)
    and every risk: Risk { not products_carry(label, kitchen, allergen, risk) }
  (printed is some(:free) and not is_free)
    or (printed is not some(:contains) and is_certain)
    or (printed is none and is_possible)
}

// Nothing can check a label whose dish is gone, so it's taken to mislead.
pub spec fn misleads(label: Label, kitchen: Kitchen) -> Bool {
  not kitchen.foods.has(label.dish)
    or any allergen in kitchen.allergens { misleads_about(label, kitchen, allergen) }
}

// The foods that a label answers for. `in_dish` has its dish and all that's in that now, and
// `departed` the products that it was printed with and that have left.
pub data Makings { in_dish: List<Id>, departed: List<Id> }

pub spec fn are_makings(found: Makings, label: Label, kitchen: Kitchen) -> Bool {
  every id: Id {
    is_in_dish = if kitchen.foods.has(label.dish) {
      kitchen.foods.has(id) and goes_into(kitchen, label.dish, id)
    } else {
      id == label.dish
    }

    found.in_dish.has(id) == is_in_dish
      and found.departed.has(id)
        == (label.was_printed_with(id) and not (kitchen.foods.has(label.dish) and is_in_dish))
  }
}

pub fn Label.makings(self, kitchen: Kitchen) -> Makings {
  claim are_makings(result, self, kitchen)

  products: List<Id> = @products?.keys() else []
  if not kitchen.foods.has(@dish) { return Makings { in_dish: [@dish], departed: products } }
  in_dish = nesting.contents(kitchen, @dish)
  inside = Set.of(in_dish)
  Makings { in_dish, departed: products.filter(id => not inside.has(id)) }
}

// For one allergen, what the label says, its dish's answer now, and the answer for all of its
// makings, which is what a meal with that label could hold.
pub data Finding { printed: Answer?, dish: Answer, meal: Answer }

// Whether the dish, or a product that the label was printed with, brings the risk. A dish that's
// gone is all unknown.
pub spec fn meal_carries(label: Label, kitchen: Kitchen, allergen: Str, risk: Risk) -> Bool {
  products_carry(label, kitchen, allergen, risk)
    or if kitchen.foods.has(label.dish) {
      carries(kitchen, label.dish, allergen, risk)
    } else {
      risk is :unknown
    }
}

// A caller finds the makings once for all of the allergens.
pub fn Label.finding(self, kitchen: Kitchen, makings: Makings, allergen: Str) -> Finding {
  proved require are_makings(makings, self, kitchen)
  claim result.printed == @says(kitchen, allergen)
  claim if kitchen.foods.has(@dish) { is_right(kitchen, @dish, allergen, result.dish) }

  spec is_certain = meal_carries(self, kitchen, allergen, :contains)
  spec is_possible = meal_carries(self, kitchen, allergen, :may_contain)
  spec has_blank = meal_carries(self, kitchen, allergen, :unknown)
  claim (result.meal is :contains) == is_certain
  claim result.meal.is_declared() == (is_certain or is_possible)
  claim (result.meal is :free) == not (is_certain or is_possible or has_blank)

  in_dish = answers.risks_among(kitchen, makings.in_dish, allergen)
  departed = answers.risks_among(kitchen, makings.departed, allergen)
  Finding {
    printed: @says(kitchen, allergen),
    dish: in_dish.answer(),
    meal: in_dish.union(departed).answer(),
  }
}

// Whether someone who avoids the allergen could be misled into eating the meal.
fn understates(printed: Answer?, now: Answer) -> Bool {
  match printed {
    none => now is :contains | :may_contain | :may_or_unknown
    some(:free) => now is not :free
    some(:contains) => false
    some(:may_or_unknown | :may_contain | :unknown) => now is :contains
  }
}

// A label whose dish is gone is unsafe, but not for any one allergen.
pub fn Label.is_unsafe_for(self, kitchen: Kitchen, allergen: Str) -> Bool {
  claim result == (kitchen.foods.has(@dish) and misleads_about(self, kitchen, allergen))

  if not kitchen.foods.has(@dish) { return false }
  found = @finding(kitchen, @makings(kitchen), allergen)
  understates(found.printed, found.meal)
}

pub fn Label.standing(self, kitchen: Kitchen) -> Standing {
  claim (result is :current) == (matches(self, kitchen) and not misleads(self, kitchen))
  claim (result is :unsafe) == misleads(self, kitchen)

  // Whatever else has changed, a current label names just the products that are in the dish.
  claim if result is :current {
    every name: Text {
      @ingredients.has(name) == has_ingredient(kitchen, @dish, name)
    }
  }

  // A "free" that's no longer on record is always among the most urgent.
  claim every allergen in kitchen.allergens {
    if kitchen.foods.has(@dish)
        and @answers.get(allergen) is some(:free)
        and not is_recorded_free(kitchen, @dish, allergen) {
      result is :unsafe
    }
  }

  // So is a "free" for a product that it was printed with, wherever that product is now.
  claim every allergen in kitchen.allergens {
    every id: Id {
      if @was_printed_with(id)
          and @answers.get(allergen) is some(:free)
          and not (kitchen.foods.get(id) is some(food)
            and (food.kind is :recipe(_) or food.mark(allergen) == :free)) {
        result is :unsafe
      }
    }
  }

  if not kitchen.foods.has(@dish) { return :unsafe }

  makings = @makings(kitchen)
  var is_same = true
  for at, allergen in kitchen.allergens {
    // The first allergen that the label understates would have ended the loop.
    invariant every i in 0..at { not misleads_about(self, kitchen, kitchen.allergens[i]) }

    invariant is_same == every i in 0..at {
      @answers.get(kitchen.allergens[i]) is some(said)
        and is_right(kitchen, @dish, kitchen.allergens[i], said)
    }

    found = @finding(kitchen, makings, allergen)
    if understates(found.printed, found.meal) { return :unsafe }
    if @answers.get(allergen) != found.dish { is_same = false }
  }

  is_current = is_same
    and @answers.all((allergen, _) => kitchen.allergens.has(allergen))
    and @name == kitchen.name(@dish)
    and @ingredients == ingredient_names(kitchen, @dish)
  if is_current { :current } else { :out_of_date }
}

// How a label stands, unless it's withdrawn.
pub data Review { number: LabelNumber, standing: Standing? }

// Only a withdrawn label goes unjudged.
pub spec fn is_fair(review: Review, label: Label, kitchen: Kitchen) -> Bool {
  opaque

  (review.standing is none) == label.is_withdrawn
    and if review.standing is some(standing) {
      (standing is :current) == (matches(label, kitchen) and not misleads(label, kitchen))
        and (standing is :unsafe) == misleads(label, kitchen)
    }
}

table urgency(standing: Standing?) -> Int {
  some(:unsafe)      => 0
  some(:out_of_date) => 1
  some(:current)     => 2
  none               => 3
}

// Whether each label is there once and fairly judged, with the most urgent first.
pub spec fn is_review(reviews: [Review], printed: [Label], kitchen: Kitchen) -> Bool {
  opaque

  reviews.size == printed.size
    and (every at in 0..printed.size {
      any each in reviews { each.number.position() == at }
    })
    and (every each in reviews {
      printed.get(each.number.position()) is some(judged) and is_fair(each, judged, kitchen)
    })
    and every i in 0..reviews.size {
      every j in i..reviews.size { urgency(reviews[i].standing) <= urgency(reviews[j].standing) }
    }
}

// Reviews every label. The most urgent come first and the withdrawn last, and otherwise the newest.
pub fn review(printed: [Label], kitchen: Kitchen) -> List<Review> {
  claim is_review(result, printed, kitchen)

  var reviews = List<Review>()
  for at, label in reverse printed {
    // The sort only reorders these.
    invariant every each in reviews {
      printed.get(each.number.position()) is some(judged) and is_fair(each, judged, kitchen)
    }

    reviews.push(Review {
      number: LabelNumber.at(at),
      standing: if label.is_withdrawn { none } else { label.standing(kitchen) },
    })
  }

  reviews.sort_by(each => urgency(each.standing))
  reviews
}
