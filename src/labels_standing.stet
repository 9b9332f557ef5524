// Judges whether a label is current, out of date or unsafe.
part of labels

// The most urgent comes first.
pub table Standing | words: Str {
  unsafe           | "UNSAFE"
  out_of_date      | "out of date"
  current          | "current"
}

// Whether the product is a source of the risk, by its present marks. One that's gone is all
// unknown.
pub spec fn brings(kitchen: Kitchen, id: Id, allergen: Str, risk: Risk) -> Bool {
  if kitchen.foods.get(id) is some(food) {
    is_source(food, allergen, risk)
  } else {
    risk is :unknown
  }
}

// Whether any product that the label was printed with brings the risk, wherever that product is
// now.
pub spec fn products_carry(label: Label, kitchen: Kitchen, allergen: Str, risk: Risk) -> Bool {
  label.products is some(products) and any id, _ in products { brings(kitchen, id, allergen, risk) }
}

// Whether the label says "free" where the dish or one of those products no longer is, doesn't say
// "contains" where one does, or says nothing where one may.
pub spec fn misleads_about(label: Label, kitchen: Kitchen, allergen: Str) -> Bool {
  opaque

  // A spec needs a value even where a name is too long for its key to fit in memory.
  if not (label.spelling_of(allergen) returns _) { return false }
  printed = label.says(kitchen, allergen)
  is_certain = carries(kitchen, label.dish, allergen, :contains)
    or products_carry(label, kitchen, allergen, :contains)
  is_possible = carries(kitchen, label.dish, allergen, :may_contain)
    or products_carry(label, kitchen, allergen, :may_contain)
  is_free = is_recorded_free(kitchen, label.dish, allergen)
    and every risk: Risk { not products_carry(label, kitchen, allergen, risk) }
  (printed is some(:free) and not is_free)
    or (printed is not some(:contains) and is_certain)
    or (printed is none and is_possible)
}

// Nothing can check a label whose dish is gone, so it's taken to mislead.
pub spec fn misleads(label: Label, kitchen: Kitchen) -> Bool {
  not kitchen.foods.has(label.dish)
    or any allergen in kitchen.allergens { misleads_about(label, kitchen, allergen) }
}

// The products that the label was printed with and that have left its dish. The others count as
// part of the dish.
pub fn Label.departed(self, kitchen: Kitchen) -> List<Id> {
  claim every id: Id {
    result.has(id)
      == (@was_printed_with(id)
        and not (kitchen.foods.has(@dish)
          and kitchen.foods.has(id)
          and goes_into(kitchen, @dish, id)))
  }

  some(products) = @products else return []
  if not kitchen.foods.has(@dish) { return products.keys() }
  inside = Set.of(nesting.contents(kitchen, @dish))
  products.keys().filter(id => not inside.has(id))
}

fn risk_of(kitchen: Kitchen, id: Id, allergen: Str) -> Risk? {
  claim every risk: Risk { (result == risk) == brings(kitchen, id, allergen, risk) }

  if kitchen.foods.get(id) is some(food) { answers.own_risk(food, allergen) } else { :unknown }
}

// The answer that a dish of just these products would have. With none, it's "free".
pub fn answer_for(kitchen: Kitchen, products: [Id], allergen: Str) -> Answer {
  spec is_certain = any id in products { brings(kitchen, id, allergen, :contains) }
  spec is_possible = any id in products { brings(kitchen, id, allergen, :may_contain) }
  spec has_blank = any id in products { brings(kitchen, id, allergen, :unknown) }
  claim (result is :contains) == is_certain
  claim result.is_declared() == (is_certain or is_possible)
  claim (result is :free) == not (is_certain or is_possible or has_blank)

  Risks {
    contains: products.any(id => risk_of(kitchen, id, allergen) == :contains),
    may_contain: products.any(id => risk_of(kitchen, id, allergen) == :may_contain),
    unknown: products.any(id => risk_of(kitchen, id, allergen) == :unknown),
  }.answer()
}

// Whether someone who avoids the allergen could be misled into eating the meal.
fn understates(printed: Answer?, now: Answer) -> Bool {
  match printed {
    none => now is :contains | :may_contain | :may_or_unknown
    some(:free) => now is not :free
    some(:contains) => false
    some(:may_or_unknown | :may_contain | :unknown) => now is :contains
  }
}

// A label whose dish is gone is unsafe, but not for any one allergen.
pub fn Label.is_unsafe_for(self, kitchen: Kitchen, allergen: Str) -> Bool {
  claim result == (kitchen.foods.has(@dish) and misleads_about(self, kitchen, allergen))

  if not kitchen.foods.has(@dish) { return false }
  printed = @says(kitchen, allergen)
  understates(printed, answers.answer(kitchen, @dish, allergen))
    or understates(printed, answer_for(kitchen, @departed(kitchen), allergen))
}

pub fn Label.standing(self, kitchen: Kitchen) -> Standing {
  claim (result is :current) == (matches(self, kitchen) and not misleads(self, kitchen))
  claim (result is :unsafe) == misleads(self, kitchen)

  // Whatever else has changed, a current label names just the products that are in the dish.
  claim if result is :current {
    every name: Text {
      @ingredients.has(name) == has_ingredient(kitchen, @dish, name)
    }
  }

  // A "free" that's no longer on record is always among the most urgent.
  claim every allergen in kitchen.allergens {
    if kitchen.foods.has(@dish)
        and @answers.get(allergen) is some(:free)
        and not is_recorded_free(kitchen, @dish, allergen) {
      result is :unsafe
    }
  }

  // So is a "free" for a product that it was printed with, wherever that product is now.
  claim every allergen in kitchen.allergens {
    every id: Id {
      if @was_printed_with(id)
          and @answers.get(allergen) is some(:free)
          and not (kitchen.foods.get(id) is some(food)
            and (food.kind is :recipe(_) or food.mark(allergen) == :free)) {
        result is :unsafe
      }
    }
  }

  if not kitchen.foods.has(@dish) { return :unsafe }

  (now, departed) = (answers.row(kitchen, @dish), @departed(kitchen))
  var is_same = true
  for at, allergen in kitchen.allergens {
    // The first allergen that the label understates would have ended the loop.
    invariant every i in 0..at { not misleads_about(self, kitchen, kitchen.allergens[i]) }

    invariant is_same == every i in 0..at { @answers.get(kitchen.allergens[i]) == now[i] }

    printed = @says(kitchen, allergen)
    if understates(printed, now[at]) { return :unsafe }
    if understates(printed, answer_for(kitchen, departed, allergen)) { return :unsafe }
    if @answers.get(allergen) != now[at] { is_same = false }
  }

  is_current = is_same
    and @answers.all((allergen, _) => kitchen.allergens.has(allergen))
    and @name == kitchen.name(@dish)
    and @ingredients == ingredient_names(kitchen, @dish)
  if is_current { :current } else { :out_of_date }
}

// How a label stands, unless it's withdrawn.
pub data Review { number: LabelNumber, standing: Standing? }

// Only a withdrawn label goes unjudged.
pub spec fn is_fair(review: Review, label: Label, kitchen: Kitchen) -> Bool {
  opaque

  (review.standing is none) == label.is_withdrawn
    and if review.standing is some(standing) {
      (standing is :current) == (matches(label, kitchen) and not misleads(label, kitchen))
        and (standing is :unsafe) == misleads(label, kitchen)
    }
}

table urgency(standing: Standing?) -> Int {
  some(:unsafe)      => 0
  some(:out_of_date) => 1
  some(:current)     => 2
  none               => 3
}

// Whether each label is there once and fairly judged, with the most urgent first.
pub spec fn is_review(reviews: [Review], printed: [Label], kitchen: Kitchen) -> Bool {
  opaque

  reviews.size == printed.size
    and (every at in 0..printed.size {
      any each in reviews { each.number.position() == at }
    })
    and (every each in reviews {
      printed.get(each.number.position()) is some(judged) and is_fair(each, judged, kitchen)
    })
    and every i in 0..reviews.size {
      every j in i..reviews.size { urgency(reviews[i].standing) <= urgency(reviews[j].standing) }
    }
}

// Reviews every label. The most urgent come first and the withdrawn last, and otherwise the newest.
pub fn review(printed: [Label], kitchen: Kitchen) -> List<Review> {
  claim is_review(result, printed, kitchen)

  var reviews = List<Review>()
  for at, label in reverse printed {
    // The sort only reorders these.
    invariant every each in reviews {
      printed.get(each.number.position()) is some(judged) and is_fair(each, judged, kitchen)
    }

    reviews.push(Review {
      number: LabelNumber.at(at),
      standing: if label.is_withdrawn { none } else { label.standing(kitchen) },
    })
  }

  reviews.sort_by(each => urgency(each.standing))
  reviews
}
