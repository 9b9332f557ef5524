// Meal labels: what each said when it was printed, and whether that's still so.
import time { Date }
import ./answers { Answer, Risk, Risks, carries, is_recorded_free, is_right, is_source }
import ./kitchen { Id, Kitchen }
import ./names
import ./nesting { Depth, goes_into, is_within }

part labels_differences, labels_wording, proofs/labels

// Labels are numbered from 1 in the order that they were printed, and none is ever removed. The
// range is a Size's, as in the files of earlier versions.
pub type LabelNumber = distinct Int where 0 <= it <= 1 << 56

// The number of the label at this position among all that were printed.
pub fn LabelNumber.at(position: Size) -> LabelNumber { LabelNumber(position + 1) }

pub fn LabelNumber.position(self) -> Int { Int(self) - 1 }

// A label keeps its own copy of all that it says, since paper doesn't change with the kitchen.
pub data Label {
  number: LabelNumber,
  dish: Id,
  printed_on: Date,
  name: Text,
  ingredients: List<Text>,
  answers: Map<Text, Answer>,
  is_withdrawn: Bool = false,
  // The products that it was printed with, and their names then. It's only none in a file that was
  // saved before these were kept.
  products: Map<Id, Text>? = none,
}

pub fn Label.was_printed_with(self, id: Id) -> Bool {
  @products is some(products) and products.has(id)
}

// The most urgent comes first.
pub table Standing | words: Str {
  unsafe           | "UNSAFE"
  out_of_date      | "out of date"
  current          | "current"
}

// Whether this is the name of a product in the dish, or of a recipe in it that's still empty.
pub spec fn has_ingredient(kitchen: Kitchen, dish: Id, name: Str) -> Bool {
  any id, food in kitchen.foods {
    goes_into(kitchen, dish, id) and food.ingredients().is_empty() and food.name == name
  }
}

pub spec fn has_product(kitchen: Kitchen, dish: Id, id: Id) -> Bool {
  kitchen.foods.get(id) is some(food) and food.kind is :product(_) and goes_into(kitchen, dish, id)
}

// The products in a dish at every depth, in the order of their names. A recipe that has nothing in
// it yet is listed as itself.
fn ingredient_names(kitchen: Kitchen, dish: Id) -> List<Text> {
  require kitchen.foods.has(dish)
  claim every name: Text { result.has(name) == has_ingredient(kitchen, dish, name) }

  var found = List<Text>()
  inside = nesting.contents(kitchen, dish)
  for at, id in inside {
    invariant every name: Text {
      found.has(name) == any earlier in inside[..at] {
        kitchen.foods[earlier].ingredients().is_empty() and kitchen.foods[earlier].name == name
      }
    }

    if kitchen.foods[id].ingredients().is_empty() { found.push(kitchen.name(id)) }
  }

  found.sort()
  found
}

fn products_in(kitchen: Kitchen, dish: Id) -> Map<Id, Text> {
  require kitchen.foods.has(dish)
  claim every id: Id { result.has(id) == has_product(kitchen, dish, id) }

  var found = Map<Id, Text>()
  for id in nesting.contents(kitchen, dish) {
    if kitchen.foods[id].kind is :product(_) { found[id] = kitchen.name(id) }
  }

  found
}

// Whether the label gives the dish's name and products, and today's answer for just the allergens
// that are tracked.
pub spec fn matches(label: Label, kitchen: Kitchen) -> Bool {
  kitchen.foods.has(label.dish)
    and label.name == kitchen.foods[label.dish].name
    and label.ingredients == ingredient_names(kitchen, label.dish)
    and (every allergen, _ in label.answers { kitchen.allergens.has(allergen) })
    and every allergen in kitchen.allergens {
      label.answers.get(allergen) is some(printed)
        and is_right(kitchen, label.dish, allergen, printed)
    }
}

// An allergen may have been dropped since the label was printed, and added in another spelling.
fn Label.spelling_of(self, allergen: Str) -> Text? {
  claim if @answers.has(allergen) { result == Text(allergen) }

  if @answers.has(allergen) { return Text(allergen) }
  key = names.key(allergen)
  @answers.keys().first_where(listed => names.key(listed) == key)
}

// A "free" that's still checked against its own column says nothing about that column's twin.
pub fn Label.says(self, kitchen: Kitchen, allergen: Str) -> Answer? {
  claim if @answers.has(allergen) { result == @answers.get(allergen) }

  listed = try @spelling_of(allergen)
  said = try @answers.get(listed)
  if said is :free and listed != allergen and kitchen.allergens.has(listed) { none } else { said }
}

// The same, with a value even where a name is too long for its key to fit in memory.
pub spec fn printed_answer(label: Label, kitchen: Kitchen, allergen: Str) -> Answer? {
  if label.spelling_of(allergen) returns _ { label.says(kitchen, allergen) } else { none }
}

// Whether the product is a source of the risk, by its present marks. One that's gone is all
// unknown.
pub spec fn brings(kitchen: Kitchen, id: Id, allergen: Str, risk: Risk) -> Bool {
  if kitchen.foods.get(id) is some(food) {
    is_source(food, allergen, risk)
  } else {
    risk is :unknown
  }
}

// Whether any product that the label was printed with brings the risk, wherever that product is
// now.
pub spec fn products_carry(label: Label, kitchen: Kitchen, allergen: Str, risk: Risk) -> Bool {
  label.products is some(products) and any id, _ in products { brings(kitchen, id, allergen, risk) }
}

// Whether the label says "free" where the dish or one of those products no longer is, doesn't say
// "contains" where one does, or says nothing where one may.
pub spec fn misleads_about(label: Label, kitchen: Kitchen, allergen: Str) -> Bool {
  opaque

  // A spec needs a value even where a name is too long for its key to fit in memory.
  if not (label.spelling_of(allergen) returns _) { return false }
  printed = label.says(kitchen, allergen)
  is_certain = carries(kitchen, label.dish, allergen, :contains)
    or products_carry(label, kitchen, allergen, :contains)
  is_possible = carries(kitchen, label.dish, allergen, :may_contain)
    or products_carry(label, kitchen, allergen, :may_contain)
  is_free = is_recorded_free(kitchen, label.dish, allergen)
    and every risk: Risk { not products_carry(label, kitchen, allergen, risk) }
  (printed is some(:free) and not is_free)
    or (printed is not some(:contains) and is_certain)
    or (printed is none and is_possible)
}

// Nothing can check a label whose dish is gone, so it's taken to mislead.
pub spec fn misleads(label: Label, kitchen: Kitchen) -> Bool {
  not kitchen.foods.has(label.dish)
    or any allergen in kitchen.allergens { misleads_about(label, kitchen, allergen) }
}

pub fn print(kitchen: Kitchen, dish: Id, number: LabelNumber, today: Date) -> Label {
  require kitchen.foods.has(dish)
  claim result.number == number and result.dish == dish and not result.is_withdrawn
  claim matches(result, kitchen) and not misleads(result, kitchen)
  claim every id: Id {
    result.was_printed_with(id) == has_product(kitchen, dish, id)
  }

  claim every name: Text {
    result.ingredients.has(name) == has_ingredient(kitchen, dish, name)
  }

  claim every allergen in kitchen.allergens { result.answers.has(allergen) }
  claim every allergen, printed in result.answers {
    is_right(kitchen, dish, allergen, printed)
      and (printed is :free) == is_recorded_free(kitchen, dish, allergen)
  }

  var said = Map<Text, Answer>()
  for allergen in kitchen.allergens { said[allergen] = answers.answer(kitchen, dish, allergen) }
  Label {
    number,
    dish,
    printed_on: today,
    name: kitchen.name(dish),
    ingredients: ingredient_names(kitchen, dish),
    answers: said,
    products: products_in(kitchen, dish),
  }
}

// The products that the label was printed with and that have left its dish. The others count as
// part of the dish.
pub fn Label.departed(self, kitchen: Kitchen) -> List<Id> {
  claim every id: Id {
    result.has(id)
      == (@was_printed_with(id)
        and not (kitchen.foods.has(@dish)
          and kitchen.foods.has(id)
          and goes_into(kitchen, @dish, id)))
  }

  some(products) = @products else return []
  if not kitchen.foods.has(@dish) { return products.keys() }
  inside = Set.of(nesting.contents(kitchen, @dish))
  products.keys().filter(id => not inside.has(id))
}

fn risk_of(kitchen: Kitchen, id: Id, allergen: Str) -> Risk? {
  claim every risk: Risk { (result == risk) == brings(kitchen, id, allergen, risk) }

  if kitchen.foods.get(id) is some(food) { answers.own_risk(food, allergen) } else { :unknown }
}

// The answer that a dish of just these products would have. With none, it's "free".
pub fn answer_for(kitchen: Kitchen, products: [Id], allergen: Str) -> Answer {
  spec is_certain = any id in products { brings(kitchen, id, allergen, :contains) }
  spec is_possible = any id in products { brings(kitchen, id, allergen, :may_contain) }
  spec has_blank = any id in products { brings(kitchen, id, allergen, :unknown) }
  claim (result is :contains) == is_certain
  claim result.is_declared() == (is_certain or is_possible)
  claim (result is :free) == not (is_certain or is_possible or has_blank)

  Risks {
    contains: products.any(id => risk_of(kitchen, id, allergen) == :contains),
    may_contain: products.any(id => risk_of(kitchen, id, allergen) == :may_contain),
    unknown: products.any(id => risk_of(kitchen, id, allergen) == :unknown),
  }.answer()
}

// Whether someone who avoids the allergen could be misled into eating the meal.
fn understates(printed: Answer?, now: Answer) -> Bool {
  match printed {
    none => now is :contains | :may_contain | :may_or_unknown
    some(:free) => now is not :free
    some(:contains) => false
    some(:may_or_unknown | :may_contain | :unknown) => now is :contains
  }
}

// A label whose dish is gone is unsafe, but not for any one allergen.
pub fn Label.is_unsafe_for(self, kitchen: Kitchen, allergen: Str) -> Bool {
  claim result == (kitchen.foods.has(@dish) and misleads_about(self, kitchen, allergen))

  if not kitchen.foods.has(@dish) { return false }
  printed = @says(kitchen, allergen)
  understates(printed, answers.answer(kitchen, @dish, allergen))
    or understates(printed, answer_for(kitchen, @departed(kitchen), allergen))
}

pub fn Label.standing(self, kitchen: Kitchen) -> Standing {
  claim (result is :current) == (matches(self, kitchen) and not misleads(self, kitchen))
  claim (result is :unsafe) == misleads(self, kitchen)

  // Whatever else has changed, a current label names just the products that are in the dish.
  claim if result is :current {
    every name: Text {
      @ingredients.has(name) == has_ingredient(kitchen, @dish, name)
    }
  }

  // A "free" that's no longer on record is always among the most urgent.
  claim every allergen in kitchen.allergens {
    if kitchen.foods.has(@dish)
        and @answers.get(allergen) is some(:free)
        and not is_recorded_free(kitchen, @dish, allergen) {
      result is :unsafe
    }
  }

  // So is a "free" for a product that it was printed with, wherever that product is now.
  claim every allergen in kitchen.allergens {
    every id: Id {
      if @was_printed_with(id)
          and @answers.get(allergen) is some(:free)
          and not (kitchen.foods.get(id) is some(food)
            and (food.kind is :recipe(_) or food.mark(allergen) == :free)) {
        result is :unsafe
      }
    }
  }

  if not kitchen.foods.has(@dish) { return :unsafe }

  (now, departed) = (answers.row(kitchen, @dish), @departed(kitchen))
  var is_same = true
  for at, allergen in kitchen.allergens {
    // The first allergen that the label understates would have ended the loop.
    invariant every i in 0..at { not misleads_about(self, kitchen, kitchen.allergens[i]) }

    invariant is_same == every i in 0..at { @answers.get(kitchen.allergens[i]) == now[i] }

    printed = @says(kitchen, allergen)
    if understates(printed, now[at]) { return :unsafe }
    if understates(printed, answer_for(kitchen, departed, allergen)) { return :unsafe }
    if @answers.get(allergen) != now[at] { is_same = false }
  }

  is_current = is_same
    and @answers.all((allergen, _) => kitchen.allergens.has(allergen))
    and @name == kitchen.name(@dish)
    and @ingredients == ingredient_names(kitchen, @dish)
  if is_current { :current } else { :out_of_date }
}

// How a label stands, unless it's withdrawn.
pub data Review { number: LabelNumber, standing: Standing? }

// Only a withdrawn label goes unjudged.
pub spec fn is_fair(review: Review, label: Label, kitchen: Kitchen) -> Bool {
  opaque

  (review.standing is none) == label.is_withdrawn
    and if review.standing is some(standing) {
      (standing is :current) == (matches(label, kitchen) and not misleads(label, kitchen))
        and (standing is :unsafe) == misleads(label, kitchen)
    }
}

table urgency(standing: Standing?) -> Int {
  some(:unsafe)      => 0
  some(:out_of_date) => 1
  some(:current)     => 2
  none               => 3
}

// Whether each label is there once and fairly judged, with the most urgent first.
pub spec fn is_review(reviews: [Review], printed: [Label], kitchen: Kitchen) -> Bool {
  opaque

  reviews.size == printed.size
    and (every at in 0..printed.size {
      any each in reviews { each.number.position() == at }
    })
    and (every each in reviews {
      printed.get(each.number.position()) is some(judged) and is_fair(each, judged, kitchen)
    })
    and every i in 0..reviews.size {
      every j in i..reviews.size { urgency(reviews[i].standing) <= urgency(reviews[j].standing) }
    }
}

// Reviews every label. The most urgent come first and the withdrawn last, and otherwise the newest.
pub fn review(printed: [Label], kitchen: Kitchen) -> List<Review> {
  claim is_review(result, printed, kitchen)

  var reviews = List<Review>()
  for at, label in reverse printed {
    // The sort only reorders these.
    invariant every each in reviews {
      printed.get(each.number.position()) is some(judged) and is_fair(each, judged, kitchen)
    }

    reviews.push(Review {
      number: LabelNumber.at(at),
      standing: if label.is_withdrawn { none } else { label.standing(kitchen) },
    })
  }

  reviews.sort_by(each => urgency(each.standing))
  reviews
}
