// Meal labels: what each said when it was printed, and whether that's still so.
import time { Date }
import ./answers { Answer, is_recorded_free, is_right }
import ./kitchen { Id, Kitchen }
import ./nesting

// A label keeps its own copy of all that it says, since paper doesn't change with the kitchen.
pub data Label {
  number: Size,
  dish: Id,
  printed_on: Date,
  name: Text,
  ingredients: List<Text>,
  answers: Map<Text, Answer>,
  is_withdrawn: Bool = false,
}

// The most urgent comes first.
pub table Standing | words: Str {
  unsafe           | "UNSAFE"
  out_of_date      | "out of date"
  current          | "current"
}

// The products in a dish at every depth, in the order of their names. A recipe that has nothing in
// it yet is listed as itself.
fn ingredient_names(kitchen: Kitchen, dish: Id) -> List<Text> {
  var names = List<Text>()
  for id in nesting.contents(kitchen, dish) {
    if kitchen.foods[id].ingredients().is_empty() { names.push(kitchen.name(id)) }
  }

  names.sort()
  names
}

pub fn print(kitchen: Kitchen, dish: Id, number: Size, today: Date) -> Label {
  require kitchen.foods.has(dish)
  claim every allergen in kitchen.allergens { result.answers.has(allergen) }
  claim every allergen, printed in result.answers {
    is_right(kitchen, dish, allergen, printed)
      and (printed is :free) == is_recorded_free(kitchen, dish, allergen)
  }

  var said = Map<Text, Answer>()
  for allergen in kitchen.allergens { said[allergen] = answers.answer(kitchen, dish, allergen) }
  Label {
    number,
    dish,
    printed_on: today,
    name: kitchen.name(dish),
    ingredients: ingredient_names(kitchen, dish),
    answers: said,
  }
}

// Whether someone who avoids the allergen could be misled into eating the meal.
fn understates(printed: Answer?, now: Answer) -> Bool {
  (printed == :free and now != :free) or (now == :contains and printed != :contains)
}

pub fn Label.standing(self, kitchen: Kitchen) -> Standing {
  // A current label gives today's answer for just the allergens that are tracked.
  claim if result is :current {
    kitchen.foods.has(@dish)
      and @name == kitchen.foods[@dish].name
      and (every allergen, _ in @answers { kitchen.allergens.has(allergen) })
      and every allergen in kitchen.allergens {
        @answers.get(allergen) is some(printed) and is_right(kitchen, @dish, allergen, printed)
      }
  }

  // A "free" that's no longer on record is always among the most urgent.
  claim every allergen in kitchen.allergens {
    if kitchen.foods.has(@dish)
        and @answers.get(allergen) is some(:free)
        and not is_recorded_free(kitchen, @dish, allergen) {
      result is :unsafe
    }
  }

  if not kitchen.foods.has(@dish) { return :out_of_date }

  now = answers.row(kitchen, @dish)
  var is_same = true
  for at, allergen in kitchen.allergens {
    invariant every i in 0..at { not understates(@answers.get(kitchen.allergens[i]), now[i]) }
    invariant is_same == every i in 0..at { @answers.get(kitchen.allergens[i]) == now[i] }

    printed = @answers.get(allergen)
    if understates(printed, now[at]) { return :unsafe }
    if printed != now[at] { is_same = false }
  }

  is_current = is_same
    and @answers.all((allergen, _) => kitchen.allergens.has(allergen))
    and @name == kitchen.name(@dish)
    and @ingredients == ingredient_names(kitchen, @dish)
  if is_current { :current } else { :out_of_date }
}

// A label's position in the list of all that were printed, and how it stands unless it's withdrawn.
pub data Review { index: Size, standing: Standing? }

// Reviews every label. The most urgent come first and the withdrawn last, and otherwise the newest.
pub fn review(printed: [Label], kitchen: Kitchen) -> List<Review> {
  var reviews = List<Review>()
  for index, label in reverse printed {
    reviews.push(Review {
      index,
      standing: if label.is_withdrawn { none } else { label.standing(kitchen) },
    })
  }

  reviews.sort_by(each => if each.standing is some(standing) {
    Int(standing)
  } else {
    Standing.all.size
  })

  reviews
}

// Says each way in which the label differs from its dish, with the dangerous ones first.
pub fn Label.differences(self, kitchen: Kitchen) -> List<Text> {
  if not kitchen.foods.has(@dish) { return ["The dish was deleted, so this can't be checked."] }

  now = answers.row(kitchen, @dish)
  var urgent = List<Text>(), others = List<Text>()
  for at, allergen in kitchen.allergens {
    printed = @answers.get(allergen)
    if printed == now[at] { continue }
    line = "{allergen}: was {printed?.words else "not listed"}, now {now[at].words}"
    if understates(printed, now[at]) { urgent.push(line) } else { others.push(line) }
  }

  for allergen, _ in @answers {
    if not kitchen.allergens.has(allergen) { others.push("{allergen}: no longer tracked") }
  }

  if @name != kitchen.name(@dish) { others.push("Renamed to {kitchen.name(@dish)}") }

  ingredients = ingredient_names(kitchen, @dish)
  added = ingredients.filter(name => not @ingredients.has(name))
  removed = @ingredients.filter(name => not ingredients.has(name))
  if not added.is_empty() { others.push("Now has: {added.join(", ")}") }
  if not removed.is_empty() { others.push("No longer has: {removed.join(", ")}") }
  urgent + others
}

// The words that go on the meal.
pub fn Label.wording(self) -> Text {
  var lines: List<Text> = [@name]
  if @ingredients != [@name] { lines.push("Ingredients: {@ingredients.join(", ")}") }

  groups: List<(Str, List<Answer>)> = [
    ("CONTAINS", [:contains]),
    ("MAY CONTAIN", [:may_contain, :may_or_unknown]),
    ("UNKNOWN, COULD CONTAIN", [:unknown, :may_or_unknown]),
    ("Free of", [:free]),
  ]
  for (heading, wanted) in groups {
    names = @answers.keys().filter(allergen => wanted.has(@answers[allergen]))
    if not names.is_empty() { lines.push("{heading}: {names.join(", ")}") }
  }

  lines.push("Label {@number}, printed {@printed_on}")
  lines.join("\n") + "\n"
}
