// Meal labels, and what each says when it's printed.
import time { Date }
import ./answers { Answer, Risk, brings, carries, is_recorded_free, is_right }
import ./kitchen { Id, Kitchen }
import ./names
import ./nesting { Depth, goes_into, is_within }

part labels_standing, labels_differences, labels_wording, proofs/labels

// Labels are numbered from 1 in the order that they were printed, and none is ever removed. The
// range is a Size's, as in the files of earlier versions.
pub type LabelNumber = distinct Int where 0 <= it <= 1 << 56

// The number of the label at this position among all that were printed.
pub fn LabelNumber.at(position: Size) -> LabelNumber { LabelNumber(position + 1) }

pub fn LabelNumber.position(self) -> Int {
  // Other claims find a label by this too, so they wouldn't catch a slip in it.
  claim Int(self) == result + 1

  Int(self) - 1
}

// A label keeps its own copy of all that it says, since paper doesn't change with the kitchen.
pub data Label {
  number: LabelNumber,
  dish: Id,
  printed_on: Date,
  name: Text,
  ingredients: List<Text>,
  answers: Map<Text, Answer>,
  is_withdrawn: Bool = false,
  // The products that it was printed with, and their names then. It's only none in a file that was
  // saved before these were kept.
  products: Map<Id, Text>? = none,
}

pub fn Label.was_printed_with(self, id: Id) -> Bool {
  @products is some(products) and products.has(id)
}

// Whether this is the name of a product in the dish, or of a recipe in it that's still empty.
pub spec fn has_ingredient(kitchen: Kitchen, dish: Id, name: Str) -> Bool {
  any id, food in kitchen.foods {
    goes_into(kitchen, dish, id) and food.ingredients().is_empty() and food.name == name
  }
}

pub spec fn has_product(kitchen: Kitchen, dish: Id, id: Id) -> Bool {
  kitchen.foods.get(id) is some(food) and food.kind is :product(_) and goes_into(kitchen, dish, id)
}

// The products in a dish at every depth, in the order of their names. A recipe that has nothing in
// it yet is listed as itself.
fn ingredient_names(kitchen: Kitchen, dish: Id) -> List<Text> {
  require kitchen.foods.has(dish)
  claim every name: Text { result.has(name) == has_ingredient(kitchen, dish, name) }

  var found = List<Text>()
  inside = nesting.contents(kitchen, dish)
  for at, id in inside {
    invariant every name: Text {
      found.has(name) == any earlier in inside[..at] {
        kitchen.foods[earlier].ingredients().is_empty() and kitchen.foods[earlier].name == name
      }
    }

    if kitchen.foods[id].ingredients().is_empty() { found.push(kitchen.name(id)) }
  }

  found.sort()
  found
}

fn products_in(kitchen: Kitchen, dish: Id) -> Map<Id, Text> {
  require kitchen.foods.has(dish)
  claim every id: Id { result.has(id) == has_product(kitchen, dish, id) }

  var found = Map<Id, Text>()
  for id in nesting.contents(kitchen, dish) {
    if kitchen.foods[id].kind is :product(_) { found[id] = kitchen.name(id) }
  }

  found
}

// Whether the label gives the dish's name and products, and today's answer for just the allergens
// that are tracked.
pub spec fn matches(label: Label, kitchen: Kitchen) -> Bool {
  kitchen.foods.has(label.dish)
    and label.name == kitchen.foods[label.dish].name
    and label.ingredients == ingredient_names(kitchen, label.dish)
    and (every allergen, _ in label.answers { kitchen.allergens.has(allergen) })
    and every allergen in kitchen.allergens {
      label.answers.get(allergen) is some(printed)
        and is_right(kitchen, label.dish, allergen, printed)
    }
}

// An allergen may have been dropped since the label was printed, and added in another spelling.
fn Label.spelling_of(self, allergen: Str) -> Text? {
  claim if @answers.has(allergen) { result == Text(allergen) }

  if @answers.has(allergen) { return Text(allergen) }
  key = names.key(allergen)
  @answers.keys().first_where(listed => names.key(listed) == key)
}

// A "free" that's still checked against its own column says nothing about that column's twin.
pub fn Label.says(self, kitchen: Kitchen, allergen: Str) -> Answer? {
  claim if @answers.has(allergen) { result == @answers.get(allergen) }

  listed = try @spelling_of(allergen)
  said = try @answers.get(listed)
  if said is :free and listed != allergen and kitchen.allergens.has(listed) { none } else { said }
}

// The same, with a value even where a name is too long for its key to fit in memory.
pub spec fn printed_answer(label: Label, kitchen: Kitchen, allergen: Str) -> Answer? {
  if label.spelling_of(allergen) returns _ { label.says(kitchen, allergen) } else { none }
}

pub fn print(kitchen: Kitchen, dish: Id, number: LabelNumber, today: Date) -> Label {
  require kitchen.foods.has(dish)
  claim result.number == number and result.dish == dish and not result.is_withdrawn
  claim matches(result, kitchen) and not misleads(result, kitchen)
  claim every id: Id {
    result.was_printed_with(id) == has_product(kitchen, dish, id)
  }

  claim every name: Text {
    result.ingredients.has(name) == has_ingredient(kitchen, dish, name)
  }

  claim every allergen in kitchen.allergens { result.answers.has(allergen) }
  claim every allergen, printed in result.answers {
    is_right(kitchen, dish, allergen, printed)
      and (printed is :free) == is_recorded_free(kitchen, dish, allergen)
  }

  var said = Map<Text, Answer>()
  for allergen in kitchen.allergens { said[allergen] = answers.answer(kitchen, dish, allergen) }
  Label {
    number,
    dish,
    printed_on: today,
    name: kitchen.name(dish),
    ingredients: ingredient_names(kitchen, dish),
    answers: said,
    products: products_in(kitchen, dish),
  }
}
