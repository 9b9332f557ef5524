// Kitchens for the tests of other modules, and a slow model to compare them with.
import json
import time
import ./kitchen { Id, Kitchen, Mark }

pub fn id_of(made: Kitchen, name: Str) -> Id { made.find(name) else panic("there's no {name}") }

// Adds a product that's free of every allergen but these.
pub fn product(edit made: Kitchen, name: Str, marks: [(Str, Mark?)] = []) {
  id = made.add_product(name)
  for allergen in copy made.allergens { made.set_mark(id, allergen, :free) }
  for (allergen, mark) in marks { made.set_mark(id, allergen, mark) }
}

pub fn recipe(edit made: Kitchen, name: Str, ingredients: [Str], is_on_menu: Bool = false) {
  id = made.add_recipe(name, is_on_menu)
  for ingredient in ingredients { made.add_ingredient(id, id_of(made, ingredient)) }
}

// Butter reaches the pie by two routes, and the stock has a blank.
pub fn pie_kitchen() -> Kitchen {
  var made = Kitchen.new()
  product(edit made, "Butter", [("Milk", :contains)])
  product(edit made, "Flour", [("Gluten", :contains), ("Soya", :may_contain)])
  product(edit made, "Potato")
  product(edit made, "Stock", [("Celery", none), ("Soya", none)])
  recipe(edit made, "Roux", ["Butter", "Flour"])
  recipe(edit made, "Sauce", ["Roux", "Stock"])
  recipe(edit made, "Pie", ["Sauce", "Potato", "Butter"], is_on_menu: true)
  made
}

// Renames a food or an allergen as an earlier version could have saved it, past today's checks.
pub fn respelled(made: Kitchen, name: Str, spelling: Str) -> Kitchen {
  json.decode<Kitchen>(json.encode(made).replace("\"{name}\"", "\"{spelling}\""))
}

pub type Slot = Int where 0 <= it < 4

// The makings of a generated kitchen: four products' marks for milk, and links to four recipes.
pub data Plan { milk: [Mark?; 4], products: List<(Slot, Slot)>, recipes: List<(Slot, Slot)> }

pub fn Plan.build(self) -> Kitchen {
  var made = Kitchen.new()
  for slot, mark in @milk {
    product(edit made, "P{slot}", [("Milk", mark)])
    recipe(edit made, "R{slot}", [], is_on_menu: true)
  }

  // A link that would make a loop, or is there already, is refused.
  for (outer, inner) in @products {
    made.add_ingredient(id_of(made, "R{outer}"), id_of(made, "P{inner}")) catch :already_listed {}
  }

  for (outer, inner) in @recipes {
    made.add_ingredient(id_of(made, "R{outer}"), id_of(made, "R{inner}")) catch e {
      expect e is :already_listed | :includes_itself
    }
  }

  made
}

// The model: each product or empty recipe at the end of a route down from this food, with its mark.
// A food that's gone is blank.
pub fn leaves(made: Kitchen, id: Id, allergen: Str) -> List<(Id, Mark?)> {
  if not made.foods.has(id) { return [(id, none)] }
  match made.foods[id].kind {
    :product(found) => [(id, found.marks.get(allergen))]
    :recipe(found) if found.ingredients.is_empty() => [(id, none)]
    :recipe(found) => found.ingredients.flat_map(inner => leaves(made, inner, allergen))
  }
}

pub fn today() -> time.Date { time.Date.of(2027, 1, 8) else panic("that's a date") }

// The potato has become a second "Flour", which is listed after the first and has no gluten.
pub fn twins_kitchen() -> Kitchen { respelled(pie_kitchen(), "Potato", "Flour\u{200b}") }

// The model's marks for this allergen, in all that goes into the food.
pub fn marks_in(made: Kitchen, id: Id, allergen: Str = "Milk") -> List<Mark?> {
  leaves(made, id, allergen).map(leaf => leaf.1)
}

// What the model would show in a cell with these marks behind it.
pub fn symbol_for(marks: [Mark?]) -> Text {
  if marks.all(mark => mark == :free) { return "F" }
  if marks.has(:contains) { return "C" }
  (if marks.has(:may_contain) { "M" } else { "" }) + if marks.has(none) { "?" } else { "" }
}
