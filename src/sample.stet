// A made-up kitchen to try the program on. Its marks don't come from real labels.
import time { Date }
import ./kitchen { Id, Kitchen, Refusal }
import ./labels
import ./storage { Records }

// A product is free of each allergen that isn't named here.
type Stocked { name: Str, contains: Str = "", may_contain: Str = "", blank: Str = "" }

const products: List<Stocked> = [
  Stocked { name: "Apples" },
  Stocked { name: "Butter", contains: "Milk" },
  Stocked { name: "Carrots" },
  Stocked { name: "Cheddar", contains: "Milk" },
  Stocked { name: "Cornflour", may_contain: "Sulphites" },
  Stocked { name: "Haddock", contains: "Fish", may_contain: "Crustaceans" },
  Stocked { name: "Macaroni", contains: "Gluten", may_contain: "Eggs, Soya" },
  Stocked { name: "Oat drink", contains: "Gluten", blank: "Tree nuts" },
  Stocked { name: "Plain flour", contains: "Gluten", may_contain: "Soya" },
  Stocked { name: "Potatoes" },
  Stocked { name: "Red lentils", may_contain: "Gluten" },
  Stocked { name: "Soya drink", contains: "Soya" },
  Stocked { name: "Stock cubes", contains: "Celery", blank: "Mustard, Soya" },
  Stocked { name: "Sugar" },
  Stocked { name: "Sunflower spread", may_contain: "Milk" },
  Stocked { name: "Whole milk", contains: "Milk" },
]

// Each recipe's name, whether it's on the menu, and its ingredients.
const recipes: List<(Str, Bool, Str)> = [
  ("Roux", false, "Butter, Plain flour"),
  ("White sauce", false, "Roux, Whole milk"),
  ("Cheese sauce", false, "White sauce, Cheddar"),
  ("Mash", false, "Potatoes, Butter"),
  ("Fish pie", true, "Haddock, White sauce, Mash"),
  ("Macaroni cheese", true, "Macaroni, Cheese sauce"),
  ("Lentil soup", true, "Red lentils, Carrots, Stock cubes"),
  ("Stewed apples", true, "Apples, Sugar"),
]

const approvals: List<(Str, Str)> = [
  ("Butter", "Sunflower spread"),
  ("Plain flour", "Cornflour"),
  ("Whole milk", "Oat drink"),
  ("Whole milk", "Soya drink"),
]

// A diner can eat each allergen that isn't named here.
type Served { name: Str, phone: Str = "", avoids: Str = "", blank: Str = "" }

const diners: List<Served> = [
  Served { name: "Diner A", phone: "01632 960001", avoids: "Milk" },
  Served { name: "Diner B", phone: "01632 960002", avoids: "Mustard, Peanuts" },
  Served { name: "Diner C", blank: "Gluten" },
]

fn id_of(made: Kitchen, name: Str) -> Id { made.find(name) else panic("the sample has no {name}") }

fn stock(edit made: Kitchen, product: Stocked) {
  id = made.add_product(product.name)
  for allergen in copy made.allergens {
    if product.contains.contains(allergen) {
      made.set_mark(id, allergen, :contains)
    } else if product.may_contain.contains(allergen) {
      made.set_mark(id, allergen, :may_contain)
    } else if not product.blank.contains(allergen) {
      made.set_mark(id, allergen, :free)
    }
  }
}

fn enroll(edit made: Kitchen, diner: Served) {
  id = made.add_diner(diner.name)
  made.set_phone(id, diner.phone)
  for allergen in copy made.allergens {
    if diner.avoids.contains(allergen) {
      made.set_stance(id, allergen, :avoids)
    } else if not diner.blank.contains(allergen) {
      made.set_stance(id, allergen, :can_eat)
    }
  }
}

fn build(today: Date) -> Records fails Refusal {
  var made = Kitchen.new()
  for product in products { stock(edit made, product) }
  for (name, is_on_menu, ingredients) in recipes {
    id = made.add_recipe(name, is_on_menu)
    for ingredient in ingredients.split(',') { made.add_ingredient(id, id_of(made, ingredient)) }
  }

  for (original, substitute) in approvals {
    made.approve(id_of(made, original), id_of(made, substitute))
  }

  for diner in diners { enroll(edit made, diner) }

  // After two labels are printed, the flour's label changes and the milk runs out.
  printed = [
    labels.print(made, id_of(made, "Fish pie"), 1, today),
    labels.print(made, id_of(made, "Lentil soup"), 2, today),
  ]
  made.set_mark(id_of(made, "Plain flour"), "Lupin", :may_contain)
  made.set_in_stock(id_of(made, "Whole milk"), false)
  Records { kitchen: made, labels: copy printed[..] }
}

pub fn records(today: Date) -> Records {
  build(today) catch refusal { panic("the sample breaks a rule: {refusal.message()}") }
}
