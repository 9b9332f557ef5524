test "a product starts blank, and a mark can be set and cleared" {
  var kitchen = Kitchen.new()
  butter = kitchen.add_product("  Butter ")
  expect kitchen.name(butter) == "Butter" and kitchen.foods[butter].mark("Milk") is none

  kitchen.set_mark(butter, "Milk", :contains)
  expect kitchen.foods[butter].mark("Milk") == :contains
  expect kitchen.foods[butter].mark("Eggs") is none

  kitchen.set_mark(butter, "Milk", none)
  expect kitchen.foods[butter].mark("Milk") is none
}

test "a name has to be printable, and unlike every other" {
  var kitchen = Kitchen.new()
  _ = kitchen.add_product("Crème fraîche")
  expect kitchen.add_product(" ") fails :blank_name
  expect kitchen.add_product("a\x1b[2Jb") fails :unprintable_name
  expect kitchen.add_product("CRÈME FRAÎCHE") fails :name_taken("Crème fraîche")
}

test "foods are listed by name, whatever their case" {
  var kitchen = Kitchen.new()
  for name in ["rice", "Salt", "Butter"] { _ = kitchen.add_product(name) }
  expect kitchen.listed(_ => true).map(id => kitchen.name(id)) == ["Butter", "rice", "Salt"]
}

test "a recipe can't include itself at any depth, or list an ingredient twice" {
  var kitchen = Kitchen.new()
  pie = kitchen.add_recipe("Pie", true)
  sauce = kitchen.add_recipe("Sauce", false)
  roux = kitchen.add_recipe("Roux", false)
  kitchen.add_ingredient(pie, sauce)
  kitchen.add_ingredient(sauce, roux)
  expect kitchen.add_ingredient(pie, pie) fails :includes_itself
  expect kitchen.add_ingredient(roux, pie) fails :includes_itself
  expect kitchen.add_ingredient(pie, sauce) fails :already_listed

  kitchen.add_ingredient(pie, roux)
  expect nesting.contents(kitchen, pie) == [pie, sauce, roux]
  kitchen.remove_ingredient(pie, sauce)
  expect nesting.contents(kitchen, pie) == [pie, roux]
}

test "only a product has marks, and only a recipe has ingredients" {
  var kitchen = Kitchen.new()
  pie = kitchen.add_recipe("Pie", true)
  salt = kitchen.add_product("Salt")
  expect kitchen.set_mark(pie, "Milk", :free) fails :not_a_product
  expect kitchen.add_ingredient(salt, pie) fails :not_a_recipe
}
