test "a product starts blank, and a mark can be set and cleared" {
  var kitchen = Kitchen.new()
  butter = kitchen.add_product("  Butter ")
  expect kitchen.name(butter) == "Butter" and kitchen.foods[butter].mark("Milk") is none

  kitchen.set_mark(butter, "Milk", :contains)
  expect kitchen.foods[butter].mark("Milk") == :contains
  expect kitchen.foods[butter].mark("Eggs") is none

  kitchen.set_mark(butter, "Milk", none)
  expect kitchen.foods[butter].mark("Milk") is none
}

test "a name has to be printable, and unlike every other" {
  var kitchen = Kitchen.new()
  _ = kitchen.add_product("Crème fraîche")
  expect kitchen.add_product(" ") fails :blank_name
  expect kitchen.add_product("a\x1b[2Jb") fails :unprintable_name
  expect kitchen.add_product("CRÈME FRAÎCHE") fails :name_taken("Crème fraîche")
}

test "foods are listed by name, whatever their case" {
  var kitchen = Kitchen.new()
  for name in ["rice", "Salt", "Butter"] { _ = kitchen.add_product(name) }
  expect kitchen.listed(_ => true).map(id => kitchen.name(id)) == ["Butter", "rice", "Salt"]
}
