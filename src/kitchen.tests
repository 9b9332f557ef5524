test "a product starts blank, and a mark can be set and cleared" {
  var kitchen = Kitchen.new()
  butter = kitchen.add_product("  Butter ")
  expect kitchen.name(butter) == "Butter" and kitchen.foods[butter].mark("Milk") is none

  kitchen.set_mark(butter, "Milk", :contains)
  expect kitchen.foods[butter].mark("Milk") == :contains
  expect kitchen.foods[butter].mark("Eggs") is none

  kitchen.set_mark(butter, "Milk", none)
  expect kitchen.foods[butter].mark("Milk") is none
}

test "a name has to be printable, and unlike every other" {
  var kitchen = Kitchen.new()
  _ = kitchen.add_product("Crème fraîche")
  expect kitchen.add_product(" ") fails :blank_name
  expect kitchen.add_product("a\x1b[2Jb") fails :unprintable_name
  expect kitchen.add_product("CRÈME FRAÎCHE") fails :name_taken("Crème fraîche")
}

test "foods are listed by name, whatever their case" {
  var kitchen = Kitchen.new()
  for name in ["rice", "Salt", "Butter"] { _ = kitchen.add_product(name) }
  expect kitchen.listed(_ => true).map(id => kitchen.name(id)) == ["Butter", "rice", "Salt"]
}

test "a recipe can't include itself at any depth, or list an ingredient twice" {
  var kitchen = Kitchen.new()
  pie = kitchen.add_recipe("Pie", true)
  sauce = kitchen.add_recipe("Sauce", false)
  roux = kitchen.add_recipe("Roux", false)
  kitchen.add_ingredient(pie, sauce)
  kitchen.add_ingredient(sauce, roux)
  expect kitchen.add_ingredient(pie, pie) fails :includes_itself
  expect kitchen.add_ingredient(roux, pie) fails :includes_itself
  expect kitchen.add_ingredient(pie, sauce) fails :already_listed

  kitchen.add_ingredient(pie, roux)
  expect nesting.contents(kitchen, pie) == [pie, sauce, roux]
  kitchen.remove_ingredient(pie, sauce)
  expect nesting.contents(kitchen, pie) == [pie, roux]
}

test "only a product has marks, and only a recipe has ingredients" {
  var kitchen = Kitchen.new()
  pie = kitchen.add_recipe("Pie", true)
  salt = kitchen.add_product("Salt")
  expect kitchen.set_mark(pie, "Milk", :free) fails :not_a_product
  expect kitchen.add_ingredient(salt, pie) fails :not_a_recipe
}

const gaps: List<Text> = [" ", "  ", "\u{a0}", "\u{3000}", " \u{2009}", "\u{2800}", " \u{200b} "]

const invisibles: List<Text> = [
  "",
  "\u{200b}",
  "\u{200d}",
  "\u{ad}",
  "\u{feff}",
  "\u{2060}",
  "\u{fe0f}",
  "\u{3164}",
  "\u{fff9}",
]

// Three names that a cook can tell apart, each as its words. The é is an e and then an accent.
const wordings: List<List<Text>> = [["pure\u{301}e", "mix"], ["pure\u{301}emix"], ["puree", "mix"]]

type Wording = Int where 0 <= it < 3

// One of the ways to type a name that all read the same.
data Spelling { is_upper: Bool, is_composed: Bool, gap: u8, is_padded: Bool, hidden: [(u8, u8); 2] }

fn Spelling.of(self, words: [Text]) -> Text {
  gap = gaps[@gap % gaps.size]
  var name = words.join(gap)
  if @is_padded { name = "{gap}{name}{gap}" }
  if @is_upper { name = unicode.upper(name) }
  if @is_composed { name = unicode.nfc(name) }

  var pieces = name.char_list().map(char => "{char}")
  for (at, which) in @hidden {
    pieces.insert(at % (pieces.size + 1), invisibles[which % invisibles.size])
  }

  pieces.join("")
}

type Naming = product | recipe | renaming | allergen

fn give_name(edit kitchen: Kitchen, naming: Naming, name: Str) {
  match naming {
    :product => _ = kitchen.add_product(name)
    :recipe => _ = kitchen.add_recipe(name, true)
    :renaming => kitchen.rename(kitchen.add_product("Tin {kitchen.foods.size}"), name)
    :allergen => kitchen.add_allergen(name)
  }
}

test "a name is taken just when it reads like another, however either is typed" (
  first: (Naming, Wording, Spelling),
  second: (Naming, Wording, Spelling),
) {
  var kitchen = Kitchen.new()
  give_name(edit kitchen, first.0, first.2.of(wordings[first.1]))

  name = second.2.of(wordings[second.1])
  if first.1 == second.1 and (first.0 is :allergen) == (second.0 is :allergen) {
    expect give_name(edit kitchen, second.0, name) fails :name_taken(_)
  } else {
    give_name(edit kitchen, second.0, name)
  }

  expect kitchen.flaw() is none
}

test "a name with nothing visible is blank" (naming: Naming, spelling: Spelling) {
  var kitchen = Kitchen.new()
  expect give_name(edit kitchen, naming, spelling.of([])) fails :blank_name
}

test "a diner starts blank, and the rules for names apply among diners alone" {
  var kitchen = Kitchen.new()
  _ = kitchen.add_product("Rosemary")
  (rosemary, ann) = (kitchen.add_diner(" Rosemary "), kitchen.add_diner("ann Lee"))
  expect kitchen.diners[rosemary] == Diner { name: "Rosemary" }
  expect kitchen.add_diner("\u{200b}") fails :blank_name
  expect kitchen.add_diner("a\x1b[2Jb") fails :unprintable_name
  expect kitchen.add_diner("Ann  LEE") fails :name_taken("ann Lee")
  expect kitchen.rename_diner(ann, "rosemary") fails :name_taken("Rosemary")
  expect kitchen.diners_by_name() == [ann, rosemary]

  kitchen.rename_diner(ann, "Ann Lee")
  expect kitchen.diners[ann].name == "Ann Lee"
}

test "an allergen that someone avoids can't be dropped, and any other takes its marks with it" {
  var kitchen = Kitchen.new()
  (ann, bob) = (kitchen.add_diner("Ann"), kitchen.add_diner("Bob"))
  kitchen.set_stance(ann, "Celery", :can_eat)
  kitchen.set_stance(bob, "Celery", :avoids)
  expect kitchen.remove_allergen(0) fails :avoided_by("Bob")

  kitchen.set_stance(bob, "Celery", none)
  kitchen.remove_allergen(0)
  kitchen.add_allergen("Celery")
  expect kitchen.stance(ann, "Celery") is none
}

test "a diner's id isn't given out again after going back" {
  var kitchen = Kitchen.new()
  ann = kitchen.add_diner("Ann")
  kitchen.restore(Kitchen.new())
  expect kitchen.diners.is_empty() and kitchen.add_diner("Ann") != ann
}
