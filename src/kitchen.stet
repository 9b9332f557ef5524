// What the cook has recorded about the food and the diners. Every change goes through a method
// here.
import json { Json }
import unicode
import ./labels { LabelNumber }
import ./loops { has_no_loop }
import ./names
import ./nesting

part diners

// Stands for one food for good, whatever it's renamed to.
pub type Id = distinct Int

// What a product's label says about an allergen. There's no case for a blank, which is the absence
// of a mark.
pub type Mark = contains | may_contain | free

pub data Product { marks: Map<Text, Mark> = Map(), is_in_stock: Bool = true }

// A recipe's ingredients are products and other recipes. One that's on the menu is a dish.
pub data Recipe { ingredients: List<Id> = [], is_on_menu: Bool = false }
pub type Kind = product(Product) | recipe(Recipe)
pub data Food { name: Text, kind: Kind }

// An approval goes one way: oat drink for milk says nothing about milk for oat drink.
pub data Approval { original: Id, substitute: Id }

pub type Refusal =
  | blank_name
  | unprintable_name
  | name_taken(Text)
  | not_a_product
  | not_a_recipe
  | already_listed
  | includes_itself
  | used_in(Text)
  | on_labels(List<LabelNumber>)
  | unsafe_on_labels(List<LabelNumber>)
  | avoided_by(Text)
  | has_meals(List<LabelNumber>)
  | last_allergen
  | own_substitute

pub fn Refusal.message(self) -> Text {
  match self {
    :blank_name => "Type a name first."
    :unprintable_name => "That name has a character that can't be printed."
    :name_taken(name) => "There's already a \"{name}\"."
    :not_a_product => "That's a recipe. It follows from its ingredients, so change those."
    :not_a_recipe => "That's a product, and this only works on a recipe."
    :already_listed => "That's already listed."
    :includes_itself => "A recipe can't include itself, even through another recipe."
    :used_in(name) => "{name} still uses it. Take it out of there first."
    :on_labels(numbers) => "Can't delete it: {labels_are(numbers)} in use."
    :unsafe_on_labels(numbers) => "Can't drop it: {labels_are(numbers)} unsafe for it."
    :avoided_by(name) => "Can't drop it: {name} avoids it."
    :has_meals(numbers) => "Can't delete: their {labels_are(numbers)} in use."
    :last_allergen => "The table needs at least one allergen."
    :own_substitute => "A food can't be its own substitute."
  }
}

const max_labels_named = 5

fn labels_are(numbers: [LabelNumber]) -> Text {
  if numbers is [number] { return "label {number} is" }
  named = numbers.first_items(max_labels_named).map(number => "{number}")
  more = if numbers.size > named.size { " and {numbers.size - named.size} more" } else { "" }
  "labels {named.join(", ")}{more} are"
}

const usual_allergens: List<Text> = [
  "Celery", "Crustaceans", "Eggs", "Fish", "Gluten", "Lupin", "Milk", "Molluscs", "Mustard",
  "Peanuts", "Sesame", "Soya", "Sulphites", "Tree nuts",
]

pub type Kitchen {
  pub readonly allergens: List<Text>,
  pub readonly foods: Map<Id, Food> = Map(),
  pub readonly approvals: List<Approval> = [],
  next_id: Size = 1,
  pub readonly diners: Map<DinerId, Diner> = Map(),
  next_diner: Size = 1,
}
  claim @allergens.size > 0
  // A new food or diner never takes the place of another.
  claim every id, _ in @foods { Int(id) < @next_id }
  claim every id, _ in @diners { Int(id) < @next_diner }
  // No recipe lists an ingredient that the kitchen has forgotten.
  claim every _, food in @foods {
    every id in food.ingredients() { @foods.has(id) }
  }
  claim every pair in @approvals { @foods.has(pair.original) and @foods.has(pair.substitute) }
  // These three hold for a new kitchen and for one that has no `flaw`, and every change keeps them.
  claim every method except [restore] {
    if has_no_loop(old self) { has_no_loop(self) }
  }
  claim every method except [restore] {
    if has_no_stray_mark(old self) { has_no_stray_mark(self) }
  }
  claim every method except [restore] {
    if has_no_stray_stance(old self) { has_no_stray_stance(self) }
  }
  // A change that's refused changes nothing.
  claim every method {
    if fails { identical(self, old self) }
  }
  // Only the cook puts a mark in a cell, so nothing else can turn a blank or a warning into "free".
  claim every method except [set_mark, restore] { has_marks_of(old self, self) }
  // Nor does a mark go, except by the changes that are meant to take it away.
  claim every method except [set_mark, receive_delivery, remove_allergen, delete, restore] {
    has_marks_of(self, old self)
  }
  // The same goes for a diner's marks.
  claim every method except [set_stance, restore] { has_stances_of(old self, self) }
  claim every method except [set_stance, remove_allergen, delete_diner, restore] {
    has_stances_of(self, old self)
  }
  // Nothing else can hide a column, or approve a substitute.
  claim every method except [add_allergen, remove_allergen, restore] {
    @allergens == old @allergens
  }
  claim every method except [approve, restore] {
    every pair in @approvals { (old @approvals).has(pair) }
  }
  // An ingredient stays in its recipe until the cook takes it out, and so does a food in the
  // kitchen.
  claim every method except [remove_ingredient, exchange, delete, restore] {
    every id, food in old @foods {
      @foods.has(id) and every inner in food.ingredients() { @foods[id].ingredients().has(inner) }
    }
  }

pub Kitchen is Json

// Whether every mark is for a tracked allergen. Any other would be out of sight, and would come
// back to life with its allergen.
pub spec fn has_no_stray_mark(kitchen: Kitchen) -> Bool {
  every _, food in kitchen.foods {
    if food.kind is :product(product) {
      every allergen, _ in product.marks { kitchen.allergens.has(allergen) }
    }
  }
}

pub spec fn is_sound(kitchen: Kitchen) -> Bool {
  has_no_loop(kitchen) and has_no_stray_mark(kitchen) and has_no_stray_stance(kitchen)
}

// Whether each mark in `other` is in the same cell of `kitchen`.
pub spec fn has_marks_of(kitchen: Kitchen, other: Kitchen) -> Bool {
  every id, food in other.foods {
    if food.kind is :product(product) {
      every allergen, mark in product.marks {
        kitchen.foods.has(id) and kitchen.foods[id].mark(allergen) == mark
      }
    }
  }
}

// Whether the kitchens differ in nothing but what this one food is like.
pub spec fn differs_only_in(before: Kitchen, after: Kitchen, id: Id) -> Bool {
  after.allergens == before.allergens and after.approvals == before.approvals and every other: Id {
    other == id or identical(after.foods.get(other), before.foods.get(other))
  }
}

// Whether the kitchens have the same foods, of the same kinds and with the same ingredients.
pub spec fn has_same_recipes(before: Kitchen, after: Kitchen) -> Bool {
  (every id, _ in after.foods { before.foods.has(id) }) and every id, food in before.foods {
    after.foods.has(id)
      and after.foods[id].ingredients() == food.ingredients()
      and (after.foods[id].kind is :product(_)) == (food.kind is :product(_))
  }
}

pub fn Kitchen.new() -> Kitchen {
  claim is_sound(result)

  Kitchen { allergens: usual_allergens }
}

pub fn Food.mark(self, allergen: Str) -> Mark? {
  :product(product) = @kind else return none
  product.marks.get(allergen)
}

pub fn Food.ingredients(self) -> [Id] {
  :recipe(recipe) = @kind else return []
  recipe.ingredients
}

pub fn Food.is_dish(self) -> Bool { @kind is :recipe(recipe) and recipe.is_on_menu }

pub fn Food.is_out_of_stock(self) -> Bool { @kind is :product(product) and not product.is_in_stock }

pub fn Kitchen.name(self, id: Id) -> Str { @foods[id].name }

// There's only more than one in a kitchen that was saved when such twins were allowed.
pub fn Kitchen.named(self, name: Str) -> List<Id> {
  key = names.key(name)
  @foods.keys().filter(id => names.key(@name(id)) == key)
}

// Returns the food with this name, if there's just one.
pub fn Kitchen.find(self, name: Str) -> Id? {
  [id] = @named(name) else return none
  id
}

pub fn Kitchen.allergen_named(self, name: Str) -> Text? {
  key = names.key(name)
  @allergens.first_where(allergen => names.key(allergen) == key)
}

// Returns the foods that `is_wanted` accepts, in the order of their names.
pub fn Kitchen.listed(self, is_wanted: fn(Food) -> Bool) -> List<Id> {
  claim every id: Id { result.has(id) == (@foods.has(id) and is_wanted(@foods[id])) }

  var named = List<(Text, Id)>()
  for id, food in @foods {
    invariant every entry in named { @foods.has(entry.1) and is_wanted(@foods[entry.1]) }
    invariant every done, each in @foods {
      if not _rest.has(done) and is_wanted(each) {
        any entry in named { entry.1 == done }
      }
    }

    if is_wanted(food) { named.push((unicode.name_key(food.name), id)) }
  }

  named.sort_by(entry => entry.0[..])
  named.map(entry => entry.1)
}

fn clean_name(typed: Str) -> Text {
  name = unicode.trim(typed)
  if names.key(name).is_empty() { fail Refusal.blank_name }
  if name.chars.any(char => char.is_unsafe_to_print()) { fail Refusal.unprintable_name }
  name
}

fn Kitchen.add(edit self, typed_name: Str, take kind: Kind) -> Id {
  require not (kind is :recipe(recipe) and recipe.ingredients.size > 0)
  require not (kind is :product(product) and product.marks.size > 0)

  name = clean_name(typed_name)
  if @named(name).first() is some(other) { fail Refusal.name_taken(@name(other)) }

  id = Id(@next_id)
  @next_id += 1
  @foods[id] = Food { name, kind }
  id
}

pub fn Kitchen.add_product(edit self, typed_name: Str) -> Id {
  claim if succeeds {
    not (old @foods).has(result) and differs_only_in(old self, self, result)
  }

  // A new product starts with every allergen blank.
  claim if succeeds {
    @foods.has(result) and @foods[result].kind is :product(product) and product.marks.is_empty()
  }

  @add(typed_name, :product(Product {}))
}

pub fn Kitchen.add_recipe(edit self, typed_name: Str, is_on_menu: Bool) -> Id {
  claim if succeeds {
    not (old @foods).has(result) and differs_only_in(old self, self, result)
  }

  claim if succeeds {
    @foods.has(result) and identical(@foods[result].kind, :recipe(Recipe { is_on_menu }))
  }

  @add(typed_name, :recipe(Recipe { is_on_menu }))
}

pub fn Kitchen.rename(edit self, id: Id, typed_name: Str) {
  require @foods.has(id)
  claim differs_only_in(old self, self, id)
  claim @foods.has(id) and identical(@foods[id].kind, (old @foods)[id].kind)

  name = clean_name(typed_name)
  for other in @named(name) {
    if other != id { fail Refusal.name_taken(@name(other)) }
  }

  @foods[id].name = name
}

// Deleting an ingredient from under a recipe would take its allergens off the dish, so it's
// refused.
pub fn Kitchen.delete(edit self, id: Id) {
  claim fails == any _, food in old @foods { food.ingredients().has(id) }
  claim every other, food in old @foods { other == id or identical(@foods.get(other), food) }
  claim if succeeds { not @foods.has(id) }
  claim every other, _ in @foods { (old @foods).has(other) }
  claim every pair: Approval {
    if succeeds {
      @approvals.has(pair)
        == ((old @approvals).has(pair) and pair.original != id and pair.substitute != id)
    }
  }

  for _, food in @foods {
    if food.ingredients().has(id) { fail Refusal.used_in(food.name) }
  }

  @approvals.retain(pair => pair.original != id and pair.substitute != id)
  _ = @foods.swap_remove(id)
}

pub fn Kitchen.set_in_stock(edit self, id: Id, is_in_stock: Bool) {
  require @foods.has(id)
  claim fails == ((old @foods)[id].kind is :recipe(_))
  claim differs_only_in(old self, self, id)
  claim if succeeds {
    @foods.has(id) and @foods[id].is_out_of_stock() == not is_in_stock
  }

  :product(product) = edit @foods[id].kind else fail Refusal.not_a_product
  product.is_in_stock = is_in_stock
}

// This week's donation may be another brand, so last week's marks say nothing about it.
pub fn Kitchen.receive_delivery(edit self, id: Id) {
  require @foods.has(id)
  claim fails == ((old @foods)[id].kind is :recipe(_))
  claim differs_only_in(old self, self, id)
  claim if succeeds {
    @foods.has(id)
      and @foods[id].name == (old @foods)[id].name
      and @foods[id].kind is :product(product)
      and product.marks.is_empty()
      and product.is_in_stock
  }

  :product(product) = edit @foods[id].kind else fail Refusal.not_a_product
  product = Product {}
}

// Records what a product's label says, or with none, makes that cell blank.
pub fn Kitchen.set_mark(edit self, id: Id, allergen: Str, mark: Mark?) {
  require @foods.has(id), @allergens.has(allergen)
  claim fails == ((old @foods)[id].kind is :recipe(_))
  claim if succeeds { @foods.has(id) and @foods[id].mark(allergen) == mark }

  // No other product changes, and nothing else about this one.
  claim differs_only_in(old self, self, id)
  claim every other: Text {
    other == allergen or @foods[id].mark(other) == (old @foods)[id].mark(other)
  }

  claim @foods[id].name == (old @foods)[id].name
  claim @foods[id].is_out_of_stock() == (old @foods)[id].is_out_of_stock()

  :product(product) = edit @foods[id].kind else fail Refusal.not_a_product
  if mark is some(recorded) {
    product.marks[allergen] = recorded
  } else {
    _ = product.marks.swap_remove(allergen)
  }
}

pub fn Kitchen.set_on_menu(edit self, id: Id, is_on_menu: Bool) {
  require @foods.has(id)
  claim fails == ((old @foods)[id].kind is :product(_))
  claim differs_only_in(old self, self, id)
  claim if succeeds { @foods.has(id) and @foods[id].is_dish() == is_on_menu }

  :recipe(recipe) = edit @foods[id].kind else fail Refusal.not_a_recipe
  recipe.is_on_menu = is_on_menu
}

pub fn Kitchen.add_ingredient(edit self, id: Id, ingredient: Id) {
  require @foods.has(id), @foods.has(ingredient)
  claim fails
    == ((old @foods)[id].kind is :product(_)
      or (old @foods)[id].ingredients().has(ingredient)
      or nesting.goes_into(old self, ingredient, id))
  claim differs_only_in(old self, self, id)
  claim if succeeds {
    @foods[id].ingredients() == (old @foods)[id].ingredients() + [ingredient]
  }

  if nesting.contents(self, ingredient).has(id) { fail Refusal.includes_itself }
  :recipe(recipe) = edit @foods[id].kind else fail Refusal.not_a_recipe
  if recipe.ingredients.has(ingredient) { fail Refusal.already_listed }
  recipe.ingredients.push(ingredient)
  proof loops.checked_gain_no_loop(old self, self, id, ingredient)
}

pub fn Kitchen.remove_ingredient(edit self, id: Id, ingredient: Id) {
  require @foods.has(id)
  claim fails == ((old @foods)[id].kind is :product(_))
  claim differs_only_in(old self, self, id)
  claim @foods.has(id) and every inner: Id {
    @foods[id].ingredients().has(inner)
      == (inner != ingredient and (old @foods)[id].ingredients().has(inner))
  }

  :recipe(recipe) = edit @foods[id].kind else fail Refusal.not_a_recipe
  recipe.ingredients.retain(listed => listed != ingredient)
}

// Whether `after` is `before` with one ingredient of one recipe exchanged for another.
pub spec fn is_exchange(
  before: Kitchen,
  after: Kitchen,
  id: Id,
  original: Id,
  substitute: Id,
) -> Bool {
  before.foods.has(id)
    and after.foods.has(id)
    and (every other: Id {
      other == id or identical(after.foods.get(other), before.foods.get(other))
    })
    and before.foods[id].kind is :recipe(was)
    and after.foods[id].kind is :recipe(now)
    and was.ingredients.has(original)
    and every inner: Id {
      now.ingredients.has(inner)
        == (inner == substitute or (inner != original and was.ingredients.has(inner)))
    }
}

// If the recipe has the substitute already, this just takes the original out.
pub fn Kitchen.exchange(edit self, id: Id, original: Id, substitute: Id) {
  require @foods.has(id), @foods.has(substitute), @foods[id].ingredients().has(original)
  claim fails == (original == substitute or nesting.goes_into(old self, substitute, id))
  claim differs_only_in(old self, self, id)
  claim if succeeds { is_exchange(old self, self, id, original, substitute) }

  if original == substitute { fail Refusal.own_substitute }
  if nesting.contents(self, substitute).has(id) { fail Refusal.includes_itself }
  :recipe(recipe) = edit @foods[id].kind else fail Refusal.not_a_recipe
  recipe.ingredients.retain(listed => listed != original)
  recipe.ingredients.push_unique(substitute)
  proof loops.checked_gain_no_loop(old self, self, id, substitute)
}

pub fn Kitchen.approve(edit self, original: Id, substitute: Id) {
  require @foods.has(original), @foods.has(substitute)
  claim fails == (original == substitute or (old @approvals).has(Approval { original, substitute }))
  claim if succeeds {
    @approvals == old @approvals + [Approval { original, substitute }]
  }

  if original == substitute { fail Refusal.own_substitute }
  if @approvals.has(Approval { original, substitute }) { fail Refusal.already_listed }
  @approvals.push(Approval { original, substitute })
}

pub fn Kitchen.withdraw_approval(edit self, original: Id, substitute: Id) {
  claim every pair: Approval {
    @approvals.has(pair)
      == ((old @approvals).has(pair) and pair != Approval { original, substitute })
  }

  @approvals.retain(pair => pair != Approval { original, substitute })
}

// Adds a column to the table, which is blank for every product and diner.
pub fn Kitchen.add_allergen(edit self, typed_name: Str) {
  claim if succeeds {
    @allergens.size == old @allergens.size + 1 and (old @allergens).is_prefix_of(@allergens)
  }

  claim if succeeds and has_no_stray_mark(old self) {
    every _, food in @foods { food.mark(@allergens[@allergens.size - 1]) is none }
  }

  claim if succeeds and has_no_stray_stance(old self) {
    every id, _ in @diners { @stance(id, @allergens[@allergens.size - 1]) is none }
  }

  name = clean_name(typed_name)
  if @allergen_named(name) is some(taken) { fail Refusal.name_taken(taken) }
  @allergens.push(name)
}

// The column's marks go with it. Nobody would keep them up to date, so they mustn't come back.
pub fn Kitchen.remove_allergen(edit self, column: Size) {
  require column < @allergens.size
  claim fails == (old @allergens.size == 1 or (old self).is_avoided((old @allergens)[column]))
  claim if succeeds { @allergens == (old @allergens).without(column) }
  claim every id, food in old @foods {
    @foods.has(id) and every allergen: Text {
      is_dropped = succeeds and allergen == (old @allergens)[column]
      @foods[id].mark(allergen) == if is_dropped { none } else { food.mark(allergen) }
    }
  }

  claim has_same_recipes(old self, self)
  claim every id, diner in old @diners {
    @diners.has(id) and every allergen: Text {
      is_dropped = succeeds and allergen == (old @allergens)[column]
      @stance(id, allergen) == if is_dropped { none } else { diner.marks.get(allergen) }
    }
  }

  if @allergens.size == 1 { fail Refusal.last_allergen }
  for _, diner in @diners {
    if diner.marks.get(@allergens[column]) == :avoids { fail Refusal.avoided_by(diner.name) }
  }

  allergen = @allergens.remove(column)
  @diners = without_marks(@diners, allergen)
  ids = @foods.keys()
  for at, id in ids {
    invariant every each, food in old @foods {
      @foods.has(each) and every other: Text {
        is_dropped = other == allergen and ids[..at].has(each)
        @foods[each].mark(other) == if is_dropped { none } else { food.mark(other) }
      }
    }

    invariant has_same_recipes(old self, self)
    invariant has_marks_of(old self, self)

    if edit @foods[id].kind is :product(product) { _ = product.marks.swap_remove(allergen) }
  }
}

// Goes back to an earlier kitchen. Ids that were given out since then are never given out again.
pub fn Kitchen.restore(edit self, earlier: Kitchen) {
  claim identical(@foods, earlier.foods) and identical(@diners, earlier.diners)
  claim @allergens == earlier.allergens and @approvals == earlier.approvals
  claim every id: Id {
    if (old self).has_issued(id) { @has_issued(id) }
  }

  claim every id: DinerId {
    if (old self).has_issued_diner(id) { @has_issued_diner(id) }
  }

  claim if is_sound(earlier) { is_sound(self) }

  self = Kitchen {
    ..earlier,
    next_id: max(@next_id, earlier.next_id),
    next_diner: max(@next_diner, earlier.next_diner),
  }
}

// Whether this id was ever given to a food, even one that has been deleted since.
pub fn Kitchen.has_issued(self, id: Id) -> Bool { Int(id) < @next_id }

// The methods above can't make these mistakes, but someone who edits the saved file can. Reading a
// Kitchen tests its claims too. Names aren't compared by `names.key` here, since earlier versions
// saved twins that differ in their spaces or invisible characters, and those have to open.
pub fn Kitchen.flaw(self) -> Text? {
  claim if result is none { is_sound(self) }

  if Set.of(@allergens.map(name => unicode.name_key(name))).size < @allergens.size {
    return "an allergen is listed twice"
  }

  var keys = Set<Text>()
  for id, food in @foods {
    if not keys.add(unicode.name_key(food.name)) { return "two foods are named {food.name}" }
    if food.ingredients().any(inner => nesting.contents(self, inner).has(id)) {
      return "{food.name} includes itself"
    }

    :product(product) = food.kind else continue
    for allergen, _ in product.marks {
      if not @allergens.has(allergen) {
        return "{food.name} is marked for {allergen}, which isn't tracked"
      }
    }
  }

  if @approvals.any(pair => pair.original == pair.substitute) {
    return "a food is its own substitute"
  }

  @diners_flaw()
}
