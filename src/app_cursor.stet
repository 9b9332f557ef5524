// Where the cook is, and how the cursor keeps to what it has selected.
part of app

pub type Page =
  | menu
  | recipes
  | pantry
  | labels
  | diners
  | recipe(Id)
  | trace(Id)
  | approved(Id)
  | suggestions(id: Id, within: Id?)
  | diner(DinerId)
  | eaters(Id)
  | label(LabelNumber)
  | calls

// A page, its selected row and its selected allergen.
pub data Place { page: Page, row: Size = 0, column: Size = 0 }

// What a row of a page stands for.
pub type Entry = food(Id) | label(LabelNumber) | diner(DinerId) | meal(Serving)

// A place to come back to. Rows and columns move as the kitchen changes, so this also has what was
// selected there.
pub data Bookmark { place: Place, allergen: Text, entry: Entry? }

// The rows of the page. A food is listed above its own ingredients or substitutes. The views of a
// trace and of suggestions work out their own rows, so there the cursor only keeps its position.
pub fn App.entries(self) -> List<Entry> {
  match @place.page {
    :menu => food_entries(@kitchen.listed(food => food.is_dish()))
    :recipes => food_entries(@kitchen.listed(food => food.kind is :recipe(_)))
    :pantry => food_entries(@kitchen.listed(food => food.kind is :product(_)))
    :recipe(id) => food_entries([id]) + food_entries(@kitchen.foods[id].ingredients())
    :approved(id) => food_entries([id])
      + @kitchen.approvals
        .filter(pair => pair.original == id)
        .map(pair => Entry.food(pair.substitute))
    :labels => @reviews.map(review => Entry.label(review.number))
    :diners => diner_entries(@kitchen.diners_by_name())
    :diner(diner) => food_entries(@kitchen.listed(food => food.is_dish()))
      + @meal_entries(serving => serving.diner == diner)
    :eaters(dish) => diner_entries(verdicts.ranked(@kitchen, dish))
    :label(number) => diner_entries(verdicts.ranked(@kitchen, @label(number).dish))
      + @meal_entries(serving => serving.label == number)
    :calls => meals.by_urgency(@calls).map(serving => Entry.meal(serving))
    :trace(_) | :suggestions(_, _) => []
  }
}

fn food_entries(ids: [Id]) -> List<Entry> { ids.map(id => Entry.food(id)) }

fn diner_entries(ids: [DinerId]) -> List<Entry> { ids.map(id => Entry.diner(id)) }

fn App.meal_entries(self, is_wanted: fn(Serving) -> Bool) -> List<Entry> {
  meals.newest_first(@meals.keys().filter(is_wanted)).map(serving => Entry.meal(serving))
}

pub fn App.allergen(self) -> Str { @kitchen.allergens[@place.column] }

fn App.select(edit self, entry: Entry) {
  if @entries().find(entry) is some(row) { @place.row = row }
}

fn App.bookmark(self) -> Bookmark {
  Bookmark { place: @place, allergen: @allergen(), entry: @entries().get(@place.row) }
}

// Where what was selected is gone, the cursor keeps its position.
fn App.return_to(edit self, bookmark: Bookmark) {
  column = @kitchen.allergens.find(bookmark.allergen)
    else min(bookmark.place.column, @kitchen.allergens.size - 1)
  @place = Place { ..bookmark.place, column }
  if bookmark.entry is some(entry) { @select(entry) }
}

pub fn App.move_left(edit self) {
  if @place.column > 0 { @place.column -= 1 }
}

pub fn App.move_right(edit self) {
  if @place.column + 1 < @kitchen.allergens.size { @place.column += 1 }
}

pub fn App.switch_to(edit self, page: Page) {
  @trail.clear()
  @place = Place { page, column: @place.column }
}

pub fn App.visit(edit self, page: Page) {
  @trail.push(@bookmark())
  @place = Place { page, column: @place.column }
}

pub fn App.go_back(edit self) {
  if @trail.pop() is some(earlier) { @return_to(earlier) }
}

// Goes to where this food can be changed: a recipe's own page, or a product's row in the pantry.
pub fn App.open(edit self, id: Id) {
  page: Page = if @kitchen.foods[id].kind is :recipe(_) { :recipe(id) } else { :pantry }
  if page != @place.page { @visit(page) }
  @select(:food(id))
}

fn Page.is_lost(self, now: Kitchen) -> Bool {
  match self {
    :menu | :recipes | :pantry | :labels | :diners | :label(_) | :calls => false
    :recipe(id) | :trace(id) | :approved(id) | :suggestions(id, _) | :eaters(id) =>
      not now.foods.has(id)
    :diner(id) => not now.diners.has(id)
  }
}
