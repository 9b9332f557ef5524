// Where the cook is, and how the cursor keeps to what it has selected.
part of app

pub type Page =
  | menu
  | recipes
  | pantry
  | labels
  | diners
  | recipe(Id)
  | trace(Id)
  | approved(Id)
  | suggestions(id: Id, within: Id?)
  | diner(DinerId)
  | eaters(Id)
  | label(LabelNumber)
  | calls

// A page, its selected row and its selected allergen.
pub data Place { page: Page, row: Size = 0, column: Size = 0 }

// A place to come back to. Rows and columns move as the kitchen changes, so this also has what was
// selected there: the allergen, and a food, an entry or a label.
pub data Bookmark { place: Place, allergen: Text, food: Id?, entry: Entry?, label: LabelNumber? }

// The foods in the page's table, if it has one. A food is listed above its own ingredients or
// substitutes.
pub fn App.rows(self) -> List<Id> {
  match @place.page {
    :menu => @kitchen.listed(food => food.is_dish())
    :recipes => @kitchen.listed(food => food.kind is :recipe(_))
    :pantry => @kitchen.listed(food => food.kind is :product(_))
    :recipe(id) => {
      var ids: List<Id> = [id]
      ids.extend(@kitchen.foods[id].ingredients())
      ids
    }
    :approved(id) => {
      var ids: List<Id> = [id]
      for pair in @kitchen.approvals {
        if pair.original == id { ids.push(pair.substitute) }
      }

      ids
    }
    :labels | :trace(_) | :suggestions(_, _) => []
    :diners | :diner(_) | :eaters(_) | :label(_) | :calls => []
  }
}

pub fn App.allergen(self) -> Str { @kitchen.allergens[@place.column] }

fn App.select(edit self, id: Id) {
  if @rows().find(id) is some(row) { @place.row = row }
}

fn App.bookmark(self) -> Bookmark {
  label: LabelNumber? = if @place.page is :labels { @reviews.get(@place.row)?.number } else { none }
  Bookmark {
    place: @place,
    allergen: @allergen(),
    food: @rows().get(@place.row),
    entry: @entries().get(@place.row),
    label,
  }
}

// Where what was selected is gone, the cursor keeps its position.
fn App.return_to(edit self, bookmark: Bookmark) {
  column = @kitchen.allergens.find(bookmark.allergen)
    else min(bookmark.place.column, @kitchen.allergens.size - 1)
  @place = Place { ..bookmark.place, column }
  if bookmark.food is some(id) { @select(id) }
  if bookmark.entry is some(entry) { @select_entry(entry) }
  if @reviews.find_where(review => review.number == bookmark.label) is some(row) {
    @place.row = row
  }
}

pub fn App.move_left(edit self) {
  if @place.column > 0 { @place.column -= 1 }
}

pub fn App.move_right(edit self) {
  if @place.column + 1 < @kitchen.allergens.size { @place.column += 1 }
}

pub fn App.switch_to(edit self, page: Page) {
  @trail.clear()
  @place = Place { page, column: @place.column }
}

pub fn App.visit(edit self, page: Page) {
  @trail.push(@bookmark())
  @place = Place { page, column: @place.column }
}

pub fn App.go_back(edit self) {
  if @trail.pop() is some(earlier) { @return_to(earlier) }
}

// Goes to where this food can be changed: a recipe's own page, or a product's row in the pantry.
pub fn App.open(edit self, id: Id) {
  page: Page = if @kitchen.foods[id].kind is :recipe(_) { :recipe(id) } else { :pantry }
  if page != @place.page { @visit(page) }
  @select(id)
}

fn Page.is_lost(self, now: Kitchen) -> Bool {
  match self {
    :menu | :recipes | :pantry | :labels | :diners | :label(_) | :calls => false
    :recipe(id) | :trace(id) | :approved(id) | :suggestions(id, _) | :eaters(id) =>
      not now.foods.has(id)
    :diner(id) => not now.diners.has(id)
  }
}
