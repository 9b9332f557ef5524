// The state of the interface, and what the cook can do to it. There are no ports here.
import unicode
import ./kitchen { Id, Kitchen, Mark, Refusal }

pub type Page = menu | recipes | pantry | recipe(Id) | trace(Id)

// A page, its selected row and its selected allergen.
pub data Place { page: Page, row: Size = 0, column: Size = 0 }

// What a name that's being typed is for.
pub type Naming = new_product | new_dish | new_recipe

// What a food that's being picked is for.
pub type Picking = ingredient(Id) | search

pub type Choice = existing(Id) | new_product

pub type Dialog = name(Naming) | pick(Picking)

pub data App {
  kitchen: Frozen<Kitchen>,
  place: Place,
  // The places that Esc goes back through, with the latest last.
  trail: List<Place> = [],
  dialog: Dialog? = none,
  typed: Text = "",
  picked: Size = 0,
  // What the last key did, or why it did nothing.
  notice: Text = "",
}

pub fn App.new(take kitchen: Kitchen) -> App {
  page: Page = if kitchen.foods.is_empty() { :pantry } else { :menu }
  App { kitchen: Frozen.of(kitchen), place: Place { page } }
}

// The foods in the page's table, if it has one. A recipe is listed above its own ingredients.
pub fn App.rows(self) -> List<Id> {
  match @place.page {
    :menu => @kitchen.listed(food => food.is_dish())
    :recipes => @kitchen.listed(food => food.kind is :recipe(_))
    :pantry => @kitchen.listed(food => food.kind is :product(_))
    :recipe(id) => {
      var ids: List<Id> = [id]
      ids.extend(@kitchen.foods[id].ingredients())
      ids
    }
    :trace(_) => []
  }
}

pub fn App.allergen(self) -> Str { @kitchen.allergens[@place.column] }

fn App.select(edit self, id: Id) {
  if @rows().find(id) is some(row) { @place.row = row }
}

pub fn App.move_left(edit self) {
  if @place.column > 0 { @place.column -= 1 }
}

pub fn App.move_right(edit self) {
  if @place.column + 1 < @kitchen.allergens.size { @place.column += 1 }
}

pub fn App.switch_to(edit self, page: Page) {
  @trail.clear()
  @place = Place { page, column: @place.column }
}

pub fn App.visit(edit self, page: Page) {
  @trail.push(@place)
  @place = Place { page, column: @place.column }
}

pub fn App.go_back(edit self) {
  if @trail.pop() is some(earlier) { @place = earlier }
}

// Goes to where this food can be changed: a recipe's own page, or a product's row in the pantry.
pub fn App.open(edit self, id: Id) {
  page: Page = if @kitchen.foods[id].kind is :recipe(_) { :recipe(id) } else { :pantry }
  if page != @place.page { @visit(page) }
  @select(id)
}

pub fn App.open_dialog(edit self, take dialog: Dialog) {
  @dialog = dialog
  @typed.clear()
  @picked = 0
}

// Asks for one more of whatever the page lists.
pub fn App.start_adding(edit self) {
  match @place.page {
    :menu => @open_dialog(:name(:new_dish))
    :recipes => @open_dialog(:name(:new_recipe))
    :pantry => @open_dialog(:name(:new_product))
    :recipe(id) => @open_dialog(:pick(:ingredient(id)))
    else => {}
  }
}

// Every change to the kitchen goes through here. Returns false, with the reason as the notice, if
// the kitchen refuses it.
fn App.change(edit self, take description: Text, apply: fn(edit Kitchen) fails Refusal) -> Bool {
  var changed: Kitchen = copy @kitchen
  apply(edit changed) catch refusal {
    @notice = refusal.message()
    return false
  }

  @kitchen = Frozen.of(changed)
  @notice = description
  true
}

// Marks the selected cell and moves on to the next, so that a label can be typed in one run.
pub fn App.mark(edit self, id: Id, mark: Mark?) {
  allergen: Text = @allergen()
  words = match mark {
    some(:contains) => "contains"
    some(:may_contain) => "may contain"
    some(:free) => "is free of"
    none => "is unknown for"
  }

  description = "{@kitchen.name(id)} {words} {allergen}."
  if @change(description, (edit changed) => changed.set_mark(id, allergen, mark)) { @move_right() }
}

pub fn App.toggle_menu(edit self, id: Id) {
  is_on = not @kitchen.foods[id].is_dish()
  description = "{@kitchen.name(id)} is {if is_on { "on" } else { "off" }} the menu."
  _ = @change(description, (edit changed) => changed.set_on_menu(id, is_on))
}

pub fn App.remove_ingredient(edit self, recipe: Id, id: Id) {
  description = "Took {@kitchen.name(id)} out of {@kitchen.name(recipe)}."
  _ = @change(description, (edit changed) => changed.remove_ingredient(recipe, id))
}

// A name that's refused stays in its dialog, to be corrected.
pub fn App.submit_name(edit self, naming: Naming) {
  name: Text = unicode.trim(@typed)
  is_added = @change("Added {name}.", (edit changed) => {
    _ = match naming {
      :new_product => changed.add_product(name)
      :new_dish => changed.add_recipe(name, is_on_menu: true)
      :new_recipe => changed.add_recipe(name, is_on_menu: false)
    }
  })

  if not is_added { return }

  id = @kitchen.find(name) else panic("it was just named")
  @dialog = none
  @place.column = 0
  @select(id)
  @open(id)
}

// The foods whose names have the typed text. Those that start with it come first, so that a whole
// name and Enter picks that food, and not "Almond milk" for "Milk".
pub fn App.choices(self, picking: Picking) -> List<Choice> {
  key = unicode.name_key(@typed)
  var ids = @kitchen.listed(food => unicode.name_key(food.name).contains(key))
  ids.sort_by(id => not unicode.name_key(@kitchen.name(id)).starts_with(key))

  var found = ids.map(id => Choice.existing(id))
  if picking is not :search and not key.is_empty() and @kitchen.find(@typed) is none {
    found.push(:new_product)
  }

  found
}

pub fn App.submit_choice(edit self, picking: Picking) {
  choice = @choices(picking).get(@picked) else return
  name: Text = match choice {
    :existing(id) => @kitchen.name(id)
    :new_product => unicode.trim(@typed)
  }

  is_done = match picking {
    :search => true
    :ingredient(recipe) => @change("Added {name} to {@kitchen.name(recipe)}.", (edit changed) => {
      id = changed.find(name) else changed.add_product(name)
      changed.add_ingredient(recipe, id)
    })
  }

  if not is_done { return }

  id = @kitchen.find(name) else panic("it was just picked")
  @dialog = none
  if picking is :search { @open(id) } else { @select(id) }
}
