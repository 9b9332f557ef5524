// The box that takes a name.
part of app

// What the name that's being typed is for.
pub type Naming =
  | new_product
  | new_dish
  | new_recipe
  | rename(Id)
  | new_allergen
  | new_diner
  | rename_diner(DinerId)

pub fn App.start_renaming(edit self, id: Id) {
  @open_dialog(:name(:rename(id)))
  @typed = @kitchen.name(id)
}

pub fn App.start_renaming_diner(edit self, id: DinerId) {
  @open_dialog(:name(:rename_diner(id)))
  @typed = @diner_name(id)
}

// A name that's refused stays in its dialog, to be corrected.
pub fn App.submit_name(edit self, naming: Naming) {
  name: Text = unicode.trim(@typed)
  is_done = match naming {
    :new_product => @add_food(name, (edit changed) => changed.add_product(name))
    :new_dish => @add_food(name, (edit changed) => changed.add_recipe(name, is_on_menu: true))
    :new_recipe => @add_food(name, (edit changed) => changed.add_recipe(name, is_on_menu: false))
    :rename(id) => @change("Renamed {@kitchen.name(id)} to {name}.", (edit changed) => {
      changed.rename(id, name)
    })
    :new_allergen => @add_allergen(name)
    :new_diner => @add_diner(name)
    :rename_diner(id) => @change("Renamed {@diner_name(id)} to {name}.", (edit changed) => {
      changed.rename_diner(id, name)
    })
  }

  if is_done { @dialog = none }
}

// A new food is opened, ready for its marks or its ingredients. Esc comes back to its row.
fn App.add_food(edit self, name: Str, add: fn(edit Kitchen) -> Id fails Refusal) -> Bool {
  if not @change("Added {name}.", (edit changed) => _ = add(edit changed)) { return false }
  id = @kitchen.find(name) else panic("it was just named")
  @select(:food(id))
  @place.column = 0
  @open(id)
  true
}

fn App.add_allergen(edit self, name: Str) -> Bool {
  if not @change("Added {name}.", (edit changed) => changed.add_allergen(name)) { return false }
  @place.column = @kitchen.allergens.size - 1
  true
}

fn App.add_diner(edit self, name: Str) -> Bool {
  if not @change("Added {name}.", (edit changed) => _ = changed.add_diner(name)) { return false }
  @select(:diner(@kitchen.diner_named(name) else panic("they were just named")))
  @place.column = 0
  true
}
