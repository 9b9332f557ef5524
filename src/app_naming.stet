// The box that takes a name.
part of app

// What a name or a phone number that's being typed is for.
pub type Naming =
  | new_product
  | new_dish
  | new_recipe
  | rename(Id)
  | new_allergen
  | new_diner
  | rename_diner(DinerId)
  | phone(DinerId)

pub fn App.start_renaming(edit self, id: Id) {
  @open_dialog(:name(:rename(id)))
  @typed = @kitchen.name(id)
}

pub fn App.start_renaming_diner(edit self, id: DinerId) {
  @open_dialog(:name(:rename_diner(id)))
  @typed = @diner_name(id)
}

// A name that's refused stays in its dialog, to be corrected.
pub fn App.submit_name(edit self, naming: Naming) {
  name: Text = unicode.trim(@typed)
  added = "Added {name}."
  is_done = match naming {
    :new_product => @change(added, (edit changed) => _ = changed.add_product(name))
    :new_dish => @change(added, (edit changed) => _ = changed.add_recipe(name, is_on_menu: true))
    :new_recipe => @change(added, (edit changed) => _ = changed.add_recipe(name, is_on_menu: false))
    :new_allergen => @change(added, (edit changed) => changed.add_allergen(name))
    :rename(id) => @change("Renamed {@kitchen.name(id)} to {name}.", (edit changed) => {
      changed.rename(id, name)
    })
    :new_diner => @change(added, (edit changed) => _ = changed.add_diner(name))
    :rename_diner(id) => @change("Renamed {@diner_name(id)} to {name}.", (edit changed) => {
      changed.rename_diner(id, name)
    })
    :phone(id) => @change("Changed the phone number of {@diner_name(id)}.", (edit changed) => {
      changed.set_phone(id, name)
    })
  }

  if not is_done { return }

  @dialog = none
  if naming is :new_allergen {
    @place.column = @kitchen.allergens.size - 1
    return
  }

  if naming is :rename(_) | :rename_diner(_) | :phone(_) { return }
  if naming is :new_diner {
    @select_entry(:diner(@kitchen.diner_named(name) else panic("they were just named")))
    @place.column = 0
    return
  }

  added_food = @kitchen.find(name) else panic("it was just named")
  @select(added_food)
  @place.column = 0
  @open(added_food)
}
