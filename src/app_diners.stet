// What the cook can do to diners.
part of app

// A row of one of the pages about diners.
pub type Entry = diner(DinerId) | dish(Id)

// The rows of the page, if it's about diners.
pub fn App.entries(self) -> List<Entry> {
  match @place.page {
    :diners => @kitchen.diners_by_name().map(id => Entry.diner(id))
    :diner(_) => @kitchen.listed(food => food.is_dish()).map(id => Entry.dish(id))
    :eaters(dish) => verdicts.ranked(@kitchen, dish).map(id => Entry.diner(id))
    else => []
  }
}

fn App.select_entry(edit self, entry: Entry) {
  if @entries().find(entry) is some(row) { @place.row = row }
}

pub fn App.diner_name(self, id: DinerId) -> Str { @kitchen.diners[id].name }

// As with a product, one e too many in a run of them would wipe out a warning.
pub fn App.mark_diner(edit self, id: DinerId, stance: Stance?) {
  require @place.column < @kitchen.allergens.size
  claim if stance == :can_eat and (old @kitchen).stance(id, (old self).allergen()) == :avoids {
    identical(@kitchen, old @kitchen)
  }

  if stance == :can_eat and @kitchen.stance(id, @allergen()) == :avoids {
    return @open_dialog(:confirm(:call_edible(id)))
  }

  @record_stance(id, stance)
}

fn App.record_stance(edit self, id: DinerId, stance: Stance?) {
  allergen: Text = @allergen()
  words = match stance {
    some(:avoids) => "avoids"
    some(:can_eat) => "can eat"
    none => "is blank for"
  }

  description = "{@diner_name(id)} {words} {allergen}."

  // allow(slow-guard): it searches the list of allergens.
  if @change(description, (edit changed) => changed.set_stance(id, allergen, stance)) {
    @move_right()
  }
}

pub fn App.start_renaming_diner(edit self, id: DinerId) {
  @open_dialog(:name(:rename_diner(id)))
  @typed = @diner_name(id)
}

pub fn App.start_changing_phone(edit self, id: DinerId) {
  @open_dialog(:name(:phone(id)))
  @typed = @kitchen.diners[id].phone
}

fn App.delete_diner(edit self, id: DinerId) {
  _ = @change("Deleted {@diner_name(id)}.", (edit changed) => changed.delete_diner(id))
}
