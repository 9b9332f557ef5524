// What the cook can do to foods and allergens.
part of app

// One f too many in a run of them would wipe out a warning, so that takes a second key.
pub fn App.mark(edit self, id: Id, mark: Mark?) {
  require @kitchen.foods.has(id), @place.column < @kitchen.allergens.size
  claim if mark == :free
      and (old @kitchen).foods[id].mark((old self).allergen()) is some(:contains | :may_contain) {
    identical(@kitchen, old @kitchen)
  }

  is_warning = @kitchen.foods[id].mark(@allergen()) is some(:contains | :may_contain)
  if is_warning and mark == :free { return @ask(:call_free(id)) }
  @record_mark(id, mark)
}

// Marks the selected cell and moves on to the next, so that a label can be typed in one run.
pub fn App.record_mark(edit self, id: Id, mark: Mark?) {
  allergen: Text = @allergen()
  words = match mark {
    some(:contains) => "contains"
    some(:may_contain) => "may contain"
    some(:free) => "is free of"
    none => "is unknown for"
  }

  description = "{@kitchen.name(id)} {words} {allergen}."

  // allow(slow-guard): it searches the list of allergens.
  if @change(description, (edit changed) => changed.set_mark(id, allergen, mark)) { @move_right() }
}

pub fn App.toggle_menu(edit self, id: Id) {
  is_on = not @kitchen.foods[id].is_dish()
  description = "{@kitchen.name(id)} is {if is_on { "on" } else { "off" }} the menu."
  _ = @change(description, (edit changed) => changed.set_on_menu(id, is_on))
}

pub fn App.toggle_stock(edit self, id: Id) {
  is_back = @kitchen.foods[id].is_out_of_stock()
  news = if is_back { "back in stock. If its label has changed, press n" } else { "out of stock" }
  _ = @change("{@kitchen.name(id)} is {news}.", (edit changed) => changed.set_in_stock(id, is_back))
}

pub fn App.receive_delivery(edit self, id: Id) {
  description = "New delivery of {@kitchen.name(id)}. It's unknown until you type in its label."
  if @change(description, (edit changed) => changed.receive_delivery(id)) { @place.column = 0 }
}

pub fn App.delete(edit self, id: Id) {
  claim keeps_warnings(@labels, old @kitchen, @kitchen)
  spec is_needed = (any label in old @labels {
    not label.is_withdrawn and (label.dish == id or label.was_printed_with(id))
  }) or any _, food in (old @kitchen).foods { food.ingredients().has(id) }

  claim if is_needed { identical(@kitchen, old @kitchen) } else { not @kitchen.foods.has(id) }

  numbers = @labels_in_use(label => label.dish == id or label.was_printed_with(id))
  is_done = @change("Deleted {@kitchen.name(id)}.", (edit changed) => {
    if not numbers.is_empty() { fail Refusal.on_labels(numbers) }
    changed.delete(id)
  })

  if is_done {
    proof labels.deleting_keeps_warnings(@labels, old @kitchen, @kitchen, id)
  }
}

pub fn App.remove_allergen(edit self) {
  require @place.column < @kitchen.allergens.size
  claim keeps_warnings(@labels, old @kitchen, @kitchen)
  spec is_needed = (old @kitchen).allergens.size == 1
    or (old @kitchen).is_avoided((old self).allergen())
    or any label in old @labels {
      not label.is_withdrawn and label.is_unsafe_for(old @kitchen, (old self).allergen())
    }

  claim if is_needed {
    identical(@kitchen, old @kitchen)
  } else {
    @kitchen.allergens == (old @kitchen).allergens.without(old @place.column)
  }

  column = @place.column
  numbers = @labels_in_use(label => label.is_unsafe_for(@kitchen, @allergen()))
  is_done = @change("Removed {@allergen()}.", (edit changed) => {
    if not numbers.is_empty() { fail Refusal.unsafe_on_labels(numbers) }
    changed.remove_allergen(column)
  })

  if is_done {
    proof labels.dropping_keeps_warnings(@labels, old @kitchen, @kitchen, (old self).allergen())
  }
}

pub fn App.remove_ingredient(edit self, recipe: Id, id: Id) {
  description = "Took {@kitchen.name(id)} out of {@kitchen.name(recipe)}."
  _ = @change(description, (edit changed) => changed.remove_ingredient(recipe, id))
}

pub fn App.withdraw_approval(edit self, original: Id, id: Id) {
  description = "{@kitchen.name(id)} is no longer approved for {@kitchen.name(original)}."
  _ = @change(description, (edit changed) => changed.withdraw_approval(original, id))
}

// On a recipe's page, an ingredient is only swapped in that recipe.
pub fn App.suggest(edit self, id: Id) {
  within: Id? = if @place.page is :recipe(recipe) { recipe } else { none }
  @visit(:suggestions(id, within))
}

pub fn App.swap(edit self, swap: Swap) {
  _ = @change("Put {swap.words(@kitchen)}.", (edit changed) => {
    // allow(slow-guard): it searches one recipe's ingredients.
    changed.exchange(swap.recipe, swap.original, swap.substitute)
  })
}
