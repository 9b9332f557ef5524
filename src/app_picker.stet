// The box that picks a food, to add it to a recipe, approve it or find it.
part of app

// What a food that's being picked is for.
pub type Picking = ingredient(Id) | substitute(Id) | search

pub type Choice = existing(Id) | new_product

// Find goes by how a name is spelled, so it can tell twins apart.
fn Picking.key(self, name: Str) -> Text {
  if self is :search { unicode.name_key(name) } else { names.key(name) }
}

// The foods whose names have the typed text. Those that start with it come first.
pub fn App.choices(self, picking: Picking) -> List<Choice> {
  key = picking.key(@typed)
  var ids = @kitchen.listed(food => picking.key(food.name).contains(key))
  ids.sort_by(id => not picking.key(@kitchen.name(id)).starts_with(key))

  var found = ids.map(id => Choice.existing(id))
  if picking is not :search and not key.is_empty() and @kitchen.named(@typed).is_empty() {
    found.push(:new_product)
  }

  found
}

// Whether the cook moved to this food among the choices, or typed its whole name and no other's.
spec fn is_asked_for(state: App, choices: [Choice], id: Id) -> Bool {
  if state.picked is some(at) {
    choices.get(at) == Choice.existing(id)
  } else {
    state.kitchen.named(state.typed) == [id]
  }
}

// The position of the choice that Enter would take. A food that only partly matches has other
// allergens than the one that was meant, so only Find selects it unasked.
pub fn App.selection(self, picking: Picking, choices: [Choice]) -> Size? {
  claim if picking is not :search
      and result is some(at)
      and choices.get(at) is some(:existing(id)) {
    is_asked_for(self, choices, id)
  }

  if @picked is not none { return @picked }
  if picking is :search or choices is [:new_product] { return 0 }
  if names.key(@typed).is_empty() { return none }
  choices.find(:existing(try @kitchen.find(@typed)))
}

// Twins share a name, so a food that exists goes by its id.
fn Choice.food(self, edit changed: Kitchen, name: Str) -> Id {
  match self {
    :existing(id) => id
    :new_product => changed.add_product(name)
  }
}

pub fn App.submit_choice(edit self, picking: Picking, choices: [Choice]) {
  // Only a food that was asked for goes into a recipe or is approved, unless it's a new one.
  claim every recipe, food in @kitchen.foods {
    every id in food.ingredients() {
      loops.lists(old @kitchen, recipe, id)
        or not (old @kitchen).foods.has(id)
        or is_asked_for(old self, choices, id)
    }
  }

  claim every pair in @kitchen.approvals {
    (old @kitchen).approvals.has(pair)
      or not (old @kitchen).foods.has(pair.substitute)
      or is_asked_for(old self, choices, pair.substitute)
  }

  at = @selection(picking, choices) else {
    @notice = "Press ↓ to choose one, then Enter."
    return
  }

  choice = choices.get(at) else return
  name: Text = match choice {
    :existing(id) => @kitchen.name(id)
    :new_product => unicode.trim(@typed)
  }

  is_done = match picking {
    :search => true
    :substitute(original) => @change(
      "Approved {name} for {@kitchen.name(original)}.",
      (edit changed) => {
        id = choice.food(edit changed, name)
        changed.approve(original, id)
      },
    )
    :ingredient(recipe) => @change("Added {name} to {@kitchen.name(recipe)}.", (edit changed) => {
      id = choice.food(edit changed, name)
      changed.add_ingredient(recipe, id)
    })
  }

  if not is_done { return }

  id = match choice {
    :existing(chosen) => chosen
    :new_product => @kitchen.find(name) else panic("it was just added")
  }

  @dialog = none
  if picking is :search { @open(id) } else { @select(:food(id)) }
  if choice is :new_product { @place.column = 0 }
}
