// The state of the interface, and what the cook can do to it. There are no ports here.
import time { Date }
import unicode
import ./kitchen { DinerId, Id, Kitchen, Mark, Refusal, Stance, is_sound }
import ./labels { Label, Review, keeps_warnings }
import ./loops
import ./meals { Calls, Meal, Meals, Serving }
import ./names
import ./substitutes { Swap }
import ./verdicts { Reasons }

part app_cursor, app_undo, app_diners, app_forgetting

// What a name or a phone number that's being typed is for.
pub type Naming =
  | new_product
  | new_dish
  | new_recipe
  | rename(Id)
  | new_allergen
  | new_diner
  | rename_diner(DinerId)
  | phone(DinerId)

// What a food that's being picked is for.
pub type Picking = ingredient(Id) | substitute(Id) | search

pub type Choice = existing(Id) | new_product

// A change that waits for a yes.
pub type Question =
  | call_free(Id)
  | delete(Id)
  | remove_allergen
  | call_edible(DinerId)
  | delete_diner(DinerId)

pub type Dialog =
  | name(Naming)
  | pick(Picking)
  | confirm(Question)
  | swap(Swap)
  | print(Id)
  | withdraw(index: Size)
  | give(Serving)
  | take_back(Serving)
  | rung(Serving)
  | forget_date
  | forget(before: Date)
  | whole_row
  | help

pub type App {
  pub readonly kitchen: Frozen<Kitchen>,
  pub readonly history: List<UndoStep> = [],
  // Every label that was ever printed. Undo leaves these alone, since it can't take paper back.
  pub readonly labels: Frozen<List<Label>>,
  // The tab bar counts these in every frame, so they're worked out once for each change.
  pub readonly reviews: Frozen<List<Review>>,
  // Undo leaves these alone too. They're judged once for each change, which gives the calls.
  pub readonly meals: Frozen<Meals>,
  pub readonly calls: Frozen<Calls>,
  // Counts the changes, so that the caller can tell when there's something to save.
  pub readonly revision: Size = 0,
  // Why the latest changes aren't on the disk, for as long as they aren't.
  pub save_problem: Text? = none,
  pub place: Place,
  // The places that Esc goes back through, with the latest last.
  pub trail: List<Bookmark> = [],
  pub dialog: Dialog? = none,
  pub typed: Text = "",
  // The choice that the cook has moved to since they last typed.
  pub picked: Size? = none,
  // What the last key did, or why it did nothing.
  pub notice: Text = "",
}
  claim is_sound(@kitchen) and every step in @history { is_sound(step.before) }
  // The list of labels that are out of date is never itself out of date.
  claim labels.is_review(@reviews, @labels, @kitchen)
  // A label stays on record just as it was printed, and only the cook withdraws it.
  claim every method except [toggle_withdrawn, print_label, record] {
    identical(@labels, old @labels)
  }
  // The list of who to ring is never out of date either.
  claim meals.is_judged(@calls, @meals, @labels, @kitchen)
  // Nothing else, not even undo, adds or removes a meal, accepts a reason or lets a NO go.
  claim every method except [give, take_back, mark_rung, forget, record] {
    every serving: Serving { meals.keeps(old @meals, @meals, serving) }
  }
  // Whatever is recorded is counted, so it gets saved.
  claim every method {
    @revision > old @revision
      or (@revision == old @revision
        and identical(@kitchen, old @kitchen)
        and identical(@labels, old @labels)
        and identical(@meals, old @meals))
  }

pub fn App.new(take kitchen: Kitchen, take printed: List<Label> = [], given: Meals = Map()) -> App {
  proved require is_sound(kitchen)
  claim every serving: Serving { meals.keeps(given, result.meals, serving) }

  page: Page = if kitchen.foods.is_empty() { :pantry } else { :menu }
  reviews = Frozen.of(labels.review(printed, kitchen))
  (judged, calls) = meals.judge(given, printed, kitchen)
  App {
    kitchen: Frozen.of(kitchen),
    labels: Frozen.of(printed),
    reviews,
    meals: Frozen.of(judged),
    calls: Frozen.of(calls),
    place: Place { page },
  }
}

pub fn App.open_dialog(edit self, take dialog: Dialog) {
  @dialog = dialog
  @typed.clear()
  @picked = none
}

// Asks for one more of whatever the page lists.
pub fn App.start_adding(edit self) {
  match @place.page {
    :menu => @open_dialog(:name(:new_dish))
    :recipes => @open_dialog(:name(:new_recipe))
    :pantry => @open_dialog(:name(:new_product))
    :diners => @open_dialog(:name(:new_diner))
    :recipe(id) => @open_dialog(:pick(:ingredient(id)))
    :approved(id) => @open_dialog(:pick(:substitute(id)))
    else => {}
  }
}

// Every change to the kitchen, the labels or the meals ends here.
fn App.record(
  edit self,
  take changed: Frozen<Kitchen>,
  take printed: Frozen<List<Label>>,
  take given: Frozen<Meals>,
) {
  proved require is_sound(changed)
  claim every serving: Serving { meals.keeps(given, @meals, serving) }
  claim @meals.size == given.size
  claim every serving, meal in @meals {
    meals.follows(given[serving], meal, serving, @labels, @kitchen)
  }

  @kitchen = changed
  @labels = printed
  @revision += 1
  @reviews = Frozen.of(labels.review(@labels, @kitchen))
  (judged, calls) = meals.judge(given, @labels, @kitchen)
  @meals = Frozen.of(judged)
  @calls = Frozen.of(calls)
}

// One f too many in a run of them would wipe out a warning, so that takes a second key.
pub fn App.mark(edit self, id: Id, mark: Mark?) {
  require @kitchen.foods.has(id), @place.column < @kitchen.allergens.size
  claim if mark == :free
      and (old @kitchen).foods[id].mark((old self).allergen()) is some(:contains | :may_contain) {
    identical(@kitchen, old @kitchen)
  }

  is_warning = @kitchen.foods[id].mark(@allergen()) is some(:contains | :may_contain)
  if is_warning and mark == :free { return @open_dialog(:confirm(:call_free(id))) }
  @record_mark(id, mark)
}

// Marks the selected cell and moves on to the next, so that a label can be typed in one run.
fn App.record_mark(edit self, id: Id, mark: Mark?) {
  allergen: Text = @allergen()
  words = match mark {
    some(:contains) => "contains"
    some(:may_contain) => "may contain"
    some(:free) => "is free of"
    none => "is unknown for"
  }

  description = "{@kitchen.name(id)} {words} {allergen}."

  // allow(slow-guard): it searches the list of allergens.
  if @change(description, (edit changed) => changed.set_mark(id, allergen, mark)) { @move_right() }
}

pub fn App.toggle_menu(edit self, id: Id) {
  is_on = not @kitchen.foods[id].is_dish()
  description = "{@kitchen.name(id)} is {if is_on { "on" } else { "off" }} the menu."
  _ = @change(description, (edit changed) => changed.set_on_menu(id, is_on))
}

pub fn App.toggle_stock(edit self, id: Id) {
  is_back = @kitchen.foods[id].is_out_of_stock()
  news = if is_back { "back in stock. If its label has changed, press n" } else { "out of stock" }
  _ = @change("{@kitchen.name(id)} is {news}.", (edit changed) => changed.set_in_stock(id, is_back))
}

pub fn App.receive_delivery(edit self, id: Id) {
  description = "New delivery of {@kitchen.name(id)}. It's unknown until you type in its label."
  if @change(description, (edit changed) => changed.receive_delivery(id)) { @place.column = 0 }
}

pub fn App.confirm(edit self, question: Question) {
  // Tidying the kitchen doesn't change the meals that have gone out.
  claim if question is :delete(_) | :remove_allergen {
    keeps_warnings(@labels, old @kitchen, @kitchen)
  }

  @dialog = none
  match question {
    :call_free(id) => @record_mark(id, :free)
    :delete(id) => @delete(id)
    :remove_allergen => @remove_allergen()
    :call_edible(id) => @record_stance(id, :can_eat)
    :delete_diner(id) => @delete_diner(id)
  }
}

// The numbers of the labels in use that `is_wanted` accepts, from the lowest.
fn App.labels_in_use(self, is_wanted: fn(Label) -> Bool) -> List<Size> {
  claim result.is_empty() == every label in @labels { label.is_withdrawn or not is_wanted(label) }

  @labels.filter(label => not label.is_withdrawn and is_wanted(label)).map(label => label.number)
}

fn App.delete(edit self, id: Id) {
  claim keeps_warnings(@labels, old @kitchen, @kitchen)
  spec is_needed = (any label in old @labels {
    not label.is_withdrawn and (label.dish == id or label.was_printed_with(id))
  }) or any _, food in (old @kitchen).foods { food.ingredients().has(id) }

  claim if is_needed { identical(@kitchen, old @kitchen) } else { not @kitchen.foods.has(id) }

  numbers = @labels_in_use(label => label.dish == id or label.was_printed_with(id))
  is_done = @change("Deleted {@kitchen.name(id)}.", (edit changed) => {
    if not numbers.is_empty() { fail Refusal.on_labels(numbers) }
    changed.delete(id)
  })

  if is_done {
    proof labels.deleting_keeps_warnings(@labels, old @kitchen, @kitchen, id)
  }
}

fn App.remove_allergen(edit self) {
  require @place.column < @kitchen.allergens.size
  claim keeps_warnings(@labels, old @kitchen, @kitchen)
  spec is_needed = (old @kitchen).allergens.size == 1
    or (old @kitchen).is_avoided((old self).allergen())
    or any label in old @labels {
      not label.is_withdrawn and label.is_unsafe_for(old @kitchen, (old self).allergen())
    }

  claim if is_needed {
    identical(@kitchen, old @kitchen)
  } else {
    @kitchen.allergens == (old @kitchen).allergens.without(old @place.column)
  }

  column = @place.column
  numbers = @labels_in_use(label => label.is_unsafe_for(@kitchen, @allergen()))
  is_done = @change("Removed {@allergen()}.", (edit changed) => {
    if not numbers.is_empty() { fail Refusal.unsafe_on_labels(numbers) }
    changed.remove_allergen(column)
  })

  if is_done {
    proof labels.dropping_keeps_warnings(@labels, old @kitchen, @kitchen, (old self).allergen())
  }
}

pub fn App.start_renaming(edit self, id: Id) {
  @open_dialog(:name(:rename(id)))
  @typed = @kitchen.name(id)
}

pub fn App.remove_ingredient(edit self, recipe: Id, id: Id) {
  description = "Took {@kitchen.name(id)} out of {@kitchen.name(recipe)}."
  _ = @change(description, (edit changed) => changed.remove_ingredient(recipe, id))
}

pub fn App.withdraw_approval(edit self, original: Id, id: Id) {
  description = "{@kitchen.name(id)} is no longer approved for {@kitchen.name(original)}."
  _ = @change(description, (edit changed) => changed.withdraw_approval(original, id))
}

// On a recipe's page, an ingredient is only swapped in that recipe.
pub fn App.suggest(edit self, id: Id) {
  within: Id? = if @place.page is :recipe(recipe) { recipe } else { none }
  @visit(:suggestions(id, within))
}

pub fn App.swap(edit self, swap: Swap) {
  @dialog = none
  _ = @change("Put {swap.words(@kitchen)}.", (edit changed) => {
    // allow(slow-guard): it searches one recipe's ingredients.
    changed.exchange(swap.recipe, swap.original, swap.substitute)
  })
}

pub fn App.next_label(self, dish: Id, today: Date) -> Label {
  labels.print(@kitchen, dish, @labels.size + 1, today)
}

pub fn App.print_label(edit self, dish: Id, today: Date) {
  claim @labels.size == old @labels.size + 1
  claim every at, label in old @labels { identical(@labels[at], label) }
  claim @labels.last() is some(label)
    and label.number == @labels.size
    and label.dish == dish
    and not label.is_withdrawn
    and labels.matches(label, @kitchen)
    and not labels.misleads(label, @kitchen)
    and every id: Id {
      label.was_printed_with(id) == labels.has_product(@kitchen, dish, id)
    }

  label = @next_label(dish, today)
  @dialog = none
  @notice = "Label {label.number} goes to labels/{label.number}.txt in the kitchen's folder."
  var printed: List<Label> = copy @labels
  printed.push(label)
  here = @bookmark()
  @record(@kitchen, Frozen.of(printed), @meals)
  @return_to(here)
}

// The cursor keeps its position, so that a run of labels can be withdrawn one after another. One w
// too many in such a run would wipe out a warning, so an unsafe label takes a yes. A withdrawn
// label's meals aren't judged, so one with a meal to ring stays in use.
pub fn App.toggle_withdrawn(edit self, index: Size, is_confirmed: Bool = false) {
  require index < @labels.size
  claim @labels.size == old @labels.size
  claim every at, label in old @labels {
    is_held = not label.is_withdrawn
      and ((not is_confirmed and labels.misleads(label, old @kitchen))
        or any serving, _ in old @calls { serving.label == index + 1 })
    is_toggled = at == index and not is_held
    identical(@labels[at], Label { ..label, is_withdrawn: label.is_withdrawn != is_toggled })
  }

  is_withdrawn = not @labels[index].is_withdrawn
  if is_withdrawn and @calls.any((serving, _) => serving.label == index + 1) {
    @notice = "Can't withdraw it: label {index + 1} has a meal to ring."
    return
  }

  if is_withdrawn and not is_confirmed and @labels[index].standing(@kitchen) is :unsafe {
    return @open_dialog(:withdraw(index))
  }

  @dialog = none
  var printed: List<Label> = copy @labels
  printed[index].is_withdrawn = is_withdrawn
  @record(@kitchen, Frozen.of(printed), @meals)
  @notice = if is_withdrawn {
    "Withdrew label {@labels[index].number}. If that's a slip, find it below and press w again."
  } else {
    "Label {@labels[index].number} is back in use."
  }
}

// A name that's refused stays in its dialog, to be corrected.
pub fn App.submit_name(edit self, naming: Naming) {
  name: Text = unicode.trim(@typed)
  added = "Added {name}."
  is_done = match naming {
    :new_product => @change(added, (edit changed) => _ = changed.add_product(name))
    :new_dish => @change(added, (edit changed) => _ = changed.add_recipe(name, is_on_menu: true))
    :new_recipe => @change(added, (edit changed) => _ = changed.add_recipe(name, is_on_menu: false))
    :new_allergen => @change(added, (edit changed) => changed.add_allergen(name))
    :rename(id) => @change("Renamed {@kitchen.name(id)} to {name}.", (edit changed) => {
      changed.rename(id, name)
    })
    :new_diner => @change(added, (edit changed) => _ = changed.add_diner(name))
    :rename_diner(id) => @change("Renamed {@diner_name(id)} to {name}.", (edit changed) => {
      changed.rename_diner(id, name)
    })
    :phone(id) => @change("Changed the phone number of {@diner_name(id)}.", (edit changed) => {
      changed.set_phone(id, name)
    })
  }

  if not is_done { return }

  @dialog = none
  if naming is :new_allergen {
    @place.column = @kitchen.allergens.size - 1
    return
  }

  if naming is :rename(_) | :rename_diner(_) | :phone(_) { return }
  if naming is :new_diner {
    @select_entry(:diner(@kitchen.diner_named(name) else panic("they were just named")))
    @place.column = 0
    return
  }

  added_food = @kitchen.find(name) else panic("it was just named")
  @select(added_food)
  @place.column = 0
  @open(added_food)
}

// Find goes by how a name is spelled, so it can tell twins apart.
fn Picking.key(self, name: Str) -> Text {
  if self is :search { unicode.name_key(name) } else { names.key(name) }
}

// The foods whose names have the typed text. Those that start with it come first.
pub fn App.choices(self, picking: Picking) -> List<Choice> {
  key = picking.key(@typed)
  var ids = @kitchen.listed(food => picking.key(food.name).contains(key))
  ids.sort_by(id => not picking.key(@kitchen.name(id)).starts_with(key))

  var found = ids.map(id => Choice.existing(id))
  if picking is not :search and not key.is_empty() and @kitchen.named(@typed).is_empty() {
    found.push(:new_product)
  }

  found
}

// Whether the cook moved to this food among the choices, or typed its whole name and no other's.
spec fn is_asked_for(state: App, choices: [Choice], id: Id) -> Bool {
  if state.picked is some(at) {
    choices.get(at) == Choice.existing(id)
  } else {
    state.kitchen.named(state.typed) == [id]
  }
}

// The position of the choice that Enter would take. A food that only partly matches has other
// allergens than the one that was meant, so only Find selects it unasked.
pub fn App.selection(self, picking: Picking, choices: [Choice]) -> Size? {
  claim if picking is not :search
      and result is some(at)
      and choices.get(at) is some(:existing(id)) {
    is_asked_for(self, choices, id)
  }

  if @picked is not none { return @picked }
  if picking is :search or choices is [:new_product] { return 0 }
  if names.key(@typed).is_empty() { return none }
  choices.find(:existing(try @kitchen.find(@typed)))
}

// Twins share a name, so a food that exists goes by its id.
fn Choice.food(self, edit changed: Kitchen, name: Str) -> Id {
  match self {
    :existing(id) => id
    :new_product => changed.add_product(name)
  }
}

pub fn App.submit_choice(edit self, picking: Picking, choices: [Choice]) {
  // Only a food that was asked for goes into a recipe or is approved, unless it's a new one.
  claim every recipe, food in @kitchen.foods {
    every id in food.ingredients() {
      loops.lists(old @kitchen, recipe, id)
        or not (old @kitchen).foods.has(id)
        or is_asked_for(old self, choices, id)
    }
  }

  claim every pair in @kitchen.approvals {
    (old @kitchen).approvals.has(pair)
      or not (old @kitchen).foods.has(pair.substitute)
      or is_asked_for(old self, choices, pair.substitute)
  }

  at = @selection(picking, choices) else {
    @notice = "Press ↓ to choose one, then Enter."
    return
  }

  choice = choices.get(at) else return
  name: Text = match choice {
    :existing(id) => @kitchen.name(id)
    :new_product => unicode.trim(@typed)
  }

  is_done = match picking {
    :search => true
    :substitute(original) => @change(
      "Approved {name} for {@kitchen.name(original)}.",
      (edit changed) => {
        id = choice.food(edit changed, name)
        changed.approve(original, id)
      },
    )
    :ingredient(recipe) => @change("Added {name} to {@kitchen.name(recipe)}.", (edit changed) => {
      id = choice.food(edit changed, name)
      changed.add_ingredient(recipe, id)
    })
  }

  if not is_done { return }

  id = match choice {
    :existing(chosen) => chosen
    :new_product => @kitchen.find(name) else panic("it was just added")
  }

  @dialog = none
  if picking is :search { @open(id) } else { @select(id) }
  if choice is :new_product { @place.column = 0 }
}
