// The state of the interface, and what the cook can do to it. There are no ports here.
import time { Date }
import unicode
import ./kitchen { DinerId, Id, Kitchen, Mark, Refusal, Stance, is_sound }
import ./labels { Label, Review, keeps_warnings }
import ./loops
import ./meals { Calls, Meal, Meals, Serving }
import ./names
import ./substitutes { Swap }
import ./verdicts { Reasons }

part app_cursor, app_undo, app_foods, app_labels, app_diners, app_forgetting

// What a name or a phone number that's being typed is for.
pub type Naming =
  | new_product
  | new_dish
  | new_recipe
  | rename(Id)
  | new_allergen
  | new_diner
  | rename_diner(DinerId)
  | phone(DinerId)

// What a food that's being picked is for.
pub type Picking = ingredient(Id) | substitute(Id) | search

pub type Choice = existing(Id) | new_product

// A change that waits for a yes.
pub type Question =
  | call_free(Id)
  | delete(Id)
  | remove_allergen
  | call_edible(DinerId)
  | delete_diner(DinerId)

pub type Dialog =
  | name(Naming)
  | pick(Picking)
  | confirm(Question)
  | swap(Swap)
  | print(Id)
  | withdraw(index: Size)
  | give(Serving)
  | take_back(Serving)
  | rung(Serving)
  | forget_date
  | forget(before: Date)
  | whole_row
  | help

pub type App {
  pub readonly kitchen: Frozen<Kitchen>,
  pub readonly history: List<UndoStep> = [],
  // Every label that was ever printed. Undo leaves these alone, since it can't take paper back.
  pub readonly labels: Frozen<List<Label>>,
  // The tab bar counts these in every frame, so they're worked out once for each change.
  pub readonly reviews: Frozen<List<Review>>,
  // Undo leaves these alone too. They're judged once for each change, which gives the calls.
  pub readonly meals: Frozen<Meals>,
  pub readonly calls: Frozen<Calls>,
  // Counts the changes, so that the caller can tell when there's something to save.
  pub readonly revision: Size = 0,
  // Why the latest changes aren't on the disk, for as long as they aren't.
  pub save_problem: Text? = none,
  pub place: Place,
  // The places that Esc goes back through, with the latest last.
  pub trail: List<Bookmark> = [],
  pub dialog: Dialog? = none,
  pub typed: Text = "",
  // The choice that the cook has moved to since they last typed.
  pub picked: Size? = none,
  // What the last key did, or why it did nothing.
  pub notice: Text = "",
}
  claim is_sound(@kitchen) and every step in @history { is_sound(step.before) }
  // The list of labels that are out of date is never itself out of date.
  claim labels.is_review(@reviews, @labels, @kitchen)
  // A label stays on record just as it was printed, and only the cook withdraws it.
  claim every method except [toggle_withdrawn, print_label, record] {
    identical(@labels, old @labels)
  }
  // The list of who to ring is never out of date either.
  claim meals.is_judged(@calls, @meals, @labels, @kitchen)
  // Nothing else, not even undo, adds or removes a meal, accepts a reason or lets a NO go.
  claim every method except [give, take_back, mark_rung, forget, record] {
    every serving: Serving { meals.keeps(old @meals, @meals, serving) }
  }
  // Whatever is recorded is counted, so it gets saved.
  claim every method {
    @revision > old @revision
      or (@revision == old @revision
        and identical(@kitchen, old @kitchen)
        and identical(@labels, old @labels)
        and identical(@meals, old @meals))
  }

pub fn App.new(take kitchen: Kitchen, take printed: List<Label> = [], given: Meals = Map()) -> App {
  proved require is_sound(kitchen)
  claim every serving: Serving { meals.keeps(given, result.meals, serving) }

  page: Page = if kitchen.foods.is_empty() { :pantry } else { :menu }
  reviews = Frozen.of(labels.review(printed, kitchen))
  (judged, calls) = meals.judge(given, printed, kitchen)
  App {
    kitchen: Frozen.of(kitchen),
    labels: Frozen.of(printed),
    reviews,
    meals: Frozen.of(judged),
    calls: Frozen.of(calls),
    place: Place { page },
  }
}

pub fn App.open_dialog(edit self, take dialog: Dialog) {
  @dialog = dialog
  @typed.clear()
  @picked = none
}

// Asks for one more of whatever the page lists.
pub fn App.start_adding(edit self) {
  match @place.page {
    :menu => @open_dialog(:name(:new_dish))
    :recipes => @open_dialog(:name(:new_recipe))
    :pantry => @open_dialog(:name(:new_product))
    :diners => @open_dialog(:name(:new_diner))
    :recipe(id) => @open_dialog(:pick(:ingredient(id)))
    :approved(id) => @open_dialog(:pick(:substitute(id)))
    else => {}
  }
}

// Every change to the kitchen, the labels or the meals ends here.
fn App.record(
  edit self,
  take changed: Frozen<Kitchen>,
  take printed: Frozen<List<Label>>,
  take given: Frozen<Meals>,
) {
  proved require is_sound(changed)
  claim every serving: Serving { meals.keeps(given, @meals, serving) }
  claim @meals.size == given.size
  claim every serving, meal in @meals {
    meals.follows(given[serving], meal, serving, @labels, @kitchen)
  }

  @kitchen = changed
  @labels = printed
  @revision += 1
  @reviews = Frozen.of(labels.review(@labels, @kitchen))
  (judged, calls) = meals.judge(given, @labels, @kitchen)
  @meals = Frozen.of(judged)
  @calls = Frozen.of(calls)
}

pub fn App.confirm(edit self, question: Question) {
  // Tidying the kitchen doesn't change the meals that have gone out.
  claim if question is :delete(_) | :remove_allergen {
    keeps_warnings(@labels, old @kitchen, @kitchen)
  }

  @dialog = none
  match question {
    :call_free(id) => @record_mark(id, :free)
    :delete(id) => @delete(id)
    :remove_allergen => @remove_allergen()
    :call_edible(id) => @record_stance(id, :can_eat)
    :delete_diner(id) => @delete_diner(id)
  }
}

pub fn App.start_renaming(edit self, id: Id) {
  @open_dialog(:name(:rename(id)))
  @typed = @kitchen.name(id)
}

// A name that's refused stays in its dialog, to be corrected.
pub fn App.submit_name(edit self, naming: Naming) {
  name: Text = unicode.trim(@typed)
  added = "Added {name}."
  is_done = match naming {
    :new_product => @change(added, (edit changed) => _ = changed.add_product(name))
    :new_dish => @change(added, (edit changed) => _ = changed.add_recipe(name, is_on_menu: true))
    :new_recipe => @change(added, (edit changed) => _ = changed.add_recipe(name, is_on_menu: false))
    :new_allergen => @change(added, (edit changed) => changed.add_allergen(name))
    :rename(id) => @change("Renamed {@kitchen.name(id)} to {name}.", (edit changed) => {
      changed.rename(id, name)
    })
    :new_diner => @change(added, (edit changed) => _ = changed.add_diner(name))
    :rename_diner(id) => @change("Renamed {@diner_name(id)} to {name}.", (edit changed) => {
      changed.rename_diner(id, name)
    })
    :phone(id) => @change("Changed the phone number of {@diner_name(id)}.", (edit changed) => {
      changed.set_phone(id, name)
    })
  }

  if not is_done { return }

  @dialog = none
  if naming is :new_allergen {
    @place.column = @kitchen.allergens.size - 1
    return
  }

  if naming is :rename(_) | :rename_diner(_) | :phone(_) { return }
  if naming is :new_diner {
    @select_entry(:diner(@kitchen.diner_named(name) else panic("they were just named")))
    @place.column = 0
    return
  }

  added_food = @kitchen.find(name) else panic("it was just named")
  @select(added_food)
  @place.column = 0
  @open(added_food)
}

// Find goes by how a name is spelled, so it can tell twins apart.
fn Picking.key(self, name: Str) -> Text {
  if self is :search { unicode.name_key(name) } else { names.key(name) }
}

// The foods whose names have the typed text. Those that start with it come first.
pub fn App.choices(self, picking: Picking) -> List<Choice> {
  key = picking.key(@typed)
  var ids = @kitchen.listed(food => picking.key(food.name).contains(key))
  ids.sort_by(id => not picking.key(@kitchen.name(id)).starts_with(key))

  var found = ids.map(id => Choice.existing(id))
  if picking is not :search and not key.is_empty() and @kitchen.named(@typed).is_empty() {
    found.push(:new_product)
  }

  found
}

// Whether the cook moved to this food among the choices, or typed its whole name and no other's.
spec fn is_asked_for(state: App, choices: [Choice], id: Id) -> Bool {
  if state.picked is some(at) {
    choices.get(at) == Choice.existing(id)
  } else {
    state.kitchen.named(state.typed) == [id]
  }
}

// The position of the choice that Enter would take. A food that only partly matches has other
// allergens than the one that was meant, so only Find selects it unasked.
pub fn App.selection(self, picking: Picking, choices: [Choice]) -> Size? {
  claim if picking is not :search
      and result is some(at)
      and choices.get(at) is some(:existing(id)) {
    is_asked_for(self, choices, id)
  }

  if @picked is not none { return @picked }
  if picking is :search or choices is [:new_product] { return 0 }
  if names.key(@typed).is_empty() { return none }
  choices.find(:existing(try @kitchen.find(@typed)))
}

// Twins share a name, so a food that exists goes by its id.
fn Choice.food(self, edit changed: Kitchen, name: Str) -> Id {
  match self {
    :existing(id) => id
    :new_product => changed.add_product(name)
  }
}

pub fn App.submit_choice(edit self, picking: Picking, choices: [Choice]) {
  // Only a food that was asked for goes into a recipe or is approved, unless it's a new one.
  claim every recipe, food in @kitchen.foods {
    every id in food.ingredients() {
      loops.lists(old @kitchen, recipe, id)
        or not (old @kitchen).foods.has(id)
        or is_asked_for(old self, choices, id)
    }
  }

  claim every pair in @kitchen.approvals {
    (old @kitchen).approvals.has(pair)
      or not (old @kitchen).foods.has(pair.substitute)
      or is_asked_for(old self, choices, pair.substitute)
  }

  at = @selection(picking, choices) else {
    @notice = "Press ↓ to choose one, then Enter."
    return
  }

  choice = choices.get(at) else return
  name: Text = match choice {
    :existing(id) => @kitchen.name(id)
    :new_product => unicode.trim(@typed)
  }

  is_done = match picking {
    :search => true
    :substitute(original) => @change(
      "Approved {name} for {@kitchen.name(original)}.",
      (edit changed) => {
        id = choice.food(edit changed, name)
        changed.approve(original, id)
      },
    )
    :ingredient(recipe) => @change("Added {name} to {@kitchen.name(recipe)}.", (edit changed) => {
      id = choice.food(edit changed, name)
      changed.add_ingredient(recipe, id)
    })
  }

  if not is_done { return }

  id = match choice {
    :existing(chosen) => chosen
    :new_product => @kitchen.find(name) else panic("it was just added")
  }

  @dialog = none
  if picking is :search { @open(id) } else { @select(id) }
  if choice is :new_product { @place.column = 0 }
}
