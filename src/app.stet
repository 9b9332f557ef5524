// The state of the interface, and what the cook can do to it. There are no ports here.
import time { Date }
import unicode
import ./kitchen { DinerId, Id, Kitchen, Mark, Refusal, Stance, is_sound }
import ./labels { Label, LabelNumber, Review, keeps_warnings }
import ./loops
import ./meals { Calls, Meal, Meals, Serving }
import ./names
import ./storage
import ./substitutes { Swap }
import ./verdicts { Reasons }

part app_cursor, app_undo, app_foods, app_labels, app_naming, app_picker, app_diners, app_forgetting

// A change that waits for a yes.
pub type Question =
  | call_free(Id)
  | delete(Id)
  | remove_allergen
  | call_edible(DinerId)
  | delete_diner(DinerId)
  | swap(Swap)
  | print(Id)
  | withdraw(LabelNumber)
  | give(Serving)
  | take_back(Serving)
  | rung(Serving)
  | forget(before: Date)

pub type Dialog =
  | name(Naming)
  | phone(DinerId)
  | forget_date
  | pick(Picking)
  | question(Question)
  | whole_row
  | help

pub type App {
  pub readonly kitchen: Frozen<Kitchen>,
  pub readonly history: List<UndoStep> = [],
  // Every label that was ever printed. Undo leaves these alone, since it can't take paper back.
  pub readonly labels: Frozen<List<Label>>,
  // The tab bar counts these in every frame, so they're worked out once for each change.
  pub readonly reviews: Frozen<List<Review>>,
  // Undo leaves these alone too. They're judged once for each change, which gives the calls.
  pub readonly meals: Frozen<Meals>,
  pub readonly calls: Frozen<Calls>,
  // Counts the changes, so that the caller can tell when there's something to save.
  pub readonly revision: Size = 0,
  // Why the latest changes aren't on the disk, for as long as they aren't.
  pub save_problem: Text? = none,
  pub place: Place,
  // The places that Esc goes back through, with the latest last.
  pub trail: List<Bookmark> = [],
  pub dialog: Dialog? = none,
  pub typed: Text = "",
  // The choice that the cook has moved to since they last typed.
  pub picked: Size? = none,
  // What the last key did, or why it did nothing.
  pub notice: Text = "",
}
  claim is_sound(@kitchen) and every step in @history { is_sound(step.before) }
  // The list of labels that are out of date is never itself out of date.
  claim labels.is_review(@reviews, @labels, @kitchen)
  // A label stays on record just as it was printed, and only the cook withdraws it.
  claim every method except [toggle_withdrawn, print_label, record] {
    identical(@labels, old @labels)
  }
  // The list of who to ring is never out of date either.
  claim meals.is_judged(@calls, @meals, @labels, @kitchen)
  // Nothing else, not even undo, adds or removes a meal, accepts a reason or lets a NO go.
  claim every method except [give, take_back, mark_rung, forget, record] {
    every serving: Serving { meals.keeps(old @meals, @meals, serving) }
  }
  // Whatever is recorded is counted, so it gets saved.
  claim every method {
    @revision > old @revision
      or (@revision == old @revision
        and identical(@kitchen, old @kitchen)
        and identical(@labels, old @labels)
        and identical(@meals, old @meals))
  }

pub fn App.new(take kitchen: Kitchen, take printed: List<Label> = [], given: Meals = Map()) -> App {
  proved require is_sound(kitchen)
  claim every serving: Serving { meals.keeps(given, result.meals, serving) }

  page: Page = if kitchen.foods.is_empty() { :pantry } else { :menu }
  reviews = Frozen.of(labels.review(printed, kitchen))
  (judged, calls) = meals.judge(given, printed, kitchen)
  App {
    kitchen: Frozen.of(kitchen),
    labels: Frozen.of(printed),
    reviews,
    meals: Frozen.of(judged),
    calls: Frozen.of(calls),
    place: Place { page },
  }
}

pub fn App.open_dialog(edit self, take dialog: Dialog) {
  @dialog = dialog
  @typed.clear()
  @picked = none
}

pub fn App.ask(edit self, question: Question) { @open_dialog(:question(question)) }

// Asks for one more of whatever the page lists.
pub fn App.start_adding(edit self) {
  match @place.page {
    :menu => @open_dialog(:name(:new_dish))
    :recipes => @open_dialog(:name(:new_recipe))
    :pantry => @open_dialog(:name(:new_product))
    :diners => @open_dialog(:name(:new_diner))
    :recipe(id) => @open_dialog(:pick(:ingredient(id)))
    :approved(id) => @open_dialog(:pick(:substitute(id)))
    else => {}
  }
}

// Every change to the kitchen, the labels or the meals ends here.
fn App.record(
  edit self,
  take changed: Frozen<Kitchen>,
  take printed: Frozen<List<Label>>,
  take given: Frozen<Meals>,
) {
  proved require is_sound(changed)
  claim every serving: Serving { meals.keeps(given, @meals, serving) }
  claim @meals.size == given.size
  claim every serving, meal in @meals {
    meals.follows(given[serving], meal, serving, @labels, @kitchen)
  }

  @kitchen = changed
  @labels = printed
  @revision += 1
  @reviews = Frozen.of(labels.review(@labels, @kitchen))
  (judged, calls) = meals.judge(given, @labels, @kitchen)
  @meals = Frozen.of(judged)
  @calls = Frozen.of(calls)
}
