// The meals that diners were given, and which of them the cook has to ring about.
import time { Date }
import ./answers { Risk }
import ./kitchen { DinerId, Kitchen }
import ./labels { Label, LabelNumber }
import ./names { lists }
import ./verdicts { Hazards, Reasons }

part proofs/meals

// Stands for one meal, so the same diner, label and day can't be on record twice.
pub data Serving { label: LabelNumber, diner: DinerId, given_on: Date }

// `name` is the last that its diner had, so it outlasts them. `unrung` has each NO that has come up
// and isn't accepted yet. It's stored because its cause may be gone.
pub data Meal { name: Text, accepted: Reasons, unrung: List<Text> = [] }

// They're in the order that they were recorded.
pub type Meals = Map<Serving, Meal>

// The meals to ring, each with all of its reasons, whether they're accepted or not.
pub type Calls = Map<Serving, Reasons>

// What a meal with this label could hold: whatever the label says, and whatever its dish and the
// products that it was printed with have now.
fn hazards(label: Label, kitchen: Kitchen) -> Hazards {
  claim are_hazards(result, label, kitchen)

  var found = Hazards { not_free: [], declared: [] }
  if label.is_withdrawn { return found }

  makings = label.makings(kitchen)
  for at, allergen in kitchen.allergens {
    invariant every each: Text {
      is_done = kitchen.allergens[..at].has(each)
      found.not_free.has(each) == (is_done and could_hold(label, kitchen, each))
        and found.declared.has(each) == (is_done and declares(label, kitchen, each))
    }

    finding = label.finding(kitchen, makings, allergen)
    said = finding.printed else :free  // A label that doesn't list the allergen adds nothing.
    if finding.meal is not :free or said is not :free { found.not_free.push(allergen) }
    if finding.meal.is_declared() or said.is_declared() { found.declared.push(allergen) }
  }

  found
}

// Keeps each NO among the meal's present reasons, unless it has been accepted as a NO.
fn Meal.keep_nos(edit self, present: Reasons) {
  claim identical(@accepted, old @accepted)
  claim every allergen: Text {
    @unrung.has(allergen)
      == ((old @unrung).has(allergen)
        or (present.no.has(allergen) and not lists(@accepted.no, allergen)))
  }

  for allergen in present.no {
    if not names.is_among(allergen, @accepted.no) { @unrung.push_unique(allergen) }
  }
}

fn Meal.has_new_check(self, present: Reasons) -> Bool {
  claim result == any allergen in present.check {
    not lists(@accepted.check, allergen) and not lists(@accepted.no, allergen)
  }

  present.check.any(allergen => {
    not names.is_among(allergen, @accepted.check) and not names.is_among(allergen, @accepted.no)
  })
}

fn Meal.reasons(self, present: Reasons) -> Reasons {
  claim every allergen: Text {
    result.no.has(allergen) == (present.no.has(allergen) or @unrung.has(allergen))
      and result.check.has(allergen) == (present.check.has(allergen) and not @unrung.has(allergen))
  }

  Reasons {
    no: present.no + @unrung.filter(allergen => not present.no.has(allergen)),
    check: present.check.filter(allergen => not @unrung.has(allergen)),
  }
}

// The cook has rung the diner about these reasons.
pub fn Meal.accept(edit self, shown: Reasons) {
  claim has_accepted(old self, self, shown)

  @accepted.no += shown.no.filter(allergen => not @accepted.no.has(allergen))
  @accepted.check += shown.check.filter(allergen => not @accepted.check.has(allergen))
  @unrung.retain(allergen => not shown.no.has(allergen))
}

// Returns the meal's reasons if it's to ring. Many meals share a label, so `by_label` keeps each
// label's hazards for the next.
fn Meal.judge(
  edit self,
  serving: Serving,
  printed: [Label],
  kitchen: Kitchen,
  edit by_label: Map<LabelNumber, Hazards>,
) -> Reasons? {
  proved require are_known(by_label, printed, kitchen)
  claim are_known(by_label, printed, kitchen)
  claim is_fair(result, serving, self, printed, kitchen)
  claim follows(old self, self, serving, printed, kitchen)

  if not by_label.has(serving.label) {
    by_label[serving.label] = hazards(printed[serving.label.position()], kitchen)
  }

  present = by_label[serving.label].reasons(kitchen, serving.diner)

  if kitchen.diners.get(serving.diner) is some(diner) { @name = diner.name }
  @keep_nos(present)
  if @unrung.is_empty() and not @has_new_check(present) { none } else { @reasons(present) }
}

// Judges every meal against the kitchen as it is now.
pub fn judge(meals: Meals, printed: [Label], kitchen: Kitchen) -> (Meals, Calls) {
  claim is_judged(result.1, result.0, printed, kitchen)
  claim every serving: Serving { keeps(meals, result.0, serving) }
  claim result.0.size == meals.size

  claim every serving, meal in result.0 { follows(meals[serving], meal, serving, printed, kitchen) }

  var judged = Map<Serving, Meal>()
  var calls = Map<Serving, Reasons>()
  var by_label = Map<LabelNumber, Hazards>()
  for serving, earlier in meals {
    invariant every each: Serving {
      judged.has(each) == (meals.has(each) and not _rest.has(each))
    }

    // Each meal is judged by itself, so those that are done stay as they should be.
    invariant every each, _ in calls { judged.has(each) }
    invariant every each, meal in judged { is_fair(calls.get(each), each, meal, printed, kitchen) }
    invariant every each, meal in judged { follows(meals[each], meal, each, printed, kitchen) }

    var meal = copy earlier
    if meal.judge(serving, printed, kitchen, edit by_label) is some(shown) {
      calls[serving] = shown
    }

    judged[serving] = meal
  }

  (judged, calls)
}

// Whether forgetting the meals before this date takes this one. A NO has to be rung first.
fn Meal.is_forgettable(self, serving: Serving, before: Date) -> Bool {
  serving.given_on < before and @unrung.is_empty()
}

// How many of the meals before a date would be forgotten, and how many would be kept to ring.
pub data Tally { forgotten: Int, kept: Int }

pub fn tally(meals: Meals, before: Date) -> Tally {
  forgotten = meals.count((serving, meal) => meal.is_forgettable(serving, before))
  Tally { forgotten, kept: meals.count((serving, _) => serving.given_on < before) - forgotten }
}

// A sentence to add to another, if any are kept.
pub fn Tally.kept_words(self) -> Text {
  if @kept == 0 { "" } else { " Keeping {@kept.with_noun("old meal")} with a NO to ring." }
}

pub fn without_old(meals: Meals, before: Date) -> Meals {
  claim every serving: Serving {
    is_kept =
      meals.get(serving) is some(meal) and (serving.given_on >= before or meal.unrung.size > 0)
    if is_kept {
      identical(result.get(serving), meals.get(serving))
    } else {
      not result.has(serving)
    }
  }

  claim meals.size - result.size == tally(meals, before).forgotten

  meals.filter((serving, meal) => not meal.is_forgettable(serving, before))
}

// The clock may have been put back, so the date counts before the order of recording does.
pub fn newest_first(take servings: List<Serving>) -> List<Serving> {
  claim every serving: Serving { result.has(serving) == (old servings).has(serving) }

  servings.sort_by(serving => serving.given_on)
  servings.reverse()
  servings
}

// Returns the meals to ring: NO first, then newest first.
pub fn by_urgency(calls: Calls) -> List<Serving> {
  claim every serving: Serving { result.has(serving) == calls.has(serving) }

  var servings = newest_first(calls.keys())
  servings.sort_by_int(serving => Int(calls[serving].verdict()))
  servings
}
