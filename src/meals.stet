// The meals that diners were given, and which of them the cook has to ring about.
import time { Date }
import ./kitchen { DinerId, Kitchen }
import ./labels { Label }
import ./names
import ./verdicts { Hazards, Reasons }

// Stands for one meal, so the same diner, label and day can't be on record twice. A label goes by
// its number.
pub data Serving { label: Size, diner: DinerId, given_on: Date }

// `name` is the last that its diner had, so it outlasts them. `unrung` has each NO that has come up
// and isn't accepted yet. It's stored because its cause may be gone.
pub data Meal { name: Text, accepted: Reasons, unrung: List<Text> = [] }

// They're in the order that they were recorded.
pub type Meals = Map<Serving, Meal>

// The meals to ring, each with all of its reasons, whether they're accepted or not.
pub type Calls = Map<Serving, Reasons>

// What a meal with this label could hold: whatever the label says, and whatever its dish has now.
fn hazards(label: Label, kitchen: Kitchen) -> Hazards {
  if label.is_withdrawn { return Hazards { not_free: [], declared: [] } }

  now = verdicts.hazards(kitchen, label.dish)
  Hazards {
    not_free: kitchen.allergens.filter(allergen => {
      now.not_free.has(allergen)
        or (label.says(kitchen, allergen) is some(said) and said is not :free)
    }),
    declared: kitchen.allergens.filter(allergen => {
      now.declared.has(allergen)
        or (label.says(kitchen, allergen) is some(said) and said.is_declared())
    }),
  }
}

// Keeps each NO among the meal's present reasons, unless it has been accepted as a NO.
fn Meal.keep_nos(edit self, present: Reasons) {
  for allergen in present.no {
    if not names.is_among(allergen, @accepted.no) { @unrung.push_unique(allergen) }
  }
}

fn Meal.has_new_check(self, present: Reasons) -> Bool {
  present.check.any(allergen => {
    not names.is_among(allergen, @accepted.check) and not names.is_among(allergen, @accepted.no)
  })
}

fn Meal.reasons(self, present: Reasons) -> Reasons {
  Reasons {
    no: present.no + @unrung.filter(allergen => not present.no.has(allergen)),
    check: present.check.filter(allergen => not @unrung.has(allergen)),
  }
}

// The cook has rung the diner about these reasons.
pub fn Meal.accept(edit self, shown: Reasons) {
  @accepted.no += shown.no.filter(allergen => not @accepted.no.has(allergen))
  @accepted.check += shown.check.filter(allergen => not @accepted.check.has(allergen))
  @unrung.retain(allergen => not shown.no.has(allergen))
}

// Judges every meal against the kitchen as it is now.
pub fn judge(meals: Meals, printed: [Label], kitchen: Kitchen) -> (Meals, Calls) {
  var judged = Map<Serving, Meal>()
  var calls = Map<Serving, Reasons>()
  var by_label = Map<Size, Hazards>()
  for serving, earlier in meals {
    if not by_label.has(serving.label) {
      by_label[serving.label] = hazards(printed[serving.label - 1], kitchen)
    }

    present = by_label[serving.label].reasons(kitchen, serving.diner)

    var meal = copy earlier
    if kitchen.diners.get(serving.diner) is some(diner) { meal.name = diner.name }
    meal.keep_nos(present)
    if not meal.unrung.is_empty() or meal.has_new_check(present) {
      calls[serving] = meal.reasons(present)
    }

    judged[serving] = meal
  }

  (judged, calls)
}

// The clock may have been put back, so the date counts before the order of recording does.
pub fn newest_first(take servings: List<Serving>) -> List<Serving> {
  claim every serving: Serving { result.has(serving) == (old servings).has(serving) }

  servings.sort_by(serving => serving.given_on)
  servings.reverse()
  servings
}

// Returns the meals to ring: NO first, then newest first.
pub fn by_urgency(calls: Calls) -> List<Serving> {
  claim every serving: Serving { result.has(serving) == calls.has(serving) }

  var servings = newest_first(calls.keys())
  servings.sort_by_int(serving => Int(calls[serving].verdict()))
  servings
}
