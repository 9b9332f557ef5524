// Says, for the claims, what a meal's reasons are and when it's to ring.
part of meals

// Whether the meal's label is in use and the allergen is tracked.
spec fn is_watched(label: Label, kitchen: Kitchen, allergen: Str) -> Bool {
  not label.is_withdrawn and kitchen.allergens.has(allergen)
}

// Whether the label, its dish as it is now, or a product that it was printed with leaves room for
// the allergen.
spec fn could_hold(label: Label, kitchen: Kitchen, allergen: Str) -> Bool {
  opaque

  is_watched(label, kitchen, allergen)
    and (not verdicts.is_free(kitchen, label.dish, allergen)
      or (any risk: Risk { labels.products_carry(label, kitchen, allergen, risk) })
      or labels.printed_answer(label, kitchen, allergen)
        is some(:contains | :may_or_unknown | :may_contain | :unknown))
}

// Whether any of them has "contains" or "may contain" for it.
spec fn declares(label: Label, kitchen: Kitchen, allergen: Str) -> Bool {
  opaque

  is_watched(label, kitchen, allergen)
    and (verdicts.may_have(kitchen, label.dish, allergen)
      or labels.products_carry(label, kitchen, allergen, :contains)
      or labels.products_carry(label, kitchen, allergen, :may_contain)
      or labels.printed_answer(label, kitchen, allergen)
        is some(:contains | :may_or_unknown | :may_contain))
}

spec fn are_hazards(found: Hazards, label: Label, kitchen: Kitchen) -> Bool {
  every allergen: Text {
    found.not_free.has(allergen) == could_hold(label, kitchen, allergen)
      and found.declared.has(allergen) == declares(label, kitchen, allergen)
  }
}

spec fn are_known(by_label: Map<LabelNumber, Hazards>, printed: [Label], kitchen: Kitchen) -> Bool {
  opaque

  every number, found in by_label {
    printed.get(number.position()) is some(label) and are_hazards(found, label, kitchen)
  }
}

pub spec fn is_no(serving: Serving, printed: [Label], kitchen: Kitchen, allergen: Str) -> Bool {
  printed.get(serving.label.position()) is some(label)
    and declares(label, kitchen, allergen)
    and kitchen.stance(serving.diner, allergen) == :avoids
}

pub spec fn is_check(serving: Serving, printed: [Label], kitchen: Kitchen, allergen: Str) -> Bool {
  printed.get(serving.label.position()) is some(label)
    and could_hold(label, kitchen, allergen)
    and kitchen.stance(serving.diner, allergen) != :can_eat
    and not is_no(serving, printed, kitchen, allergen)
}

// Whether the meal holds on to each NO that it has now and that isn't accepted, and is to ring just
// when it holds one or has a CHECK that isn't accepted. It's then listed with all of its reasons.
// It has its diner's present name, unless they're gone.
pub spec fn is_fair(
  call: Reasons?,
  serving: Serving,
  meal: Meal,
  printed: [Label],
  kitchen: Kitchen,
) -> Bool {
  opaque

  (every allergen: Text {
    if is_no(serving, printed, kitchen, allergen) {
      lists(meal.accepted.no, allergen) or meal.unrung.has(allergen)
    }
  })
    and (if kitchen.diners.get(serving.diner) is some(diner) { meal.name == diner.name })
    and (call is none)
      == (meal.unrung.size == 0 and every allergen: Text {
        if is_check(serving, printed, kitchen, allergen) {
          lists(meal.accepted.check, allergen) or lists(meal.accepted.no, allergen)
        }
      })
    and if call is some(shown) {
      every allergen: Text {
        shown.no.has(allergen)
            == (is_no(serving, printed, kitchen, allergen) or meal.unrung.has(allergen))
          and shown.check.has(allergen)
            == (is_check(serving, printed, kitchen, allergen) and not meal.unrung.has(allergen))
      }
    }
}

pub spec fn is_judged(calls: Calls, meals: Meals, printed: [Label], kitchen: Kitchen) -> Bool {
  opaque

  (every serving, _ in calls { meals.has(serving) }) and every serving, meal in meals {
    is_fair(calls.get(serving), serving, meal, printed, kitchen)
  }
}

// Whether just these reasons have been accepted since.
pub spec fn has_accepted(was: Meal, now: Meal, shown: Reasons) -> Bool {
  every allergen: Text {
    now.accepted.no.has(allergen) == (was.accepted.no.has(allergen) or shown.no.has(allergen))
      and now.accepted.check.has(allergen)
        == (was.accepted.check.has(allergen) or shown.check.has(allergen))
      and now.unrung.has(allergen) == (was.unrung.has(allergen) and not shown.no.has(allergen))
  }
}

// Whether judging has added to the meal just the NOs that it has now and that aren't accepted. The
// name of a diner who's gone stays as it was.
pub spec fn follows(
  was: Meal,
  now: Meal,
  serving: Serving,
  printed: [Label],
  kitchen: Kitchen,
) -> Bool {
  opaque

  (kitchen.diners.has(serving.diner) or now.name == was.name)
    and now.accepted == was.accepted
    and every allergen: Text {
      is_new = is_no(serving, printed, kitchen, allergen) and not lists(was.accepted.no, allergen)
      now.unrung.has(allergen) == (was.unrung.has(allergen) or is_new)
    }
}

// Whether the meal is still on record, with nothing more accepted and no NO let go.
pub spec fn keeps(before: Meals, after: Meals, serving: Serving) -> Bool {
  if before.get(serving) is some(was) {
    after.get(serving) is some(now)
      and now.accepted == was.accepted
      and every allergen in was.unrung { now.unrung.has(allergen) }
  } else {
    not after.has(serving)
  }
}

// Whether the meal has the same name, has accepted the same reasons, and holds the same NOs.
pub spec fn is_unchanged(was: Meal, now: Meal) -> Bool {
  now.name == was.name
    and now.accepted == was.accepted
    and every allergen: Text { now.unrung.has(allergen) == was.unrung.has(allergen) }
}

// Accepting all that's shown leaves nothing to ring about.
pub proof fn accepting_ends_call(
  serving: Serving,
  printed: [Label],
  kitchen: Kitchen,
  shown: Reasons,
  was: Meal,
  rung: Meal,
  now: Meal,
  call: Reasons?,
) {
  require is_fair(shown, serving, was, printed, kitchen)
  require has_accepted(was, rung, shown)
  require follows(rung, now, serving, printed, kitchen)
  require is_fair(call, serving, now, printed, kitchen)
  claim call is none
}

// The harm to rule out: a NO that the cook was shown, and hadn't accepted, drops off the list
// unrung. The App's claims give these conditions for every change but marking that meal as rung.
pub proof fn no_call_is_lost(
  serving: Serving,
  allergen: Text,
  calls: Calls,
  meals: Meals,
  printed: [Label],
  kitchen: Kitchen,
  later_calls: Calls,
  later_meals: Meals,
  later_printed: [Label],
  later_kitchen: Kitchen,
) {
  require is_judged(calls, meals, printed, kitchen)
  require is_judged(later_calls, later_meals, later_printed, later_kitchen)
  require keeps(meals, later_meals, serving)
  require calls.get(serving) is some(shown) and shown.no.has(allergen)
  require meals.get(serving) is some(meal) and not lists(meal.accepted.no, allergen)
  claim later_calls.get(serving) is some(shown) and shown.no.has(allergen)
}
