// Works out whether a diner can eat a dish, and why not. Nothing here is stored.
import ./answers { carries, is_recorded_free }
import ./kitchen { DinerId, Id, Kitchen }

// The worst comes first.
pub table Verdict | words: Str {
  no              | "NO"
  check           | "CHECK"
  ok              | "OK"
}

// The allergens that make a verdict NO, and those that make it CHECK.
pub data Reasons { no: List<Text> = [], check: List<Text> = [] }

pub fn Reasons.verdict(self) -> Verdict {
  claim (result is :no) == (@no.size > 0)
  claim (result is :ok) == (@no.size == 0 and @check.size == 0)

  if not @no.is_empty() { :no } else if not @check.is_empty() { :check } else { :ok }
}

// Such as "NO (Milk), CHECK (Mustard, Soya)".
pub fn Reasons.words(self) -> Text {
  var parts = List<Text>()
  if not @no.is_empty() { parts.push("{Verdict.no.words} ({@no.join(", ")})") }
  if not @check.is_empty() { parts.push("{Verdict.check.words} ({@check.join(", ")})") }
  if parts.is_empty() { Verdict.ok.words } else { parts.join(", ") }
}

// A dish that's gone is all unknown, so neither this nor `may_have` holds of it.
pub spec fn is_free(kitchen: Kitchen, dish: Id, allergen: Str) -> Bool {
  kitchen.foods.has(dish) and is_recorded_free(kitchen, dish, allergen)
}

pub spec fn may_have(kitchen: Kitchen, dish: Id, allergen: Str) -> Bool {
  kitchen.foods.has(dish)
    and (carries(kitchen, dish, allergen, :contains)
      or carries(kitchen, dish, allergen, :may_contain))
}

// What a dish could hold, which is worked out once for all of the diners. `not_free` has the
// allergens that it isn't free of, and `declared` those that it contains or may contain.
pub data Hazards { not_free: List<Text>, declared: List<Text> }

pub fn hazards(kitchen: Kitchen, dish: Id) -> Hazards {
  claim every allergen: Text {
    result.not_free.has(allergen)
      == (kitchen.allergens.has(allergen) and not is_free(kitchen, dish, allergen))
  }

  claim every allergen: Text {
    result.declared.has(allergen)
      == (kitchen.allergens.has(allergen) and may_have(kitchen, dish, allergen))
  }

  if not kitchen.foods.has(dish) { return Hazards { not_free: kitchen.allergens, declared: [] } }

  now = answers.row(kitchen, dish)
  var found = Hazards { not_free: [], declared: [] }
  for at, allergen in kitchen.allergens {
    if now[at] is not :free { found.not_free.push(allergen) }
    if now[at].is_declared() { found.declared.push(allergen) }
  }

  found
}

pub fn Hazards.reasons(self, kitchen: Kitchen, diner: DinerId) -> Reasons {
  claim every allergen: Text {
    result.no.has(allergen)
      == (@declared.has(allergen) and kitchen.stance(diner, allergen) == :avoids)
  }

  claim every allergen: Text {
    result.check.has(allergen)
      == (@not_free.has(allergen)
        and kitchen.stance(diner, allergen) != :can_eat
        and not result.no.has(allergen))
  }

  no = @declared.filter(allergen => kitchen.stance(diner, allergen) == :avoids)
  check = @not_free.filter(
    allergen => kitchen.stance(diner, allergen) != :can_eat and not no.has(allergen)
  )
  Reasons { no, check }
}

// The rule for OK, in the cook's own words.
pub spec fn can_eat(kitchen: Kitchen, diner: DinerId, dish: Id) -> Bool {
  every allergen in kitchen.allergens {
    is_free(kitchen, dish, allergen) or kitchen.stance(diner, allergen) == :can_eat
  }
}

pub spec fn must_not_eat(kitchen: Kitchen, diner: DinerId, dish: Id) -> Bool {
  any allergen in kitchen.allergens {
    may_have(kitchen, dish, allergen) and kitchen.stance(diner, allergen) == :avoids
  }
}

// Whether these are just the diner's reasons against the dish, and give the verdict that they
// should.
pub spec fn are_right(kitchen: Kitchen, diner: DinerId, dish: Id, found: Reasons) -> Bool {
  (found.verdict() is :ok) == can_eat(kitchen, diner, dish)
    and (found.verdict() is :no) == must_not_eat(kitchen, diner, dish)
    and every allergen: Text {
      stance = kitchen.stance(diner, allergen)
      is_reason = kitchen.allergens.has(allergen)
        and not is_free(kitchen, dish, allergen)
        and stance != :can_eat
      is_no = is_reason and stance == :avoids and may_have(kitchen, dish, allergen)
      found.no.has(allergen) == is_no and found.check.has(allergen) == (is_reason and not is_no)
    }
}

pub fn reasons(kitchen: Kitchen, diner: DinerId, dish: Id) -> Reasons {
  claim are_right(kitchen, diner, dish, result)

  hazards(kitchen, dish).reasons(kitchen, diner)
}

// Returns every diner: NO, CHECK and then OK, each by name.
pub fn ranked(kitchen: Kitchen, dish: Id) -> List<DinerId> {
  claim every id: DinerId { result.has(id) == kitchen.diners.has(id) }

  found = hazards(kitchen, dish)
  var ids = kitchen.diners_by_name()
  ids.sort_by_int(id => Int(found.reasons(kitchen, id).verdict()))
  ids
}

// Returns the diners who have no OK dish on the menu.
pub fn unserved(kitchen: Kitchen) -> List<DinerId> {
  claim every id: DinerId {
    result.has(id)
      == (kitchen.diners.has(id) and every dish, food in kitchen.foods {
        not (food.is_dish() and can_eat(kitchen, id, dish))
      })
  }

  var left = kitchen.diners.keys()
  for dish, food in kitchen.foods {
    invariant every id: DinerId {
      left.has(id)
        == (kitchen.diners.has(id) and every done, each in kitchen.foods {
          _rest.has(done) or not (each.is_dish() and can_eat(kitchen, id, done))
        })
    }

    if left.is_empty() or not food.is_dish() { continue }
    found = hazards(kitchen, dish)

    // This stops at the first reason, since the table asks in every frame.
    left.retain(id => found.not_free.any(allergen => kitchen.stance(id, allergen) != :can_eat))
  }

  left
}
