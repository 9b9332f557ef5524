// How the cook forgets old meals: a date, and then a yes.
part of app

// The date that's offered is this many days before today.
const days_to_keep = 90

pub fn App.start_forgetting(edit self, today: Date) {
  @open_dialog(:forget_date)
  @typed = "{today.plus_days(-days_to_keep) else panic("today is after the year 0")}"
}

// A date that's refused stays in its dialog, to be corrected.
pub fn App.submit_date(edit self, today: Date) {
  // It asks about the typed date and no other, and just when that would forget something.
  claim if Date.parse(unicode.trim(old @typed)) is some(typed) and typed <= today {
    @dialog
      == if meals.tally(@meals, typed).forgotten > 0 {
        some(Dialog.question(:forget(typed)))
      } else {
        none
      }
  } else {
    identical(@dialog, old @dialog) and @typed == old @typed
  }

  before = Date.parse(unicode.trim(@typed)) else {
    @notice = "Type a real date, as {today}."
    return
  }

  if before > today {
    @notice = "That's after today, {today}."
    return
  }

  tally = meals.tally(@meals, before)
  if tally.forgotten > 0 { return @ask(:forget(before)) }

  @dialog = none
  @notice = "There's nothing to forget.{tally.kept_words()}"
}

// The cook has said yes. This isn't a step to undo, since the meals mustn't come back.
pub fn App.forget(edit self, before: Date) {
  claim every serving, was in old @meals {
    if serving.given_on >= before or was.unrung.size > 0 {
      @meals.get(serving) is some(now) and meals.is_unchanged(was, now)
    } else {
      not @meals.has(serving)
    }
  }

  claim every serving, _ in @meals { (old @meals).has(serving) }
  claim identical(@kitchen, old @kitchen) and identical(@history, old @history)

  // Just as many go as the question counted.
  claim old @meals.size - @meals.size == meals.tally(old @meals, before).forgotten

  // The harm to rule out: someone is never rung about a NO, because its meal was old.
  claim every serving, shown in old @calls {
    every allergen in shown.no {
      if not names.lists((old @meals)[serving].accepted.no, allergen) {
        @calls.get(serving) is some(still) and still.no.has(allergen)
      }
    }
  } by {
    prove meals.is_fair(shown, serving, (old @meals)[serving], old @labels, old @kitchen)
    prove (old @meals)[serving].unrung.has(allergen)
    prove @meals[serving].unrung.has(allergen)
    prove meals.is_fair(@calls.get(serving), serving, @meals[serving], @labels, @kitchen)
  }

  tally = meals.tally(@meals, before)
  @notice = "Forgot {tally.forgotten.with_noun("meal")}.{tally.kept_words()}"
  @record(@kitchen, @labels, Frozen.of(meals.without_old(@meals, before)))

  // The meals that are left have been judged again, but by the same labels and kitchen.
  prove every serving, now in @meals { meals.is_unchanged((old @meals)[serving], now) } by {
    (was, call) = ((old @meals)[serving], (old @calls).get(serving))
    prove meals.is_fair(call, serving, was, old @labels, old @kitchen)
    prove meals.follows(was, now, serving, @labels, @kitchen)
    prove meals.is_fair(@calls.get(serving), serving, now, @labels, @kitchen)
  }
}
