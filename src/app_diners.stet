// What the cook can do to diners and their meals.
part of app

pub fn App.diner_name(self, id: DinerId) -> Str { @kitchen.diners[id].name }

// As with a product, one e too many in a run of them would wipe out a warning.
pub fn App.mark_diner(edit self, id: DinerId, stance: Stance?) {
  require @place.column < @kitchen.allergens.size
  claim if stance == :can_eat and (old @kitchen).stance(id, (old self).allergen()) == :avoids {
    identical(@kitchen, old @kitchen)
  }

  if stance == :can_eat and @kitchen.stance(id, @allergen()) == :avoids {
    return @ask(:call_edible(id))
  }

  @record_stance(id, stance)
}

pub fn App.record_stance(edit self, id: DinerId, stance: Stance?) {
  allergen: Text = @allergen()
  words = match stance {
    some(:avoids) => "avoids"
    some(:can_eat) => "can eat"
    none => "is blank for"
  }

  description = "{@diner_name(id)} {words} {allergen}."

  // allow(slow-guard): it searches the list of allergens.
  if @change(description, (edit changed) => changed.set_stance(id, allergen, stance)) {
    @move_right()
  }
}

pub fn App.start_changing_phone(edit self, id: DinerId) {
  @open_dialog(:phone(id))
  @typed = @kitchen.diners[id].phone
}

pub fn App.submit_phone(edit self, id: DinerId) {
  phone: Text = unicode.trim(@typed)
  @dialog = none
  _ = @change("Changed the phone number of {@diner_name(id)}.", (edit changed) => {
    changed.set_phone(id, phone)
  })
}

// Whether they've been given a meal whose label is still in use.
spec fn App.is_serving(self, id: DinerId) -> Bool {
  any serving, _ in @meals {
    serving.diner == id
      and @labels.get(serving.label.position()) is some(label)
      and not label.is_withdrawn
  }
}

// The numbers of the labels in use that they've been given, from the lowest.
fn App.labels_given_to(self, id: DinerId) -> List<LabelNumber> {
  claim result.is_empty() == not @is_serving(id)

  var numbers = List<LabelNumber>()
  for serving, _ in @meals {
    if serving.diner == id and not @label(serving.label).is_withdrawn {
      numbers.push_unique(serving.label)
    }
  }

  numbers.sort()
  numbers
}

pub fn App.delete_diner(edit self, id: DinerId) {
  claim if (old self).is_serving(id) {
    identical(@kitchen, old @kitchen)
  } else {
    not @kitchen.diners.has(id)
  }

  numbers = @labels_given_to(id)
  _ = @change("Deleted {@diner_name(id)}.", (edit changed) => {
    if not numbers.is_empty() { fail Refusal.has_meals(numbers) }
    changed.delete_diner(id)
  })
}

// The diner's reasons against the label's dish, as it is now.
pub fn App.reasons_against(self, serving: Serving) -> Reasons {
  verdicts.reasons(@kitchen, serving.diner, @label(serving.label).dish)
}

fn App.why_not_give(self, serving: Serving) -> Text? {
  (label, name) = (@label(serving.label), @diner_name(serving.diner))
  if label.is_withdrawn { return "Can't give it: label {serving.label} is withdrawn." }
  if label.standing(@kitchen) is not :current {
    return "Can't give it: label {serving.label} isn't current. Print a new one."
  }

  if @meals.has(serving) { return "Already given today to {name}." }
  reasons = @reasons_against(serving)
  if reasons.verdict() is :no {
    return "Can't give it: {Reasons { no: reasons.no }.words()} for {name}."
  }

  none
}

// Records the meal and moves on to the next diner. A CHECK takes a yes, which accepts its reasons.
pub fn App.give(edit self, serving: Serving, is_confirmed: Bool = false) {
  require 0 <= serving.label.position() < @labels.size
  spec label = (old @labels)[serving.label.position()]
  spec is_allowed = not (old @meals).has(serving)
    and not label.is_withdrawn
    and labels.matches(label, old @kitchen)
    and not labels.misleads(label, old @kitchen)
    and not verdicts.must_not_eat(old @kitchen, serving.diner, label.dish)
    and (is_confirmed or verdicts.can_eat(old @kitchen, serving.diner, label.dish))
  claim if is_allowed {
    @meals.get(serving) is some(meal)
      and verdicts.are_right(old @kitchen, serving.diner, label.dish, meal.accepted)
  } else {
    identical(@meals, old @meals)
  }

  claim every other: Serving { other == serving or meals.keeps(old @meals, @meals, other) }

  if @why_not_give(serving) is some(refusal) {
    @notice = refusal
    return
  }

  accepted = @reasons_against(serving)
  if accepted.verdict() is :check and not is_confirmed { return @ask(:give(serving)) }

  var given: Meals = copy @meals
  given[serving] = Meal { name: @diner_name(serving.diner), accepted }
  @record(@kitchen, @labels, Frozen.of(given))
  @notice = "Gave label {serving.label} to {@diner_name(serving.diner)}."
  if @place.row + 1 < @kitchen.diners.size { @place.row += 1 }
}

pub fn App.take_back(edit self, serving: Serving, is_confirmed: Bool = false) {
  claim if is_confirmed and not (old @calls).has(serving) {
    not @meals.has(serving)
  } else {
    identical(@meals, old @meals)
  }

  claim every other: Serving { other == serving or meals.keeps(old @meals, @meals, other) }

  if @calls.has(serving) {
    @notice = "Can't take it back: that meal is to ring."
    return
  }

  if not is_confirmed { return @ask(:take_back(serving)) }

  @notice = "Took back label {serving.label} from {@meals[serving].name}."
  @record(@kitchen, @labels, Frozen.of(@meals.filter((other, _) => other != serving)))
}

// Accepts the reasons that the list shows for this meal.
pub fn App.mark_rung(edit self, serving: Serving) {
  require @calls.has(serving)
  claim @meals.has(serving) and not @calls.has(serving)
  claim every allergen: Text {
    (was, shown, now) =
      ((old @meals)[serving].accepted, (old @calls)[serving], @meals[serving].accepted)
    now.no.has(allergen) == (was.no.has(allergen) or shown.no.has(allergen))
      and now.check.has(allergen) == (was.check.has(allergen) or shown.check.has(allergen))
  }

  claim every other: Serving { other == serving or meals.keeps(old @meals, @meals, other) }

  var given: Meals = copy @meals
  given[serving].accept(@calls[serving])
  spec rung = given[serving]
  @record(@kitchen, @labels, Frozen.of(given))
  proof meals.accepting_ends_call(
    serving,
    @labels,
    @kitchen,
    (old @calls)[serving],
    (old @meals)[serving],
    rung,
    @meals[serving],
    @calls.get(serving),
  )
  @notice = "Rung {@meals[serving].name} about label {serving.label}."
}
