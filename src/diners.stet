// What the cook has recorded about the people who eat the food.
part of kitchen

// Stands for one diner for good, whatever they're renamed to.
pub type DinerId = distinct Int

// Whether a diner can have an allergen. As with a product's mark, a blank is the absence of one.
pub type Stance = avoids | can_eat

// The phone number is empty if they have none.
pub data Diner { name: Text, phone: Text = "", marks: Map<Text, Stance> = Map() }

// A diner who's gone is all blank.
pub fn Kitchen.stance(self, id: DinerId, allergen: Str) -> Stance? {
  diner = try @diners.get(id)
  diner.marks.get(allergen)
}

pub fn Kitchen.phone_words(self, id: DinerId) -> Str {
  if @diners.get(id) is some(diner) and not diner.phone.is_empty() {
    diner.phone
  } else {
    "no phone"
  }
}

// Whether each diner's mark in `other` is in the same cell of `kitchen`.
pub spec fn has_stances_of(kitchen: Kitchen, other: Kitchen) -> Bool {
  every id, diner in other.diners {
    every allergen, stance in diner.marks { kitchen.stance(id, allergen) == stance }
  }
}

pub spec fn Kitchen.is_avoided(self, allergen: Str) -> Bool {
  any _, diner in @diners { diner.marks.get(allergen) == :avoids }
}

// Whether the kitchens differ in nothing but this one diner.
spec fn differs_only_for(before: Kitchen, after: Kitchen, id: DinerId) -> Bool {
  identical(after.foods, before.foods) and every other: DinerId {
    other == id or identical(after.diners.get(other), before.diners.get(other))
  }
}

// Returns every diner, in the order of their names.
pub fn Kitchen.diners_by_name(self) -> List<DinerId> {
  claim every id: DinerId { result.has(id) == @diners.has(id) }

  var named = @diners.keys().map(id => (unicode.name_key(@diners[id].name), id))
  named.sort_by(entry => entry.0[..])
  named.map(entry => entry.1)
}

pub fn Kitchen.diner_named(self, name: Str) -> DinerId? {
  key = names.key(name)
  @diners.keys().first_where(id => names.key(@diners[id].name) == key)
}

pub fn Kitchen.add_diner(edit self, typed_name: Str) -> DinerId {
  claim if succeeds {
    not (old self).has_issued_diner(result) and differs_only_for(old self, self, result)
  }

  claim if succeeds { @diners.has(result) and @diners[result].marks.is_empty() }

  name = clean_name(typed_name)
  if @diner_named(name) is some(other) { fail Refusal.name_taken(@diners[other].name) }

  id = DinerId(@next_diner)
  @next_diner += 1
  @diners[id] = Diner { name }
  id
}

pub fn Kitchen.rename_diner(edit self, id: DinerId, typed_name: Str) {
  require @diners.has(id)
  claim differs_only_for(old self, self, id)

  name = clean_name(typed_name)
  if @diner_named(name) is some(other) and other != id {
    fail Refusal.name_taken(@diners[other].name)
  }

  @diners[id].name = name
}

pub fn Kitchen.set_phone(edit self, id: DinerId, phone: Str) {
  require @diners.has(id)
  claim differs_only_for(old self, self, id)

  @diners[id].phone = phone
}

// Records whether a diner can have an allergen, or with none, makes that cell blank.
pub fn Kitchen.set_stance(edit self, id: DinerId, allergen: Str, stance: Stance?) {
  require @diners.has(id), @allergens.has(allergen)
  claim @stance(id, allergen) == stance
  claim differs_only_for(old self, self, id)
  claim every other: Text {
    other == allergen or @stance(id, other) == (old self).stance(id, other)
  }

  edit marks = @diners[id].marks
  if stance is some(recorded) {
    marks[allergen] = recorded
  } else {
    _ = marks.swap_remove(allergen)
  }
}

pub fn Kitchen.delete_diner(edit self, id: DinerId) {
  claim not @diners.has(id) and differs_only_for(old self, self, id)

  _ = @diners.swap_remove(id)
}

// Whether this id was ever given to a diner, even one who has gone since.
pub fn Kitchen.has_issued_diner(self, id: DinerId) -> Bool { Int(id) < @next_diner }

// Returns the diners with their marks for this allergen erased.
fn without_marks(diners: Map<DinerId, Diner>, allergen: Str) -> Map<DinerId, Diner> {
  claim every id, _ in result { diners.has(id) }
  claim every id, diner in diners {
    result.has(id) and every other: Text {
      result[id].marks.get(other) == if other == allergen { none } else { diner.marks.get(other) }
    }
  }

  var erased = copy diners
  for id, _ in diners {
    invariant every each, _ in erased { diners.has(each) }
    invariant every each, diner in diners {
      erased.has(each) and every other: Text {
        is_erased = other == allergen and not _rest.has(each)
        erased[each].marks.get(other) == if is_erased { none } else { diner.marks.get(other) }
      }
    }

    _ = erased[id].marks.swap_remove(allergen)
  }

  erased
}

fn Kitchen.diners_flaw(self) -> Text? {
  claim if result is none { has_no_stray_stance(self) }

  var keys = Set<Text>()
  for _, diner in @diners {
    if not keys.add(names.key(diner.name)) { return "two diners are named {diner.name}" }
    for allergen, _ in diner.marks {
      if not @allergens.has(allergen) {
        return "{diner.name} is marked for {allergen}, which isn't tracked"
      }
    }
  }

  none
}

pub spec fn has_no_stray_stance(kitchen: Kitchen) -> Bool {
  every _, diner in kitchen.diners {
    every allergen, _ in diner.marks { kitchen.allergens.has(allergen) }
  }
}
