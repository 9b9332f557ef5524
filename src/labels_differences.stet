// Tells the cook how a label differs from its dish.
part of labels

// Names each product that has left the dish and that the label understates, with those allergens.
fn Label.departed_dangers(self, kitchen: Kitchen) -> List<Text> {
  some(products) = @products else return []
  var lines = List<Text>()
  for id in @makings(kitchen).departed {
    understated = kitchen.allergens.filter(allergen => {
      understates(@says(kitchen, allergen), answers.risks_among(kitchen, [id], allergen).answer())
    })

    for risk in Risk.all {
      allergens =
        understated.filter(allergen => answers.risk_of(kitchen, id, allergen) == risk).join(", ")
      if allergens.is_empty() { continue }
      words = if risk is :unknown { "is unknown for" } else { risk.words }
      lines.push(
        if kitchen.foods.has(id) {
          "Made with {kitchen.name(id)}, which {words} {allergens}"
        } else {
          "Made with {products[id]}, which was deleted, so {words} {allergens}"
        }
      )
    }
  }

  lines
}

// Says each way in which the label differs from its dish, with the dangerous ones first.
pub fn Label.differences(self, kitchen: Kitchen) -> List<Text> {
  var urgent = @departed_dangers(kitchen)
  if not kitchen.foods.has(@dish) {
    return urgent + ["The dish was deleted, so this can't be checked."]
  }

  now = answers.row(kitchen, @dish)
  var others = List<Text>()
  for at, allergen in kitchen.allergens {
    if @answers.get(allergen) == now[at] { continue }
    printed = @says(kitchen, allergen)
    if printed == now[at] {
      others.push("{allergen}: listed in another spelling")
      continue
    }

    line = "{allergen}: was {printed?.words else "not listed"}, now {now[at].words}"
    if understates(printed, now[at]) { urgent.push(line) } else { others.push(line) }
  }

  for allergen, _ in @answers {
    if kitchen.allergens.has(allergen) or kitchen.allergen_named(allergen) is not none { continue }
    others.push("{allergen}: no longer tracked")
  }

  if @name != kitchen.name(@dish) { others.push("Renamed to {kitchen.name(@dish)}") }

  ingredients = ingredient_names(kitchen, @dish)
  added = ingredients.filter(name => not @ingredients.has(name))
  removed = @ingredients.filter(name => not ingredients.has(name))
  if not added.is_empty() { others.push("Now has: {added.join(", ")}") }
  if not removed.is_empty() { others.push("No longer has: {removed.join(", ")}") }
  urgent + others
}
