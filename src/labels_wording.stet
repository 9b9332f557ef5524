// The words that go on a label.
part of labels

pub table Heading | words: Str {
  contains        | "CONTAINS"
  may_contain     | "MAY CONTAIN"
  unknown         | "UNKNOWN, COULD CONTAIN"
  free            | "Free of"
}

table goes_under(heading: Heading, said: Answer) -> Bool {
  :contains    | :contains                       => true
  :may_contain | :may_contain or :may_or_unknown => true
  :unknown     | :unknown or :may_or_unknown     => true
  :free        | :free                           => true
  _            | _                               => false
}

// The allergens that the label lists after this heading.
pub fn Label.under(self, heading: Heading) -> List<Text> {
  claim every allergen: Text {
    result.has(allergen) == (@answers.get(allergen) is some(said) and goes_under(heading, said))
  }

  @answers.keys().filter(allergen => goes_under(heading, @answers[allergen]))
}

// A line of the label. One with nothing to list is left out.
spec fn listing(heading: [u8], items: [Text]) -> [u8] {
  if items.size == 0 { [] } else { heading + ": " + items.join(", ") + "\n" }
}

fn line(heading: Str, items: [Text]) -> Text {
  claim result == listing(heading, items)

  if items.is_empty() { "" } else { "{heading}: {items.join(", ")}\n" }
}

// The words that go on the meal.
pub fn Label.wording(self) -> Text {
  claim result
    == @name
      + "\n"
      + (if @ingredients == [@name] { [] } else { listing("Ingredients", @ingredients) })
      + listing("CONTAINS", @under(:contains))
      + listing("MAY CONTAIN", @under(:may_contain))
      + listing("UNKNOWN, COULD CONTAIN", @under(:unknown))
      + listing("Free of", @under(:free))
      + @footer()

  "{@name}\n" + @ingredients_line() + @allergen_lines() + @footer()
}

// A dish that's empty is listed as its own only ingredient, which isn't worth a line.
pub fn Label.ingredients_line(self) -> Text {
  if @ingredients == [@name] { "" } else { line("Ingredients", @ingredients) }
}

pub fn Label.allergen_lines(self) -> Text {
  var text = ""
  for heading in Heading.all { text.add(line(heading.words, @under(heading))) }
  text
}

pub fn Label.footer(self) -> Text { "Label {@number}, printed {@printed_on}\n" }

// The harm that a label can do: a diner reads "Free of" an allergen that's there or unknown, or
// finds no warning of one. This covers a new label, and any that's judged current.
pub proof fn no_diner_is_misled(label: Label, kitchen: Kitchen, allergen: Text) {
  require matches(label, kitchen)

  spec is_tracked = kitchen.allergens.has(allergen)
  spec is_certain = carries(kitchen, label.dish, allergen, :contains)
  claim label.under(:free).has(allergen)
    == (is_tracked and is_recorded_free(kitchen, label.dish, allergen))
  claim label.under(:contains).has(allergen) == (is_tracked and is_certain)
  claim label.under(:may_contain).has(allergen)
    == (is_tracked and not is_certain and carries(kitchen, label.dish, allergen, :may_contain))
  claim label.under(:unknown).has(allergen)
    == (is_tracked and not is_certain and carries(kitchen, label.dish, allergen, :unknown))
}
