// The box that picks a food, to add it to a recipe, approve it or find it.
import unicode
import extra/term_ui as ui
import ./desk { Desk, cells, sample_desk }
import ./fixtures { id_of, pie_kitchen, product, today, twins_kitchen }
import ./keyboard { clear_box, click, down, escape, right, up }
import ./kitchen { Kitchen }
import ./sample

fn Desk.ingredients(self, recipe: Str) -> List<Text> {
  made = @state.kitchen
  made.foods[id_of(made, recipe)].ingredients().map(id => Text(made.name(id)))
}

test "a whole name picks that food, and not another that has it" {
  var made = pie_kitchen()
  product(edit made, "Almond butter")
  product(edit made, "Butter beans")
  var desk = Desk.new(made)
  expect desk.press("aToast\rabutter\r").contains("Added Butter to Toast.")
  expect desk.press("abutter{down}\r").contains("Added Butter beans to Toast.")
}

test "Enter doesn't add Cream crackers for Cream, but takes a whole name at once" {
  var desk = sample_desk((80, 24))
  screen = desk.press("3aCream crackers\r/stewed\raCream\r")
  expect desk.ingredients("Stewed apples") == ["Apples", "Sugar"]
  expect screen.contains("Add to Stewed apples") and screen.contains("choose one")
  expect screen.contains("+ New product: Cream")

  expect cells(desk.press("{down}{down}\r"), "Stewed apples") == "? ? ? ? ? ? ? ? ? ? ? ? ? ?"
  _ = desk.press("abutter\r")
  expect desk.ingredients("Stewed apples") == ["Apples", "Sugar", "Cream", "Butter"]
}

test "Enter doesn't approve Sunflower spread for Sun, until it's chosen" {
  var desk = sample_desk((80, 24))
  _ = desk.press("/whole milk\rvaSun\r")
  expect desk.state.kitchen.approvals == sample.records(today()).kitchen.approvals
  expect desk.press("{down}\r").contains("Approved Sunflower spread for Whole milk.")
}

test "only the choice that Enter would take is highlighted" {
  var desk = sample_desk((80, 24))
  for (keys, expected) in [
    ("/stewed\ra", ""),
    ("ch", ""),
    (down, "Cheddar"),
    ("e", ""),
    ("ddar", "Cheddar"),
    ("s", "+ New product: cheddars"),
    ("{escape}/ch", "Cheddar"),
  ] {
    _ = desk.press(keys)
    highlighted = ui.highlighted_text(desk.draw()).lines().map(line => line.trim())
    expect highlighted.filter(line => line != "1 Menu").join("") == expected
  }
}

test "a click chooses a food" {
  var desk = sample_desk((80, 24))
  lines = desk.press("/stewed\rach").lines()
  row = lines.find_where(line => line.contains("Cheese sauce")) else panic("it isn't offered")
  expect desk.press("{click(19, row)}\r").contains("Added Cheese sauce")
}

test "Find tells twins apart by their spelling" {
  var desk = Desk.new(twins_kitchen())
  expect desk.press("{right.repeat(4)}/flour\r").contains("Gluten: contains")
  expect desk.press("/flour\u{200b}\r").contains("Gluten: free")
}

test "the name of twins selects neither, and each can be chosen, even at 40 by 12" {
  var desk = Desk.new(twins_kitchen(), (40, 12))
  expect desk.press("aBun\raflour\r").contains("Press ↓ to choose one, then Enter.")

  (downs, name) = each((1, "Flour"), (2, "Flour\u{200b}"))
  _ = desk.press("{down.repeat(downs)}\r")
  expect desk.ingredients("Bun") == [name]
}

// In the order that the box lists them. Two are twins, and the last has no visible name.
const larder: List<Text> = [
  "Almond butter",
  "Butter",
  "Butter beans",
  "Cream crackers",
  "Oat  milk",
  "Oat milk",
  "\u{200b}",
]

const phrases: List<Text> = ["butter", "BUT", " beans", "cream", " ", "\u{200b}", "oat\u{a0}milk"]

type Phrase = Int where 0 <= it < 7
type Stroke = type_more(Phrase) | clear | down | up | enter
type Strokes = List<Stroke> where it.size <= 8

fn reading(name: Str) -> Text {
  name.replace("\u{200b}", "").replace("\u{a0}", " ").lower_ascii().words().list().join(" ")
}

// The box as NOTES.md describes it. A choice is a food's name, or none for a new product.
data Picker { typed: Text = "", chosen: Int? = none }

fn Picker.choices(self) -> List<Text?> {
  wanted = reading(@typed)
  found = (["Aioli"] + larder)
    .filter(name => reading(name).contains(wanted))
    .sorted_by(name => not reading(name).starts_with(wanted))
  var choices: List<Text?> = found.map(name => some(name))
  if not wanted.is_empty() and not found.any(name => reading(name) == wanted) { choices.push(none) }
  choices
}

fn Picker.selected(self) -> Int? {
  if @chosen is not none { return @chosen }
  if reading(@typed).is_empty() { return none }
  if @choices() == [none] { return 0 }
  whole = @choices().filter(choice => choice is some(name) and reading(name) == reading(@typed))
  if whole.size == 1 { @choices().find(whole[0]) } else { none }
}

// Returns the stroke's keys.
fn Picker.apply(edit self, stroke: Stroke) -> Text {
  match stroke {
    :type_more(phrase) => {
      self = Picker { typed: @typed + phrases[phrase] }
      phrases[phrase]
    }
    :clear => {
      if not @typed.is_empty() { self = Picker {} }
      clear_box
    }
    :down => {
      @chosen = min((@selected() else -1) + 1, @choices().size - 1)
      down
    }
    :up => {
      if @selected() is some(at) { @chosen = max(at - 1, 0) }
      up
    }
    :enter => "\r"
  }
}

test "a food is added or approved just when its whole name was typed, or it was chosen" (
  strokes: Strokes,
  is_approving: Bool,
) {
  var made = Kitchen.new()
  for at, _ in larder { product(edit made, "Tin {at}") }
  for at, name in larder { made = fixtures.respelled(made, "Tin {at}", name) }
  dish = made.add_recipe("Aioli", is_on_menu: true)

  var desk = Desk.new(made), picker = Picker {}
  _ = desk.press(if is_approving { "va" } else { "\ra" })
  for stroke in strokes + [:enter] {
    screen = desk.press(picker.apply(stroke))
    now = desk.state.kitchen
    if stroke is :enter and picker.selected() is some(at) {
      taken = if is_approving {
        now.approvals.map(pair => Text(now.name(pair.substitute)))
      } else {
        desk.ingredients("Aioli")
      }

      name = picker.choices()[at] else unicode.trim(picker.typed)
      expect taken == if name == made.name(dish) { [] } else { [name] }
      return
    }

    expect desk.state.revision == 0 and desk.state.dialog is not none
    expect screen.contains("choose one") == (stroke is :enter)
  }
}

test "Find stays open if nothing matches, and offers no new product" {
  var desk = sample_desk((80, 24))
  screen = desk.press("/zzz\r")
  expect screen.contains("Find") and screen.contains("│ zzz") and not screen.contains("New product")
  expect desk.state.revision == 0
}
