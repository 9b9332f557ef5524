// Reads long rows on small screens, using only the keys that the screen names.
import ./desk { Desk, sample_desk }
import ./fixtures { id_of, product, today }
import ./keyboard { clear_box, down, escape, page_down }
import ./kitchen { Kitchen, Mark }
import ./labels { LabelNumber }
import ./meals { Meal, Serving }
import ./storage
import ./verdicts { Reasons }

fn words_of(text: Str) -> List<Text> {
  text.replace("│", " ").replace("┃", " ").words().map(word => Text(word))
}

// Returns all the words that are shown on the way to the end of the selected row, and comes back.
fn Desk.read_row(edit self) -> List<Text> {
  (revision, place) = (@state.revision, @state.place)
  var screen = @press("")
  if not screen.contains("There's more: press m") { return words_of(screen) }

  var seen = List<Text>(), next = @press("m")
  while next != screen {
    screen = next
    seen.append(words_of(screen))
    expect screen.contains("PgDn more") and screen.contains("Esc close")
    next = @press(page_down)
  }

  _ = @press("y{escape}")
  expect @state.dialog is none and @state.revision == revision and @state.place == place
  seen
}

// The words of the text that can't be read in order. Pages overlap, so others may come between.
fn Desk.unread(edit self, text: Str) -> Text {
  wanted = words_of(text)
  var count = 0
  for word in @read_row() {
    if wanted.get(count) == word { count += 1 }
  }

  wanted[count..].join(" ")
}

test "at 40 by 12, a suggestion's unknowns and a label's last difference can be read" {
  var desk = sample_desk((40, 12))
  _ = desk.press("/sugar\rvaDonated sweetener\rcmcmcm{escape}s")
  expect desk.unread(
    "NEW unknown: Milk, Molluscs, Mustard, Peanuts, Sesame, Soya, Sulphites, Tree nuts"
  ) == ""

  _ = desk.press("/carrots\rr{clear_box}Tinned carrots\r4{down}")
  expect desk.unread("Now has: Tinned carrots; No longer has: Carrots") == ""
}

test "the screen says that there's more just when the selected row is cut, also as it's resized" {
  var desk = sample_desk((40, 12))
  _ = desk.press("/sugar\rvaDonated sweetener\rcmcmcm{escape}s")
  for rows in List.filled_by(25, turn => 12 + (turn - 12).abs()) {
    desk.session.resize((40, rows))
    screen = desk.press("")
    expect screen.contains("There's more") != screen.contains("Tree nuts")
  }

  expect desk.press("4m{escape}{down}").contains("current        2")
  expect not desk.press("m").contains("There's more") and desk.state.dialog is none
}

type Columns = Int where 40 <= it <= 90
type Rows = Int where 12 <= it <= 26
type Packet = List<Mark?> where it.size <= 30
type NameLength = Int where 0 <= it <= 60

test "from 40 by 12 up, each list's selected row can be read to its end" (
  columns: Columns,
  rows: Rows,
  extra_marks: Packet,
  usual_marks: [Mark?; 14],
  length: NameLength,
  is_unsaved: Bool,
) {
  set_time_limit(120s)

  // The pie's label was printed and given when its tin was free of everything.
  var made = Kitchen.new()
  for at, _ in extra_marks { made.add_allergen("Extra{at}") }
  tin = "Tin{" long".repeat(length)}"
  for name in [tin, "Jar", "Box"] { product(edit made, name) }
  fixtures.recipe(edit made, "Pie", [tin, "Jar"], is_on_menu: true)
  for name in [tin, "Box"] { made.approve(id_of(made, "Jar"), id_of(made, name)) }
  printed =
    List.filled_by(2, at => labels.print(made, id_of(made, "Pie"), LabelNumber(at + 1), today()))
  diner = made.add_diner("Ann")
  serving = Serving { label: 1, diner, given_on: today() }

  var marks: List<Mark?> = copy usual_marks[..]
  marks[0] = none
  marks.extend(extra_marks)
  for at, mark in marks {
    made.set_mark(id_of(made, tin), copy made.allergens[at], mark)
  }

  given = Map.of_pairs([(serving, Meal { name: "Ann", accepted: Reasons {} })])
  var desk = Desk.new(made, (columns, rows), printed, given)
  if is_unsaved { desk.state.save_problem = "{storage.Replaced {}}" }

  var warnings = "{tin} in place of Jar, in Pie"
  kinds: List<(Text, Mark?)> = [
    ("contains", :contains),
    ("may contain", :may_contain),
    ("unknown", none),
  ]
  for (words, mark) in kinds {
    allergens =
      made.allergens.filter(allergen => made.foods[id_of(made, tin)].mark(allergen) == mark)
    if not allergens.is_empty() { warnings.add(" NEW {words}: {allergens.join(", ")}") }
  }

  reasons = desk.state.calls[serving].words()
  pages: List<(Text, Text)> = [
    ("1s{down}", warnings),
    ("4{down}", printed[0].differences(made).join("; ")),
    ("e", "Ann {reasons}"),
    (down, "to Ann {reasons} · to ring"),
    ("1e", "Ann {reasons}"),
    ("5\r", "Pie {reasons}"),
    ("R", "Ann no phone Pie, label 1, 2027-01-08 {reasons}"),
    ("1t{down}", "{tin} unknown (left blank)"),
  ]
  for (keys, text) in pages {
    _ = desk.press(keys)
    expect desk.unread(text) == ""
  }
}
