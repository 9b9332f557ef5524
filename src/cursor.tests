// Where the cursor is after a change, an undo or Esc, so that the next key lands where it's meant
// to.
import ./app
import ./desk { Desk, cells, sample_desk }
import ./fixtures { Slot, id_of, pie_kitchen, product }
import ./keyboard { clear_box, down, escape, home, key_for, milk, right, to_column }
import ./kitchen { Kitchen, Mark }

test "Esc comes back to the same product, though a new one is now listed above it" {
  var desk = sample_desk((80, 24))
  expect desk.press("/butter\rvaAlmond spread\r{escape}").contains("Celery: free · Butter")
}

test "after a label is printed again, w withdraws the old one" {
  var desk = sample_desk((80, 24))
  expect desk.press("4{down}pyw").contains("Withdrew label 2.")
}

// Changes that reorder the lists. Each starts and ends on the page of the sample's Fish pie.
type Errand = new_product(Slot) | rename(row: Slot, Slot) | drop_allergen(Slot) | print | undo
type Errands = List<Errand> where it.size <= 6

const initials = "AFMZ"

fn Errand.keys(self, turn: Size) -> Text {
  match self {
    :new_product(initial) => "a{initials[initial..=initial]} new {turn}\r"
    :rename(row, initial) =>
      "{home}{down.repeat(row)}r{clear_box}{initials[initial..=initial]} {turn}\r"
    :drop_allergen(column) => "{to_column(column)}Dy"
    :print => "{home}py"
    :undo => "u"
  }
}

// The Labels tab is drawn from the reviews, so that's where its selected label is read.
fn Desk.selected(self) -> app.Entry? {
  row = @state.place.row
  if @state.place.page is :labels { return :label(@state.reviews[row].number) }
  @state.entries().get(row)
}

test "whatever changes elsewhere, the cursor stays on its food or label, and its allergen" (
  errands: Errands,
  row: Slot,
  column: Slot,
) {
  set_time_limit(120s)
  var desk = sample_desk((80, 24))
  _ = desk.press("{right.repeat(column)}{each("1", "2", "3", "4", "1t")}{down.repeat(row)}")
  selected = desk.selected()
  allergen: Text = desk.state.allergen()

  _ = desk.press("/fish pie\r")
  for turn, errand in errands { _ = desk.press(errand.keys(turn)) }
  is_tracked = desk.state.kitchen.allergens.has(allergen)

  // Then each change is undone, from the page that the cook came back to.
  for key in [escape] + List.filled(errands.size, "u") {
    _ = desk.press(key)
    expect desk.selected() == selected
    expect not is_tracked or desk.state.allergen() == allergen
  }
}

test "the label of a product that's added from a recipe starts at the first allergen" {
  var desk = Desk.new(pie_kitchen())
  screen = desk.press("{right.repeat(milk)}\raPrawns\rfcffffffffffff")
  expect cells(screen, "  Prawns") == "F C F F F F F F F F F F F F"
}

test "a slip that's undone is typed again in the same cell" {
  var desk = Desk.new(Kitchen.new())
  expect cells(desk.press("aBread\rffcuffcfffffffff"), "Bread") == "F F F F C F F F F F F F F F"
}

// What a packet says about one allergen, and whether the cook first types something else for it.
data Entry { mark: Mark?, slips: Bool, slip: Mark? }

test "a blank row ends up as its packet reads, however it came about and whatever was undone" (
  packet: [Entry; 14],
  column: Slot,
) {
  var made = pie_kitchen(), way = each("3aTin\r", "\raTin\r", "vaTin\r", "/tin\rn")
  if way.ends_with("n") { product(edit made, "Tin") }

  var desk = Desk.new(made)
  _ = desk.press("{right.repeat(column)}{way}")
  for entry in packet {
    if entry.slips { _ = desk.press("{key_for(entry.slip)}u") }
    _ = desk.press(key_for(entry.mark))
  }

  tin = desk.state.kitchen.foods[id_of(desk.state.kitchen, "Tin")]
  expect made.allergens.map(allergen => tin.mark(allergen)) == packet.map(entry => entry.mark)
}

test "a new recipe opens at the first allergen, and Esc goes back to its row" {
  var desk = sample_desk((80, 24))
  screen = desk.press("2{to_column(milk)}aGravy\r")
  expect screen.contains("Recipes › Gravy") and screen.contains("Celery: unknown · Gravy")

  back = desk.press(escape)
  expect not back.contains(" › ") and back.contains("Celery: unknown · Gravy")
  expect not desk.press("1").contains("Gravy")
}

test "a phone number leaves the cursor alone, and a new allergen or diner is selected" {
  var desk = sample_desk((80, 24))
  expect desk.press("5{down}{to_column(milk)}p{clear_box}123\r")
    .contains("Milk: can eat · Diner B · 123")
  expect desk.press("AKiwi\r").contains("Kiwi: blank · Diner B")
  expect desk.press("aAnn\r").contains("Celery: blank · Ann") and desk.state.place.row == 0
}
