// The state of the interface, and what the cook can do to it. There are no ports here.
import ./kitchen { Id, Kitchen, Mark }

// What a name that's being typed is for.
pub type Naming = new_product

pub type Dialog = name(Naming)

pub data App {
  kitchen: Frozen<Kitchen>,
  row: Size = 0,
  column: Size = 0,
  dialog: Dialog? = none,
  typed: Text = "",
  // What the last key did, or why it did nothing.
  notice: Text = "",
}

pub fn App.new(take kitchen: Kitchen) -> App { App { kitchen: Frozen.of(kitchen) } }

pub fn App.rows(self) -> List<Id> { @kitchen.listed(_ => true) }

pub fn App.selected(self) -> Id? { @rows().get(@row) }

pub fn App.allergen(self) -> Str { @kitchen.allergens[@column] }

fn App.select(edit self, id: Id) {
  if @rows().find(id) is some(row) { @row = row }
}

pub fn App.move_left(edit self) {
  if @column > 0 { @column -= 1 }
}

pub fn App.move_right(edit self) {
  if @column + 1 < @kitchen.allergens.size { @column += 1 }
}

pub fn App.open_dialog(edit self, take dialog: Dialog) {
  @dialog = dialog
  @typed.clear()
}

// Every change to the kitchen goes through here. Returns false, with the reason as the notice, if
// the kitchen refuses it.
fn App.change(
  edit self,
  take description: Text,
  apply: fn(edit Kitchen) fails kitchen.Refusal,
) -> Bool {
  var changed: Kitchen = copy @kitchen
  apply(edit changed) catch refusal {
    @notice = refusal.message()
    return false
  }

  @kitchen = Frozen.of(changed)
  @notice = description
  true
}

// Marks the selected cell and moves on to the next, so that a label can be typed in one run.
pub fn App.mark(edit self, mark: Mark?) {
  id = @selected() else return
  allergen: Text = @allergen()
  words = match mark {
    some(:contains) => "contains"
    some(:may_contain) => "may contain"
    some(:free) => "is free of"
    none => "is unknown for"
  }

  description = "{@kitchen.name(id)} {words} {allergen}."
  if @change(description, (edit changed) => changed.set_mark(id, allergen, mark)) { @move_right() }
}

// A name that's refused stays in its dialog, to be corrected.
pub fn App.submit_name(edit self, naming: Naming) {
  name = copy @typed
  match naming {
    :new_product => {
      if not @change("Added {name}.", (edit changed) => _ = changed.add_product(name)) { return }
      @column = 0
    }
  }

  @dialog = none
  @select(@kitchen.find(name) else panic("it was just named"))
}
