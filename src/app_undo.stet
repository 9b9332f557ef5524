// How a change to the kitchen is made, and undone.
part of app

// Each step keeps a whole kitchen, so the oldest are dropped.
const undo_steps = 100

pub data UndoStep { before: Frozen<Kitchen>, description: Text, made_at: Bookmark }

// Every change to the kitchen goes through here. Returns false, with the reason as the notice, if
// the kitchen refuses it. One that alters nothing is a step to undo too, or else undo would take
// back the key before it.
fn App.change(edit self, take description: Text, apply: fn(edit Kitchen) fails Refusal) -> Bool {
  var changed: Kitchen = copy @kitchen
  apply(edit changed) catch refusal {
    @notice = refusal.message()
    return false
  }

  @notice = description
  @history.push(UndoStep { before: @kitchen, description, made_at: @bookmark() })
  if @history.size > undo_steps { _ = @history.remove(0) }
  @adopt(Frozen.of(changed))
  true
}

pub fn App.undo(edit self) {
  claim if (old @history).last() is some(step) {
    identical(@kitchen.foods, step.before.foods)
      and identical(@kitchen.diners, step.before.diners)
      and @kitchen.allergens == step.before.allergens
      and @kitchen.approvals == step.before.approvals
      and @history.size == old @history.size - 1
  }

  step = @history.pop() else {
    @notice = "There's nothing to undo."
    return
  }

  var restored: Kitchen = copy @kitchen
  restored.restore(step.before)
  @adopt(Frozen.of(restored))
  @notice = "Undone: {step.description}"

  // A mark moves the cursor on, so the rest of a label would be typed one cell out.
  if step.made_at.place.page == @place.page { @return_to(step.made_at) }
}

// A change may reorder the rows and columns, or remove the food or diner that a page is about.
fn App.adopt(edit self, take changed: Frozen<Kitchen>) {
  proved require is_sound(changed)
  claim identical(@kitchen, changed)

  var bookmarks = @trail + [@bookmark()]
  @record(changed, @labels, @meals)
  bookmarks.retain(bookmark => not bookmark.place.page.is_lost(@kitchen))
  @return_to(bookmarks.pop() else panic("the first place is a tab"))
  @trail = bookmarks
}
