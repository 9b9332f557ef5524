// How the cook prints labels and withdraws them.
part of app

pub fn App.label(self, number: LabelNumber) -> read Label { @labels[number.position()] }

// The numbers of the labels in use that `is_wanted` accepts, from the lowest.
fn App.labels_in_use(self, is_wanted: fn(Label) -> Bool) -> List<LabelNumber> {
  claim result.is_empty() == every label in @labels { label.is_withdrawn or not is_wanted(label) }

  @labels.filter(label => not label.is_withdrawn and is_wanted(label)).map(label => label.number)
}

pub fn App.next_label(self, dish: Id, today: Date) -> Label {
  labels.print(@kitchen, dish, LabelNumber.at(@labels.size), today)
}

pub fn App.print_label(edit self, dish: Id, today: Date) {
  claim @labels.size == old @labels.size + 1
  claim every at, label in old @labels { identical(@labels[at], label) }
  claim @labels.last() is some(label)
    and Int(label.number) == @labels.size
    and label.dish == dish
    and not label.is_withdrawn
    and labels.matches(label, @kitchen)
    and not labels.misleads(label, @kitchen)
    and every id: Id {
      label.was_printed_with(id) == labels.has_product(@kitchen, dish, id)
    }

  label = @next_label(dish, today)
  @notice =
    "Label {label.number} goes to {storage.label_file(label.number)} in the kitchen's folder."
  var printed: List<Label> = copy @labels
  printed.push(label)
  here = @bookmark()
  @record(@kitchen, Frozen.of(printed), @meals)
  @return_to(here)
}

// The cursor keeps its position, so that a run of labels can be withdrawn one after another. One w
// too many in such a run would wipe out a warning, so an unsafe label takes a yes. A withdrawn
// label's meals aren't judged, so one with a meal to ring stays in use.
pub fn App.toggle_withdrawn(edit self, number: LabelNumber, is_confirmed: Bool = false) {
  require 0 <= number.position() < @labels.size
  claim @labels.size == old @labels.size
  claim every at, label in old @labels {
    is_held = not label.is_withdrawn
      and ((not is_confirmed and labels.misleads(label, old @kitchen))
        or any serving, _ in old @calls { serving.label == number })
    is_toggled = at == number.position() and not is_held
    identical(@labels[at], Label { ..label, is_withdrawn: label.is_withdrawn != is_toggled })
  }

  is_withdrawn = not @label(number).is_withdrawn
  if is_withdrawn and @calls.any((serving, _) => serving.label == number) {
    @notice = "Can't withdraw it: label {number} has a meal to ring."
    return
  }

  if is_withdrawn and not is_confirmed and @label(number).standing(@kitchen) is :unsafe {
    return @ask(:withdraw(number))
  }

  var printed: List<Label> = copy @labels
  printed[number.position()].is_withdrawn = is_withdrawn
  @record(@kitchen, Frozen.of(printed), @meals)
  @notice = if is_withdrawn {
    "Withdrew label {number}. If that's a slip, find it below and press w again."
  } else {
    "Label {number} is back in use."
  }
}
