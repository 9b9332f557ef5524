// How the cook forgets old meals: a date, and then a yes.
part of app

// The date that's offered is this many days before today.
const days_to_keep = 90

pub fn App.start_forgetting(edit self, today: Date) {
  @open_dialog(:forget_date)
  @typed = "{today.plus_days(-days_to_keep) else panic("today is after the year 0")}"
}

// A date that's refused stays in its dialog, to be corrected.
pub fn App.submit_date(edit self, today: Date) {
  before = Date.parse(unicode.trim(@typed)) else {
    @notice = "Type a real date, as {today}."
    return
  }

  if before > today {
    @notice = "That's after today, {today}."
    return
  }

  tally = meals.tally(@meals, before)
  if tally.forgotten > 0 { return @open_dialog(:forget(before)) }

  @dialog = none
  @notice = "There's nothing to forget.{tally.kept_words()}"
}

// The cook has said yes. This isn't a step to undo, since the meals mustn't come back.
pub fn App.forget(edit self, before: Date) {
  tally = meals.tally(@meals, before)
  @dialog = none
  @notice = "Forgot {tally.forgotten.with_noun("meal")}.{tally.kept_words()}"
  @record(@kitchen, @labels, Frozen.of(meals.without_old(@meals, before)))
}
