// Chooses which allergens get a column on the screen, and sums up the rest.
import ./answers { Answer }
import ./kitchen { Stance }

pub const cell_width = 4
const min_name_width = 18
const max_name_width = 40

// The width of the names, and the allergens that fit beside them.
pub data Layout { name_width: Size, first: Size, end: Size }

// How many allergens get a column. If that isn't all, one more column is kept to sum up the rest.
pub fn fitting(width: Size, allergens: Size) -> Size {
  cells = (width - 1 - min_name_width) / cell_width  // The list's scroll bar takes a column.
  if allergens <= max(cells, 1) { allergens } else { max(cells - 1, 1) }
}

// If the allergens don't all fit, this scrolls sideways to keep the selected one in view.
pub fn layout(width: Size, allergens: Size, selected: Size) -> Layout {
  require selected < allergens
  claim result.first <= selected < result.end <= allergens

  // On a screen with room for a letter and two cells, no cell is past the edge, nor is the summary.
  claim if width >= 2 + 2 * cell_width {
    cells = result.end - result.first
    result.name_width + cell_width * (if cells < allergens { cells + 1 } else { cells }) < width
  }

  shown = fitting(width, allergens)
  cells = if shown < allergens { shown + 1 } else { shown }
  first = max(selected + 1 - shown, 0)
  name_width = (width - 1 - cells * cell_width).clamp(1, max_name_width)
  Layout { name_width, first, end: first + shown }
}

// Sums up the answers in a food's row that have no column, as each of "contains", "may contain" and
// "unknown" that's among them. Those are about different allergens, so none hides another.
pub fn Layout.out_of_sight(self, row: [Answer]) -> List<Answer> {
  require @first <= @end <= row.size
  claim result.size <= 3 and not result.has(:may_or_unknown)  // So the symbols fit in one cell.
  claim result.is_empty() == (@end - @first == row.size)
  claim result.has(:contains)
    == any at, answer in row { not (@first <= at < @end) and answer is :contains }
  claim result.has(:may_contain) == any at, answer in row {
    not (@first <= at < @end) and answer is :may_contain | :may_or_unknown
  }

  claim result.has(:unknown) == any at, answer in row {
    not (@first <= at < @end) and answer is :unknown | :may_or_unknown
  }

  claim if result.has(:free) {
    every at, answer in row { @first <= at < @end or answer is :free }
  }

  var summary = List<Answer>()
  if @hides(row, answer => answer is :contains) { summary.push(:contains) }
  if @hides(row, answer => answer is :may_contain | :may_or_unknown) { summary.push(:may_contain) }
  if @hides(row, answer => answer is :unknown | :may_or_unknown) { summary.push(:unknown) }
  if summary.is_empty() and @end - @first < row.size { summary.push(:free) }
  summary
}

// The same for a diner's row, as each of "avoids" and blank that has no column.
pub fn Layout.stances_out_of_sight(self, row: [Stance?]) -> List<Stance?> {
  require @first <= @end <= row.size
  claim result.size <= 2
  claim result.is_empty() == (@end - @first == row.size)
  claim result.has(:avoids)
    == any at, stance in row { not (@first <= at < @end) and stance == :avoids }
  claim result.has(none) == any at, stance in row { not (@first <= at < @end) and stance is none }
  claim if result.has(:can_eat) {
    every at, stance in row { @first <= at < @end or stance == :can_eat }
  }

  var summary = List<Stance?>()
  if @hides(row, stance => stance == :avoids) { summary.push(:avoids) }
  if @hides(row, stance => stance is none) { summary.push(none) }
  if summary.is_empty() and @end - @first < row.size { summary.push(:can_eat) }
  summary
}

fn Layout.hides<T>(self, row: [T], is_wanted: fn(T) -> Bool) -> Bool {
  row[..@first].any(is_wanted) or row[@end..].any(is_wanted)
}
