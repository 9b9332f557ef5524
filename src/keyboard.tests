// The keys that the tests of other modules type, as a terminal sends them. Enter is just "\r".
import ./kitchen { Mark }

pub const up = "\x1b[A"
pub const down = "\x1b[B"
pub const right = "\x1b[C"
pub const left = "\x1b[D"
pub const home = "\x1b[H"
pub const end = "\x1b[F"
pub const page_down = "\x1b[6~"
pub const escape = "\x1b"
pub const ctrl_c = "\x03"
pub const clear_box = "\x15"  // Ctrl-U

pub fn alt(letter: Char) -> Text { "{escape}{letter}" }

pub fn paste(text: Str) -> Text { "\x1b[200~{text}\x1b[201~" }

// The column and the row count from 0.
pub fn click(column: Size, row: Size) -> Text {
  "\x1b[<0;{column + 1};{row + 1}M\x1b[<0;{column + 1};{row + 1}m"
}

pub fn key_for(mark: Mark?) -> Text { (mark?.name else "blank")[..1] }

// Some of the usual allergens' columns.
pub const eggs = 2
pub const fish = 3
pub const gluten = 4
pub const lupin = 5
pub const milk = 6
pub const mustard = 8
pub const peanuts = 9
pub const tree_nuts = 13

// Returns the keys that select this column from any other, in a table of up to 15.
pub fn to_column(column: Size) -> Text { left.repeat(14) + right.repeat(column) }

// Returns the keys that select a product's cell, from any page.
pub fn to_cell(product: Str, column: Size) -> Text { "3/{product}\r{to_column(column)}" }
