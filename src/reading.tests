// Reads long rows on small screens, using only the keys that the screen names.
import ./desk { Desk, down, escape, sample_desk }

fn words_of(text: Str) -> List<Text> {
  text.replace("│", " ").replace("┃", " ").words().map(word => Text(word))
}

// Returns all the words that are shown on the way to the end of the selected row, and comes back.
fn Desk.read_row(edit self) -> List<Text> {
  (revision, place) = (@state.revision, @state.place)
  var screen = @press("")
  if not screen.contains("There's more: press m") { return words_of(screen) }

  var seen = List<Text>(), next = @press("m")
  while next != screen {
    screen = next
    seen.append(words_of(screen))
    expect screen.contains("PgDn more") and screen.contains("Esc close")
    next = @press("\x1b[6~")
  }

  _ = @press("y{escape}")
  expect @state.dialog is none and @state.revision == revision and @state.place == place
  seen
}

// The words of the text that can't be read in order. Pages overlap, so others may come between.
fn Desk.unread(edit self, text: Str) -> Text {
  wanted = words_of(text)
  var count = 0
  for word in @read_row() {
    if wanted.get(count) == word { count += 1 }
  }

  wanted[count..].join(" ")
}

test "at 40 by 12, a suggestion's unknowns and a label's last difference can be read" {
  var desk = sample_desk((40, 12))
  _ = desk.press("/sugar\rvaDonated sweetener\rcmcmcm{escape}s")
  expect desk.unread(
    "NEW unknown: Milk, Molluscs, Mustard, Peanuts, Sesame, Soya, Sulphites, Tree nuts"
  ) == ""

  _ = desk.press("/carrots\rr\x15Tinned carrots\r4{down}")
  expect desk.unread("Now has: Tinned carrots; No longer has: Carrots") == ""
}
