// The keys that a page offers. Unlike `ui.key_help`, this never parts a key from its words.
import extra/term_ui as ui
import extra/tui { Key, Run, Style }

pub type Keys { offered: List<(Text, Text)> = [] }

pub fn Keys.new() -> Keys { Keys {} }

table name_of(key: Key) -> Text {
  :char(char) => "{char}"
  :enter      => "Enter"
  :escape     => "Esc"
  :left       => "←"
  :right      => "→"
  else        => panic("a page only offers keys that have a name here")
}

// Returns true when the key is pressed. It works even if it isn't offered.
pub fn Keys.is_pressed(edit self, key: Key, help: Str, is_offered: Bool = true) -> Bool {
  if is_offered { @offered.push((name_of(key), help)) }
  ui.is_pressed(key)
}

pub fn Keys.is_typed(edit self, char: Char, help: Str, is_offered: Bool = true) -> Bool {
  @is_pressed(:char(char), help, is_offered)
}

fn wrapped(offered: [(Text, Text)], width: Size) -> List<List<Run>> {
  var lines = List<List<Run>>(), line = List<Run>()
  for (name, help) in offered {
    needed = tui.row_width(line) + tui.display_width("{name} {help}")
    if needed > width and not line.is_empty() { lines.push(replace(edit line, [])) }
    line.push(Run { text: name, style: Style { bold: true, color: :cyan } })
    line.push(Run { text: " {help}  " })
  }

  lines.push(line)
  lines
}

// If they don't all fit, the later ones are left out, but not the last two, which are help and
// quit.
pub fn Keys.show(self, width: Size, max_lines: Size) {
  var shown = copy @offered
  while shown.size > 2 and wrapped(shown, width).size > max_lines {
    _ = shown.remove(shown.size - 3)
  }

  for line in wrapped(shown, width) { ui.styled_text(line) }
}
