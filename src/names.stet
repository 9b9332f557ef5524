// Says when two names are the same name.
import unicode

// It's drawn as a space, though Unicode doesn't count it as one.
const braille_blank = "\u{2800}"

fn is_invisible(char: Char) -> Bool {
  unicode.is_default_ignorable(char) or unicode.category(char) is :format
}

// Names have the same key if they differ only in case, in the kind or number of their spaces, or in
// invisible characters. A name with nothing visible has an empty key.
pub fn key(name: Str) -> Text {
  // It starts from `name_key`, so names that `Kitchen.flaw` would refuse always count as the same.
  folded = unicode.name_key(name).replace(braille_blank, " ")
  visible = unicode.split_where(folded, char => is_invisible(char)).join("")
  unicode.nfc(unicode.words(visible).join(" "))
}

// Whether the name is listed, in any spelling.
pub fn is_among(name: Str, listed: [Text]) -> Bool {
  claim if listed.has(name) { result }
  claim if result {
    any other in listed { other == name or key(other) == key(name) }
  }

  listed.has(name) or listed.any(other => key(other) == key(name))
}

// The same, for claims, which need a value even where a key is too long to fit in memory.
pub spec fn lists(listed: [Text], name: Str) -> Bool {
  listed.has(name) or (is_among(name, listed) returns _ and is_among(name, listed))
}
