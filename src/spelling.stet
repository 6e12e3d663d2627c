// What matters in the way that a bird's name is written, and what doesn't.
import unicode

// People differ over capitals, spaces and punctuation, and pasted text has characters that don't
// show.
pub fn spelling_key(name: Str) -> Text {
  var key = ""
  for char in unicode.name_key(name).chars {
    if not is_ignored(char) { key.push_char(char) }
  }

  key
}

pub fn is_ignored(char: Char) -> Bool {
  char.is_space()
    or unicode.is_punctuation_or_symbol(char)
    or unicode.is_default_ignorable(char)
    or char is 'ʼ' | 'ʻ'  // Unicode has these apostrophes as letters.
}
