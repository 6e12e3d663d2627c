// What matters in the way that a bird's name is written, and what doesn't.
import unicode

// People differ over capitals, spaces and punctuation, and pasted text has characters that don't
// show.
pub fn spelling_key(name: Str) -> Text {
  var key = ""
  for char in unicode.name_key(name).chars {
    if not is_ignored(char) { key.push_char(char) }
  }

  key
}

pub fn is_ignored(char: Char) -> Bool {
  char.is_space()
    or unicode.is_punctuation_or_symbol(char)
    or unicode.is_default_ignorable(char)
    or char is 'ʼ' | 'ʻ'  // Unicode has these apostrophes as letters.
}

// What a reader sees as one word: any space or punctuation ends it. Characters that don't show cut
// it into `pieces`. There's no telling whether such a character is within a word, as a soft hyphen
// is, or stands for a space, so each rule says which way it reads them.
pub data Word { pieces: List<Str> }

pub fn words_in(name: Str) -> List<Word> {
  split_at(name, char => is_ignored(char) and not unicode.is_default_ignorable(char))
    .map(word => Word { pieces: split_at(word, char => unicode.is_default_ignorable(char)) })
}

fn split_at(text: Str, is_gap: fn(Char) -> Bool) -> List<Str> {
  var parts = unicode.split_where(text, is_gap)
  parts.retain(part => not part.is_empty())
  parts
}

// Whether all of its pieces together spell `wanted`, in any capitals.
pub fn Word.spells(self, wanted: Str) -> Bool { @end_of(wanted, 0) == @pieces.size }

// Whether some run of its pieces spells `wanted`, and any piece after that run `may_follow` it.
pub fn Word.holds(self, wanted: Str, may_follow: fn(Str) -> Bool) -> Bool {
  for first in 0..@pieces.size {
    end = @end_of(wanted, first) else continue
    if end == @pieces.size or may_follow(@pieces[end]) { return true }
  }

  false
}

// If a run of pieces from `first` spells `wanted`, this is the position after that run.
fn Word.end_of(self, wanted: Str, first: Size) -> Size? {
  var left = wanted.bytes
  for i in first..@pieces.size {
    piece = @pieces[i]
    if not left.first_items(piece.size).equals_no_case_ascii(piece) { return none }
    left = left[piece.size..]
    if left.is_empty() { return i + 1 }
  }

  none
}
