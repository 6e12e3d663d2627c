// Decides which entries in a list of birds are refused, and which of the rest count as species.
import unicode
import ./listing { Entry }
import ./spelling { Word, is_ignored, spelling_key }

// Returns none if any entry seems to be more than a name and its remarks. A comma can't simply be
// taken for a ";", since "Warbler, Yellow" and "Sora, heard only" are one bird each.
pub fn birds_in(cell: Str) -> List<Entry>? {
  entries = try listing.entries_in(cell)
  if entries.all(entry => is_one_bird(entry)) { entries } else { none }
}

// Words after a remark may be the rest of the name, as in "Yellow-rumped (Myrtle) Warbler", or
// another bird, as in "Sora (2) Mallard (3)". There's no telling which.
fn is_one_bird(entry: Entry) -> Bool {
  not entry.name.chars.any(char => is_list_mark(char))
    and not holds_count_or_remark(entry.name)
    and not entry.words.any(word => says_how_found(word))
    and not entry.leftover.chars.any(char => is_list_mark(char) or char == '?')
    and spelling_key(entry.leftover).is_empty()
}

fn is_list_mark(char: Char) -> Bool {
  char is ',' | '&' | '+' | '|' | '\t' | '\n' | '\r' | '，' | '；' | '、'
}

// No bird's name has a digit, a colon, a bracket or a dash beside a space.
fn holds_count_or_remark(name: Str) -> Bool {
  var previous: Char = ' '
  for char in unicode.trim_where(name, char => is_ignored(char)).chars {
    if unicode.is_digit(char) or char is ':' | '=' | '[' | ']' | '（' | '）' { return true }
    if (is_dash(previous) and char.is_space()) or (previous.is_space() and is_dash(char)) {
      return true
    }

    previous = char
  }

  false
}

fn is_dash(char: Char) -> Bool { char is '-' | '–' | '—' }

// As in "Sora-heard" and "Sora seen!". It has to be the whole word, whatever doesn't show.
fn says_how_found(word: Word) -> Bool { word.spells("heard") or word.spells("seen") }

// The spelling key of the entry's species, or none if it doesn't count as one.
pub fn counted_as(entry: Entry) -> Text? {
  claim if result is some(key) { key == spelling_key(entry.name) }

  if name_rules_out(entry) or entry.remarks.any(remark => remark_rules_out(remark)) { return none }

  key = spelling_key(entry.name)
  if means_no_bird(key) { none } else { key }
}

// This follows eBird. "gull sp.", "Greater/Lesser Scaup", hybrids and domestic birds don't count.
// Nor does a bird that was doubted.
fn name_rules_out(entry: Entry) -> Bool {
  entry.name.has('/')
    or entry.name.has('?')
    or is_cross(entry)
    or entry.words.any(word => holds_ruling_word(word))
}

// Even one piece of a word can be the "x" between two parents. At either end of the name, only an
// "x" that spaces set apart is one, since that of "X-ray" isn't.
fn is_cross(entry: Entry) -> Bool {
  pieces = entry.words.flat_map(word => word.pieces)
  entry.name.contains("×")
    or (pieces.size > 2 and pieces[1..pieces.size - 1].any(piece => is_x(piece)))
    or unicode.words(entry.name).any(between_spaces => is_x(between_spaces))
}

fn is_x(text: Str) -> Bool { text.equals_no_case_ascii("x") }

// These must never count, so a character that doesn't show is read both ways: it may be within the
// ruling word, or be all that sets it apart from another.
fn holds_ruling_word(word: Word) -> Bool {
  // With a soft hyphen after its "Sp", a Sparrow is still a Sparrow.
  ["sp", "spp"].any(short => word.holds(short, next => next[0] is not 'a'..='z'))
    or ["hybrid", "domestic"].any(long => word.holds(long, _ => true))
}

// Any other remark means nothing, since it may be a count or a subspecies. So "gull (sp.)" and
// "Mallard (x Gadwall)" count.
fn remark_rules_out(remark: Str) -> Bool {
  lower = remark.lower_ascii()
  remark.has('?') or is_zero(remark) or lower.contains("hybrid") or lower.contains("domestic")
}

fn is_zero(remark: Str) -> Bool {
  unicode.trim_where(remark, char => char.is_space() or unicode.is_default_ignorable(char)) == "0"
}

// An outing that found nothing may have a dash or a word in place of an empty cell.
fn means_no_bird(key: Str) -> Bool { key is "" | "none" | "nothing" | "nil" | "nobirds" }
