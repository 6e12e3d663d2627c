// Decides which entries in a list of birds are refused, and which of the rest count as species.
import unicode
import ./listing { Entry }
import ./spelling { is_ignored, spelling_key }

// Returns none if any entry seems to be more than a name and its remarks. A comma can't simply be
// taken for a ";", since "Warbler, Yellow" and "Sora, heard only" are one bird each.
pub fn birds_in(cell: Str) -> List<Entry>? {
  entries = try listing.entries_in(cell)
  if entries.all(entry => is_one_bird(entry)) { entries } else { none }
}

// Words after a remark may be the rest of the name, as in "Yellow-rumped (Myrtle) Warbler", or
// another bird, as in "Sora (2) Mallard (3)". There's no telling which.
fn is_one_bird(entry: Entry) -> Bool {
  not entry.name.chars.any(char => is_list_mark(char))
    and not holds_count_or_remark(entry.name)
    and not says_how_found(entry.name)
    and not entry.leftover.chars.any(char => is_list_mark(char) or char == '?')
    and spelling_key(entry.leftover).is_empty()
}

fn is_list_mark(char: Char) -> Bool {
  char is ',' | '&' | '+' | '|' | '\t' | '\n' | '\r' | '，' | '；' | '、'
}

// No bird's name has a digit, a colon, a bracket or a dash beside a space.
fn holds_count_or_remark(name: Str) -> Bool {
  var previous: Char = ' '
  for char in unicode.trim_where(name, char => is_ignored(char)).chars {
    if unicode.is_digit(char) or char is ':' | '=' | '[' | ']' | '（' | '）' { return true }
    if (is_dash(previous) and char.is_space()) or (previous.is_space() and is_dash(char)) {
      return true
    }

    previous = char
  }

  false
}

// Any punctuation ends a word here, as in "Sora-heard" and "Sora seen!".
fn says_how_found(name: Str) -> Bool {
  var plain = ""
  for char in name.chars {
    if not unicode.is_default_ignorable(char) {
      plain.push_char(if is_ignored(char) { ' ' } else { char })
    }
  }

  has_word(plain, "heard") or has_word(plain, "seen")
}

fn is_dash(char: Char) -> Bool { char is '-' | '–' | '—' }

// The spelling key of the entry's species, or none if it doesn't count as one.
pub fn counted_as(entry: Entry) -> Text? {
  claim if result is some(key) { key == spelling_key(entry.name) }

  if name_rules_out(entry.name) or entry.remarks.any(remark => remark_rules_out(remark)) {
    return none
  }

  key = spelling_key(entry.name)
  if means_no_bird(key) { none } else { key }
}

// This follows eBird. "gull sp.", "Greater/Lesser Scaup", hybrids and domestic birds don't count.
// Nor does a bird that was doubted.
fn name_rules_out(name: Str) -> Bool {
  name.has('/') or name.has('?') or is_cross(name) or has_ruling_word(name)
}

// Any other remark means nothing, since it may be a count or a subspecies. So "gull (sp.)" and
// "Mallard (x Gadwall)" count.
fn remark_rules_out(remark: Str) -> Bool {
  lower = remark.lower_ascii()
  remark.has('?') or is_zero(remark) or lower.contains("hybrid") or lower.contains("domestic")
}

// Beside punctuation, it takes a word on each side to tell an "x" from that of "X-ray".
fn is_cross(name: Str) -> Bool {
  parts = split_at(name, char => is_ignored(char))
  name.contains("×")
    or has_word(name, "x")
    or (parts.size > 2 and parts[1..parts.size - 1].any(part => part.equals_no_case_ascii("x")))
}

// Whether the name has a word that rules the bird out. A character that doesn't show may be within
// that word, or be all that sets it apart from another.
fn has_ruling_word(name: Str) -> Bool {
  for word in split_at(name, char => is_ignored(char) and not unicode.is_default_ignorable(char)) {
    parts = split_at(word, char => unicode.is_default_ignorable(char))
    for first in 0..parts.size {
      if begins_with_ruling_word(parts[first..]) { return true }
    }
  }

  false
}

fn begins_with_ruling_word(parts: [Str]) -> Bool {
  var joined = ""
  for i, part in parts.first_items("domestic".size) {
    joined.add(part.lower_ascii())

    // With a soft hyphen after its "Sp", a Sparrow is still a Sparrow.
    runs_on = parts.get(i + 1) is some(next) and next[0] is 'a'..='z'
    if joined is "hybrid" | "domestic" or (joined is "sp" | "spp" and not runs_on) { return true }
  }

  false
}

fn split_at(text: Str, is_gap: fn(Char) -> Bool) -> List<Str> {
  unicode.split_where(text, is_gap).filter(part => not part.is_empty())
}

fn is_zero(remark: Str) -> Bool {
  unicode.trim_where(remark, char => char.is_space() or unicode.is_default_ignorable(char)) == "0"
}

// An outing that found nothing may have a dash or a word in place of an empty cell.
fn means_no_bird(key: Str) -> Bool { key is "" | "none" | "nothing" | "nil" | "nobirds" }

fn has_word(name: Str, wanted: Str) -> Bool {
  unicode.words(name).any(word => word.equals_no_case_ascii(wanted))
}
