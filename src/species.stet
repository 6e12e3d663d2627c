// Reads the entries in a cell of birds, and decides which of them count as species.
import unicode
import ./spelling { is_ignored, spelling_key }

// Splits a cell at each ";" that isn't inside a remark in parentheses. Returns none if any part
// seems to be more than a name and its remarks. A comma can't simply be taken for a ";", since
// "Warbler, Yellow" and "Sora, heard only" are one bird each.
pub fn names_in(cell: Str) -> List<Str>? {
  var names = List<Str>(), start = 0, depth = 0
  for (at, char) in unicode.char_indices(cell) {
    match char {
      '(' => depth += 1
      ')' if depth == 0 => return none
      ')' => depth -= 1
      ';' if depth == 0 => {
        names.push(unicode.trim(cell[start..at]))
        start = at + 1
      }
      else => {}
    }
  }

  names.push(unicode.trim(cell[start..]))
  names.retain(name => not name.is_empty())
  if depth == 0 and names.all(name => is_one_name(name)) { names } else { none }
}

// Words after a remark may be the rest of the name, as in "Yellow-rumped (Myrtle) Warbler", or
// another bird, as in "Sora (2) Mallard (3)". There's no telling which.
fn is_one_name(written: Str) -> Bool {
  (name, _) = written.cut('(')
  bare = without_remarks(written)
  rest = bare[name.size..]
  not bare.chars.any(char => is_list_mark(char))
    and not holds_count_or_remark(name)
    and not says_how_found(name)
    and spelling_key(rest).is_empty()
    and not rest.has('?')
}

fn is_list_mark(char: Char) -> Bool {
  char is ',' | '&' | '+' | '|' | '\t' | '\n' | '\r' | '，' | '；' | '、'
}

// No bird's name has a digit, a colon, a bracket or a dash beside a space.
fn holds_count_or_remark(name: Str) -> Bool {
  var previous: Char = ' '
  for char in unicode.trim_where(name, char => is_ignored(char)).chars {
    if unicode.is_digit(char) or char is ':' | '=' | '[' | ']' | '（' | '）' { return true }
    if (is_dash(previous) and char.is_space()) or (previous.is_space() and is_dash(char)) {
      return true
    }

    previous = char
  }

  false
}

// Any punctuation ends a word here, as in "Sora-heard" and "Sora seen!".
fn says_how_found(name: Str) -> Bool {
  var plain = ""
  for char in name.chars {
    if not unicode.is_default_ignorable(char) {
      plain.push_char(if is_ignored(char) { ' ' } else { char })
    }
  }

  has_word(plain, "heard") or has_word(plain, "seen")
}

fn is_dash(char: Char) -> Bool { char is '-' | '–' | '—' }

fn without_remarks(written: Str) -> Text {
  var bare = "", depth = 0
  for char in written.chars {
    match char {
      '(' => depth += 1
      ')' => depth -= 1
      else => if depth == 0 { bare.push_char(char) }
    }
  }

  bare
}

// This follows eBird, which puts a subspecies in parentheses. "gull sp.", "Greater/Lesser Scaup",
// hybrids and domestic birds don't count. Nor does a bird that was doubted, or wasn't found.
pub fn countable_name(written: Str) -> Str? {
  (before, remark) = written.cut('(')
  name = unicode.trim(before)
  lower_remark = (remark else "").lower_ascii()
  if name.has('/') or written.has('?') or is_cross(name) or has_ruling_word(name) { return none }
  if lower_remark.contains("hybrid") or lower_remark.contains("domestic") { return none }
  if remarks_in(written).any(each => is_zero(each)) { return none }

  name
}

// Beside punctuation, it takes a word on each side to tell an "x" from that of "X-ray".
fn is_cross(name: Str) -> Bool {
  parts = split_at(name, char => is_ignored(char))
  name.contains("×")
    or has_word(name, "x")
    or (parts.size > 2 and parts[1..parts.size - 1].any(part => part.equals_no_case_ascii("x")))
}

// Whether the name has a word that rules the bird out. A character that doesn't show may be within
// that word, or be all that sets it apart from another.
fn has_ruling_word(name: Str) -> Bool {
  for word in split_at(name, char => is_ignored(char) and not unicode.is_default_ignorable(char)) {
    parts = split_at(word, char => unicode.is_default_ignorable(char))
    for first in 0..parts.size {
      if begins_with_ruling_word(parts[first..]) { return true }
    }
  }

  false
}

fn begins_with_ruling_word(parts: [Str]) -> Bool {
  var joined = ""
  for i, part in parts.first_items("domestic".size) {
    joined.add(part.lower_ascii())

    // With a soft hyphen after its "Sp", a Sparrow is still a Sparrow.
    runs_on = parts.get(i + 1) is some(next) and next[0] is 'a'..='z'
    if joined is "hybrid" | "domestic" or (joined is "sp" | "spp" and not runs_on) { return true }
  }

  false
}

fn split_at(text: Str, is_gap: fn(Char) -> Bool) -> List<Str> {
  unicode.split_where(text, is_gap).filter(part => not part.is_empty())
}

// Parentheses within a remark are part of it.
fn remarks_in(written: Str) -> List<Str> {
  var remarks = List<Str>(), start = 0, depth = 0
  for at, byte in written.bytes {
    if byte == '(' {
      if depth == 0 { start = at + 1 }
      depth += 1
    } else if byte == ')' {
      depth -= 1
      if depth == 0 { remarks.push(written[start..at]) }
    }
  }

  remarks
}

fn is_zero(remark: Str) -> Bool {
  unicode.trim_where(remark, char => char.is_space() or unicode.is_default_ignorable(char)) == "0"
}

// An outing that found nothing may have a dash or a word in place of an empty cell.
pub fn means_no_bird(key: Str) -> Bool { key is "" | "none" | "nothing" | "nil" | "nobirds" }

fn has_word(name: Str, wanted: Str) -> Bool {
  unicode.words(name).any(word => word.equals_no_case_ascii(wanted))
}
