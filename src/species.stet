// Decides which names on a checklist are the same species, so that none is counted twice.
import unicode

// Gives each species a number, which is its position in `names`.
pub type Register { pub readonly names: List<Text> = [], numbers: Map<Text, Size> = Map() }

pub fn Register.new() -> Register { Register {} }

// Returns none for a bird that doesn't count as a species.
pub fn Register.number_of(edit self, written: Str) -> Size? {
  name = try countable_name(written)
  key = spelling_key(name)
  if @numbers.get(key) is some(number) { return number }
  @numbers[key] = @names.size
  @names.push(name)
  @names.size - 1
}

// This follows eBird, which puts a subspecies in parentheses. "gull sp.", "Greater/Lesser Scaup",
// hybrids and domestic birds don't count.
fn countable_name(written: Str) -> Str? {
  (before, remark) = written.cut('(')
  name = unicode.trim(before)
  lower_remark = (remark else "").lower_ascii()
  is_uncertain = name.has('/') or name.has('?') or has_word(name, "sp.") or has_word(name, "sp")
  is_hybrid = has_word(name, "x") or has_word(name, "×") or lower_remark.contains("hybrid")
  if name.is_empty() or is_uncertain or is_hybrid or lower_remark.contains("domestic") {
    return none
  }

  name
}

fn has_word(name: Str, wanted: Str) -> Bool {
  name.words().any(word => word.equals_no_case_ascii(wanted))
}

// People differ over capitals, hyphens, spaces and apostrophes.
fn spelling_key(name: Str) -> Text {
  var key = ""
  for char in unicode.name_key(name).chars {
    if not char.is_space() and char is not '-' | '‐' | '–' | '\'' | '’' | '.' {
      key.push_char(char)
    }
  }

  key
}
