// Takes apart a cell that lists birds, such as "Sora (2) (heard); Mallard". Only this module knows
// about parentheses.
import unicode
import ./spelling { Word }

// One bird of a list.
pub data Entry {
  written: Str,        // This is all of it, without the spaces at its ends.
  name: Str,           // This is what comes before the first remark, likewise.
  words: List<Word>,   // These are the name's.
  remarks: List<Str>,  // Parentheses within a remark are part of it.
  leftover: Text,      // This is whatever else comes after the name, usually just spaces.
}

// Splits a cell at each ";" that isn't inside a remark. Returns none if a parenthesis has no
// partner.
pub fn entries_in(cell: Str) -> List<Entry>? {
  var entries = List<Entry>(), unread = cell
  while not unread.is_empty() {
    (part, rest) = try cut_outside_parentheses(unread, ';')
    written = unicode.trim(part)
    if not written.is_empty() { entries.push(try take_apart(written)) }
    unread = rest
  }

  entries
}

fn take_apart(written: Str) -> Entry? {
  (before, after) = written.cut('(')
  name = unicode.trim(before)
  var remarks = List<Str>(), leftover: Text = before[name.size..], unread = after
  while unread is some(opened) {
    (remark, closed) = try cut_outside_parentheses(opened, ')')
    (between, next) = closed.cut('(')
    remarks.push(remark)
    leftover.add(between)
    unread = next
  }

  Entry { written, name, words: spelling.words_in(name), remarks, leftover }
}

// Returns what's before and after the first `mark` that isn't within a pair of parentheses. With no
// such mark, it's all before. Returns none if a parenthesis in that part has no partner.
fn cut_outside_parentheses(text: Str, mark: u8) -> (Str, Str)? {
  var depth = 0
  for at, byte in text.bytes {
    if byte == mark and depth == 0 { return (text[..at], text[at + 1..]) }
    if byte == '(' { depth += 1 } else if byte == ')' { depth -= 1 }
    if depth < 0 { return none }
  }

  if depth == 0 { (text, "") } else { none }
}

test "an entry is its name, its remarks and what's left over" {
  [junco, sora] = try entries_in(" Junco (2; 1 (Oregon)) or (?)!;; Sora") else panic("not two")
  expect junco.written == "Junco (2; 1 (Oregon)) or (?)!" and junco.name == "Junco"
  expect junco.remarks == ["2; 1 (Oregon)", "?"] and junco.leftover == "  or !"
  expect sora.written == "Sora" and sora.name == "Sora"
  expect sora.remarks.is_empty() and sora.leftover == ""
}
