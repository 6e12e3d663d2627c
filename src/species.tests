import ./helpers { entry }
import ./register { Register }

fn names_in(cell: Str) -> List<Str>? { (try birds_in(cell)).map(bird => bird.written) }

fn counts(written: Str) -> Bool {
  var register = Register()
  register.number_of(entry(written)) is not none
}

test names_in {
  ""                               => []
  " Sora;Mallard ;\n Marsh Wren; " => ["Sora", "Mallard", "Marsh Wren"]
  "Sora (heard; then seen, twice (or so)); Mallard" => ["Sora (heard; then seen, twice (or so))", "Mallard"]
}

test "a list with anything but ; between its names isn't taken for one bird" {
  between = each(",", ", ", " & ", " + ", "|", "\t", "\n", "\r\n", "，", "；", "、")
  expect names_in("{each("", "Jay; ")}Sora{each("", " (heard)")}{between}Mallard") is none
}

test "a stray parenthesis doesn't hide a bird or make one up" {
  expect names_in(each("Sora (heard; Mallard", "Sora; seen later)", "Sora); (Mallard")) is none
}

test "a bird that wasn't pinned down to a wild species doesn't count" {
  name = each(
    "gull sp.",
    "peep sp",
    "Greater/Lesser Scaup",
    "Merlin?",
    "Mallard x American Black Duck",
    "Brewster's Warbler (hybrid)",
    "Mallard (Domestic type)",
    "(heard only)",
  )
  expect not counts(name)
}

test "a way of saying that nothing was found isn't a species" {
  expect not counts(each("-", "—", "...", "None", "nothing", "nil", "No birds", "n/a"))
}

test "heard and seen are refused as words of a name, but not within a word or a remark" {
  word = each("heard", "seen", "HEARD", "Seen", "hEaRd", "he\u{ad}ard")
  between = each(" ", "\u{a0}", "-", "/", "_", ".", " *", " '", " \u{200b}")
  name =
    each("Sora{between}{word}", "{word}{between}Sora", "Sora {word}{between}well (2)", "{word}")
  expect names_in("Jay; {name}") is none

  good = each("Sora ({word}{between}well)", "Un{word}{between}Rail", "{word}man{between}Gull")
  expect names_in(good) == [good]
}

// What may stand between two words: spaces, punctuation, and characters that don't show.
const gaps: List<Char> =
  " \u{a0}\u{2009}\u{3000}-–._*'’\"!\u{200b}\u{ad}\u{2060}\u{feff}".char_list()

type Gap = Int where 0 <= it < gaps.size

// The word with any of its letters in capitals, and any of them followed by a soft hyphen.
fn disguised(word: Str, disguise: [(Bool, Bool); 8]) -> Text {
  var written = ""
  for i, letter in word.char_list() {
    (is_capital, is_broken) = disguise[i]
    written.push_char(if is_capital { unicode.upper_char(letter) } else { letter })
    if is_broken { written.add("\u{ad}") }
  }

  written
}

test "a hybrid, a domestic bird or a sp. never counts, however it's written" (
  before: Gap,
  after: Gap,
  disguise: [(Bool, Bool); 8],
) {
  word = each("hybrid", "domestic", "sp", "spp", "x", "×")
  mark = disguised(word, disguise)
  (left, right) = (gaps[before], gaps[after])
  var names = List.filled(1, "Mallard{left}{mark}{right}Gadwall")
  if word != "x" {
    names.extend(["gull{left}{mark}", "gull{left}{mark}{right} (2)", "{mark}{right}Goose"])
  }

  for name in names { expect not counts(name) }
}

test "a name counts though one of those words is within a word of it" (gap: Gap) {
  name = each(
    "Fox{gaps[gap]}Sparrow",
    "Fox Sp\u{ad}ar\u{200b}row",
    "Xantus's{gaps[gap]}Hummingbird",
    "Passer{gaps[gap]}domesticus",
    "Chlidonias{gaps[gap]}hybrida",
    "Wasp{gaps[gap]}Osprey",
    "X-ray{gaps[gap]}Finch",
    "Mallard{gaps[gap]}(x 2, sp. ×)",
  )
  expect counts(name)
}

test "a cross needs no spaces, and an x needs no second parent" {
  expect not counts(each("Mallard×Gadwall", "Mallard x", "X Gadwall"))
}

test "a character that doesn't show sets apart a ruling word or an inner x, but no other word" {
  expect not counts(each("tern\u{200b}sp", "Mallard\u{200b}x\u{200b}Gadwall"))
  expect counts(each("Gadwall\u{200b}x", "Gadwall x\u{200b}", "x\u{200b}Gadwall"))
  expect names_in("Sora\u{200b}heard") == ["Sora\u{200b}heard"]
}
