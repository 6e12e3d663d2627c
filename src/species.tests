test names_in {
  ""                               => []
  " Sora;Mallard ;\n Marsh Wren; " => ["Sora", "Mallard", "Marsh Wren"]
  "Sora (heard; then seen, twice (or so)); Mallard" => ["Sora (heard; then seen, twice (or so))", "Mallard"]
}

test "a list with anything but ; between its names isn't taken for one bird" {
  between = each(",", ", ", " & ", " + ", "|", "\t", "\n", "\r\n", "，", "；", "、")
  expect names_in("{each("", "Jay; ")}Sora{each("", " (heard)")}{between}Mallard") is none
}

test "a stray parenthesis doesn't hide a bird or make one up" {
  expect names_in(each("Sora (heard; Mallard", "Sora; seen later)", "Sora); (Mallard")) is none
}

test "spellings and subspecies are one species, under the first name seen" {
  var register = Register()
  for name in ["Cooper's Hawk", "coopers  hawk", "Cooper’s Hawk"] {
    expect register.number_of(name) == 0
  }

  for name in ["Dark-eyed Junco (Slate-colored/cismontanus)", "Dark eyed Junco"] {
    expect register.number_of(name) == 1
  }

  expect register.names == ["Cooper's Hawk", "Dark-eyed Junco"]
}

test "a bird that wasn't pinned down to a wild species doesn't count" {
  var register = Register()
  name = each(
    "gull sp.",
    "peep sp",
    "Greater/Lesser Scaup",
    "Merlin?",
    "Mallard x American Black Duck",
    "Brewster's Warbler (hybrid)",
    "Mallard (Domestic type)",
    "(heard only)",
  )
  expect register.number_of(name) is none
}

test "punctuation, and characters that don't show, don't make a new species" {
  var register = Register()
  expect register.number_of("Cooper's Hawk") == 0
  expect register.number_of(
    each(
      "Cooper‘s Hawk",
      "Cooperʼs Hawk",
      "Cooper`s—Hawk",
      "*Cooper's Hawk!",
      "\"Cooper's\u{a0}Hawk\"",
      "Coo\u{ad}per's\u{200b} Hawk",
    )
  ) == 0
}

test "different names stay different species, in any script" {
  var register = Register()
  names = [
    "Sora", "Snow Goose", "Snowy Egret", "Bird 1", "Bird 2", "カモ", "ガモ", "Грач", "मोर", "मैर",
  ]
  for number, name in names { expect register.number_of(name) == number }
}

test "a way of saying that nothing was found isn't a species" {
  var register = Register()
  expect register.number_of(each("-", "—", "...", "None", "nothing", "nil", "No birds", "n/a"))
    is none
}

test "heard and seen are refused as words of a name, but not within a word or a remark" {
  word = each("heard", "seen", "HEARD", "Seen", "hEaRd", "he\u{ad}ard")
  between = each(" ", "\u{a0}", "-", "/", "_", ".", " *", " '", " \u{200b}")
  name =
    each("Sora{between}{word}", "{word}{between}Sora", "Sora {word}{between}well (2)", "{word}")
  expect names_in("Jay; {name}") is none

  good = each("Sora ({word}{between}well)", "Un{word}{between}Rail", "{word}man{between}Gull")
  expect names_in(good) == [good]
}
