import ./helpers { entry }

test "spellings and subspecies are one species, under the first name seen" {
  var register = Register()
  for name in ["Cooper's Hawk", "coopers  hawk", "Cooper’s Hawk"] {
    expect register.number_of(entry(name)) == 0
  }

  for name in ["Dark-eyed Junco (Slate-colored/cismontanus)", "Dark eyed Junco"] {
    expect register.number_of(entry(name)) == 1
  }

  expect register.names == ["Cooper's Hawk", "Dark-eyed Junco"]
}

test "punctuation, and characters that don't show, don't make a new species" {
  var register = Register()
  expect register.number_of(entry("Cooper's Hawk")) == 0
  expect register.number_of(
    entry(
      each(
        "Cooper‘s Hawk",
        "Cooperʼs Hawk",
        "Cooper`s—Hawk",
        "*Cooper's Hawk!",
        "\"Cooper's\u{a0}Hawk\"",
        "Coo\u{ad}per's\u{200b} Hawk",
      )
    )
  ) == 0
}

test "different names stay different species, in any script" {
  var register = Register()
  names = [
    "Sora", "Snow Goose", "Snowy Egret", "Bird 1", "Bird 2", "カモ", "ガモ", "Грач", "मोर", "मैर",
  ]
  for number, name in names { expect register.number_of(entry(name)) == number }
}
