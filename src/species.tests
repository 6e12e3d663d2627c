test "spellings and subspecies are one species, under the first name seen" {
  var register = Register()
  for name in ["Cooper's Hawk", "coopers  hawk", "Cooper’s Hawk"] {
    expect register.number_of(name) == 0
  }

  for name in ["Dark-eyed Junco (Slate-colored/cismontanus)", "Dark eyed Junco"] {
    expect register.number_of(name) == 1
  }

  expect register.names == ["Cooper's Hawk", "Dark-eyed Junco"]
}

test "a bird that wasn't pinned down to a wild species doesn't count" {
  var register = Register()
  name = each(
    "gull sp.",
    "peep sp",
    "Greater/Lesser Scaup",
    "Merlin?",
    "Mallard x American Black Duck",
    "Brewster's Warbler (hybrid)",
    "Mallard (Domestic type)",
    "(heard only)",
  )
  expect register.number_of(name) is none
}
