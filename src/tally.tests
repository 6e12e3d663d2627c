fn tally_of(chances: [Chance]) -> Tally {
  var tally = Tally.new()
  for chance in chances { tally.add_stop(chance) }
  tally
}

test "each even chance adds half of what's left" {
  expect tally_of([500_000, 500_000, 500_000]).gains == [500_000, 250_000, 125_000]
}

test "a bird that's certain at the first stop is worth nothing later" {
  expect tally_of([certain, certain, 900_000]).gains == [certain, 0, 0]
}

test "a bird that's been found counts one, and no stop adds to it" (chances: List<Chance>) {
  var tally = Tally(is_found: true)
  for chance in chances { tally.add_stop(chance) }
  expect tally.gains.all(gain => gain == 0)
  expect expected_at_start([tally, tally_of(chances)]) == certain
  expect expected_total([tally]) == certain
}

test "the stops' shares make up the total" {
  tallies = [tally_of([500_000, 500_000]), tally_of([0, 200_000])]
  expect expected_at(tallies, 0) == 500_000
  expect expected_at(tallies, 1) == 450_000
  expect expected_total(tallies) == 950_000
}

test "a tally is the chance of not missing at every stop" (chances: List<Chance>) {
  var missed = 1.0
  for chance in chances { missed *= 1.0 - F64(chance) / 1e6 }

  // Each stop rounds down by less than a millionth.
  expect (F64(tally_of(chances).total) - (1.0 - missed) * 1e6).abs() <= F64(chances.size)
}
