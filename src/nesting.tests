import ./helpers { date }

fn is_closed(closure: Str, day: Str) -> Bool {
  (parse(closure) else panic("that's a closure")).covers(date(day))
}

test "a closure includes both of its ends" {
  closure = each("Apr 1 to Aug 31", "1 April to 31 august")
  expect is_closed(closure, each("2027-04-01", "2027-05-15", "9999-08-31"))
  expect not is_closed(closure, each("2027-03-31", "2027-09-01"))
}

test "a closure can run over the new year" {
  expect is_closed("Dec 15 to Feb 29", each("2027-12-15", "2027-01-01", "2028-02-29"))
  expect not is_closed("Dec 15 to Feb 29", each("2027-12-14", "2027-03-01"))
}

test "yes is always closed, and no or nothing never is" {
  expect is_closed("Yes", "2027-11-01")
  expect not is_closed(each("", "no"), "2027-05-15")
}

test "anything doubtful is refused, and not taken as open" {
  expect parse(each("y", "plovers", "04-01 to 08-31", "Apr 31 to May 2", "Ma 1 to Ju 2", "Apr 1"))
    is none
}
