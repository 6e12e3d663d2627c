import ./helpers { date }

const two_days = "date,sunrise,dusk\n2027-05-15,05:45,20:35\n2027-01-02,07:20,17:15\n"

test "a date that isn't listed borrows the closest day of the year" {
  suns = parse(two_days)
  expect suns.on(date("2027-05-15")) == Sun { sunrise: 345, dusk: 1235 }
  expect suns.on(date("2020-05-15")) is none
  expect suns.near(date("2020-05-01")) == Sun { sunrise: 345, dusk: 1235 }
  expect suns.near(date("2020-12-20")) == Sun { sunrise: 440, dusk: 1035 }
  expect parse("date,sunrise,dusk\n").near(date("2020-12-20")) is none
}

test "the calendar is a circle, and leap years don't shift it" {
  expect days_apart_in_year(date("2024-05-15"), date("2027-05-15")) == 0
  expect days_apart_in_year(date("2024-12-31"), date("2027-01-01")) == 1
  expect days_apart_in_year(date("2024-02-29"), date("2027-02-28")) == 1
}

test "contradictions are refused" {
  expect parse(two_days + "2027-05-15,05:46,20:35\n") fails sheet.Mistake { line: 4, .. }
  expect parse(two_days + "2027-05-16,07:00,6:30\n") fails sheet.Mistake { line: 4, .. }
  expect parse(two_days + "2027-05-16,19:00,18:30\n") fails sheet.Mistake { line: 4, .. }
}

test "a dusk with no PM isn't taken for the morning" {
  expect parse(two_days + "2026-05-10,5:45,8:30\n") fails sheet.Mistake { line: 4, .. }
}
