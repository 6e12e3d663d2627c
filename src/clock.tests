expect parse("5:30") == 330
expect parse("24:00") == 1440
expect parse("05:30 PM") == 1050
expect parse("12:05 AM") == 5
expect parse("12:05pm") == 725
expect format(65) == "01:05"

test "anything else isn't a time" {
  expect parse(each("", "5", "5:3", ":30", "5:60", "24:01", "-1:00", "0:30 am", "13:00 pm")) is none
}

test "every time reads back as it's printed" {
  for time in 0..=minutes_per_day { expect parse(format(time)) == time }
}
