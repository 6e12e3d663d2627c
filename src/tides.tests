import ./helpers { at, date }

const one_day = "date,time,tide\n2027-05-15,04:00,low\n2027-05-15,10:00,High\n2027-05-15,17:00,L\n"

fn phase_at(time: Str) -> F64 {
  parse(one_day).phase(date("2027-05-15"), at(time)) else panic("that date has tides")
}

test "the tide moves evenly from one turn to the next" {
  expect ["04:00", "07:00", "10:00", "13:30", "17:00"].map(time => phase_at(time))
    == [0.0, 0.25, 0.5, 0.75, 0.0]
}

test "the tide carries on past the day's first and last turns" {
  expect nearest_stage(phase_at("00:45")) == :falling
  expect nearest_stage(phase_at("03:50")) == :low
  expect nearest_stage(phase_at("20:00")) == :rising
  expect nearest_stage(phase_at("23:30")) == :high
}

test "another date's tide isn't guessed" {
  expect parse(one_day).phase(date("2027-05-16"), 0) is none
}

test "a turn that's missing, out of order or unknown is refused" {
  row = each("23:00,low", "17:00,high", "01:00,high", "23:00,slack")
  expect parse("{one_day}2027-05-15,{row}\n") fails sheet.Mistake { line: 5, .. }
}
