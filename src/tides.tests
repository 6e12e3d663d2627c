import ./helpers { at, date }

const one_day = "date,time,tide\n2027-05-15,04:00,low\n2027-05-15,10:00,High\n2027-05-15,17:00,L\n"

fn phase_at(time: Str) -> F64 {
  parse(one_day).phase(date("2027-05-15"), at(time)) else panic("that date has tides")
}

test "the tide moves evenly from one turn to the next" {
  expect ["04:00", "07:00", "10:00", "13:30", "17:00"].map(time => phase_at(time))
    == [0.0, 0.25, 0.5, 0.75, 0.0]
}

test "the tide carries on past the day's first and last turns" {
  expect nearest_stage(phase_at("00:45")) == :falling
  expect nearest_stage(phase_at("03:50")) == :low
  expect nearest_stage(phase_at("20:00")) == :rising
  expect nearest_stage(phase_at("23:30")) == :high
}

test "another date's tide isn't guessed" {
  expect parse(one_day).phase(date("2027-05-16"), 0) is none
}

test "a turn that's missing, out of order or unknown is refused" {
  row = each("23:00,low", "17:00,high", "01:00,high", "23:00,slack")
  expect parse("{one_day}2027-05-15,{row}\n") fails sheet.Mistake { line: 5, .. }
}

data ListedDay { is_high_first: Bool, times: List<Minutes> } where times.size <= 5
type ThreeDays = (ListedDay, ListedDay, ListedDay)

const three_dates = ["2026-12-31", "2027-01-01", "2027-01-02"]

// A table of three dates running, any of which may have no turns.
fn table_of(days: ThreeDays) -> TideTable {
  var text = "date,time,tide\n"
  for i, day in [days.0, days.1, days.2] {
    for count, time in Set.of(day.times).keys().sorted() {
      stage = if (count % 2 == 0) == day.is_high_first { "high" } else { "low" }
      text.add("{three_dates[i]},{clock.format(time)},{stage}\n")
    }
  }

  parse(text)
}

test "on a date in the table, the tide turns only when the table says, or at midnight" (
  days: ThreeDays,
) {
  tide_table = table_of(days)
  for day in three_dates.map(text => date(text)) {
    turns = tide_table.on(day)
    if turns.is_empty() { continue }
    var before = tide_table.phase(day, 0) else panic("that date has tides")
    for time in 1..1440 {
      phase = tide_table.phase(day, time) else panic("that date has tides")
      if turns.first_where(turn => turn.time == time) is some(turn) {
        expect phase == turn.stage.phase
      } else {
        expect before < phase < 1.0 and (before < 0.5) == (phase < 0.5)
      }

      before = phase
    }
  }
}

test "the tide moves evenly through midnight, from a high to a low or a low to a high" (
  days: ThreeDays,
) {
  tide_table = table_of(days)
  (today, tomorrow) = (date(three_dates[0]), date(three_dates[1]))
  last = tide_table.on(today).last() else return
  first = tide_table.on(tomorrow).first() else return
  if last.stage == first.stage { return }
  length = 1440 + first.time - last.time
  for time in last.time..last.time + length {
    expect tide_table.phase(today, time)
      == last.stage.phase + F64(time - last.time) / F64(2 * length)
  }
}

// A checklist that begins before midnight may have its middle after it.
test "a time past a date's end has the next date's tide, if that's listed" (days: ThreeDays) {
  tide_table = table_of(days)
  (today, tomorrow) = (date(three_dates[0]), date(three_dates[1]))
  if tide_table.on(today).is_empty() or tide_table.on(tomorrow).is_empty() { return }
  for time in 0..=720 {
    expect tide_table.phase(today, 1440 + time) == tide_table.phase(tomorrow, time)
  }
}

test "a missing turn is about six hours away, unless that's within the date" {
  // The dates on either side are no help if they lack a turn, or if there's a date in between.
  others = each(
    "",
    "2027-05-14,20:00,low\n2027-05-16,04:00,high\n",
    "2027-05-13,20:00,high\n2027-05-17,04:00,low\n",
  )
  day = date("2027-05-15")
  near = parse("date,time,tide\n2027-05-15,05:00,low\n2027-05-15,19:00,high\n{others}")
  expect near.phase(day, at("00:00")) == 0.5 + 72.5 / 745.0
  expect near.phase(day, at("23:00")) == 0.5 + 240.0 / 745.0

  far = parse("date,time,tide\n2027-05-15,08:00,low\n2027-05-15,14:00,high\n{others}")
  expect ["00:00", "04:00", "19:00"].map(time => far.phase(day, at(time)) else -1.0)
    == [0.5, 0.75, 0.75]
}
