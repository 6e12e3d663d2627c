const headings = "site,hours,nesting,tide\n"
const winter = Sun { sunrise: 440, dusk: 1035 }

fn hours_of(text: Str) -> List<(Int, Int)>? {
  parse_hours(text, winter).map(hours => hours.map(span => (Int(span.start), Int(span.end))))
}

test "reads every column" {
  expect parse(headings + "Mud Flats,06:00-10:00,yes,Low\nHome,closed\n", winter) == [
    Site {
      name: "Mud Flats",
      hours: [Span { start: 360, end: 600 }],
      nesting: :until_further_notice,
      usual_tide: :low,
    },
    Site { name: "Home", hours: [] },
  ]
}

test "hours can follow the sun, and can have gaps" {
  expect hours_of("Always") == [(0, 1440)]
  expect hours_of("sunrise-dusk") == [(440, 1035)]
  expect hours_of("2:00 pm - 4:00 pm; 0:00-02:00") == [(0, 120), (840, 960)]
  expect hours_of("06:00-08:00; 18:00-dusk") == [(360, 480)]
}

test "hours that touch or overlap are joined" {
  expect hours_of("08:00-09:00; 06:00-08:00; 06:30-07:00; 09:01-10:00") == [(360, 540), (541, 600)]
}

test "doubtful hours are refused" {
  expect hours_of(each("", "9:00-5:00", "9:00-9:00", "9-17", "9:00", "sunrise-sunset")) is none
  expect hours_of(each("09:00-05:00", "09:00-09:00", "0:00-2:00")) is none
}

test "an opening time that could be morning or afternoon is refused" {
  expect hours_of(each("1:00-5:00 PM", "6:00-7:00; 04:30 - 8:00pm")) is none
  expect hours_of(each("04:30 - 8:00pm", "6:00-10:00")) is none
  expect hours_of(each("9:00-5:00 PM", "9:00 AM-5:00 PM")) == [(540, 1020)]
  expect hours_of(each("13:00-5:00 PM", "1:00 PM-5:00 PM")) == [(780, 1020)]
  expect hours_of("9:00-17:00") == [(540, 1020)]
  expect hours_of("8:00-12:00") == [(480, 720)]
  expect hours_of("12:00-5:00 PM") == [(720, 1020)]
  expect hours_of("1:00 AM-5:00 PM") == [(60, 1020)]
}

test "a site can't be listed again without its closure" {
  expect parse(headings + "Spit,always,yes\n SPIT ,always,no\n", winter) fails sheet.Mistake {
    line: 3,
    message: "\"SPIT\" is listed twice",
  }
}

test "a misspelled heading doesn't hide the closures" {
  expect parse("site,hours,nestnig,tide\nSpit,always,yes,\n", winter) fails sheet.Mistake {
    line: 1,
    message: "there's no column for \"nesting\"",
  }
}

test "a bad cell is refused" {
  row = each(",always,,", "Spit,,,", "Spit,always,terns,", "Spit,always,,ebb")
  expect parse(headings + row, winter) fails sheet.Mistake { line: 2, .. }
}

test "an afternoon opening with no PM doesn't open the site at night" {
  expect hours_of(each("8:00-12:00; 1:00-5:00", "sunrise-12:00; 1:00-dusk")) is none
}

type Style = all_day_clock | am_and_pm | pm_at_the_end | bare

// A bare 10:00 or 11:00 at night can't be told from the morning's by the 24-hour clock.
type Opening = Int where 60 <= it < 22 * 60
type Closing = Int where 60 < it < clock.minutes_per_day

fn written(time: Minutes, style: Style, is_end: Bool) -> Text {
  if style == :all_day_clock { return clock.format(time) }
  bare = "{(time / 60 + 11) % 12 + 1}:{(time % 60).zero_pad(2)}"
  is_marked = style == :am_and_pm or (style == :pm_at_the_end and is_end)
  if not is_marked { bare } else if time < 720 { "{bare} AM" } else { "{bare} PM" }
}

test "however its hours are written, a site is never open when it's really shut" (
  opens: Opening,
  closes: Closing?,
) {
  style = each(Style.all)
  if closes is some(time) and time <= opens { return }
  end = closes else winter.dusk
  text =
    "{written(opens, style, false)}-{closes.map(time => written(time, style, true)) else "dusk"}"
  hours = hours_of(text)
  expect (hours else []).all(((first, last)) => opens <= first and last <= end)
  if style is :all_day_clock | :am_and_pm and opens < end {
    expect hours == [(Int(opens), Int(end))]
  }
}

test "a curly apostrophe doesn't reopen a closed site" {
  expect parse(
    headings + "Tern's Spit,always,yes\nTern’s Spit,always\n",
    winter,
  ) fails sheet.Mistake { line: 3, .. }
}

test "names that look the same are one site, and names that don't are two" {
  apostrophe = each("'", "’", "‘", "ʼ")
  space = each(" ", "  ", "\u{a0}", "\t", " \u{200b}", " \u{200b} ")
  dash = each("-", "‐", "‑", "–", "—")
  key = key_of("Tern{apostrophe}s{space}Po{each("", "\u{ad}")}nd{space}1{dash}2")
  expect key == key_of("Tern's Pond 1-2")
  expect ["Tern's Pond 12", "Tern's Pond 1.2", "Tern's Pond 1-3"].all(other => key != key_of(other))
}

test "however its hours are written, a site is never shut when it's really open" (
  opens: Opening?,
  closes: Closing,
) {
  style = each(Style.all)
  start = opens else winter.sunrise

  // A bare time from 10:00 to 12:59 has two digits, and so is by the 24-hour clock.
  if closes <= start or (style == :bare and closes >= 22 * 60) { return }
  text =
    "{opens.map(time => written(time, style, false)) else "sunrise"}-{written(closes, style, true)}"
  hours = hours_of(text) else {
    expect style is :pm_at_the_end | :bare
    return
  }

  expect hours.any(((first, last)) => first <= start and closes <= last)
}

test "a closing time needs two digits for its hour, or else an AM or PM" {
  opens = each("00:00", "0:30", "12:30 AM", "sunrise", "dusk", "21:00-22:00; sunrise ")
  hour = each(1..=9)
  expect hours_of("{opens}-{each("", " ")}{hour}:00") is none
  expect hours_of("sunrise-{each("0{hour}:00", "{hour + 12}:00", "{hour}:00 AM", "{hour}:00pm")}")
    is not none
}

test "hours that end at midnight run to the end of the day, however they're written" (
  opens: Minutes,
) {
  start = opens % clock.minutes_per_day
  (opening, first) = each(
    (written(start, :all_day_clock, false), start),
    (written(start, :am_and_pm, false), start),
    ("{start / 60}:{(start % 60).zero_pad(2)}", start),
    ("12:00 AM", 0),
    ("sunrise", Int(winter.sunrise)),
    ("dusk", Int(winter.dusk)),
  )
  expect hours_of("{opening}-{each("24:00", "00:00", "12:00 AM", " 12:00am ")}") == [(first, 1440)]
}

test "other hours that run backwards aren't taken to end at midnight" {
  expect hours_of(each("22:00-02:00", "22:00-00:01", "24:00-00:00", "sunrise-0:00")) is none
  expect hours_of(each("dusk-sunrise", "sunrise-12:01 AM", "dusk-02:00")) == []
  expect parse_hours("22:00-sunrise", Sun { sunrise: 0, dusk: 1440 }) == []
}
