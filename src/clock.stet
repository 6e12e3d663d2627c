// Times on the local clock, in whole minutes.

pub const minutes_per_day = 1440

// A time since midnight, or a length of time within one day.
pub type Minutes = Int where 0 <= it <= minutes_per_day

// The minutes from `start` up to, but not including, `end`.
pub data Span { start: Minutes, end: Minutes } where start < end

pub fn Span.minutes(self) -> Minutes { @end - @start }

// Reads 5:30, 17:30, 24:00 or 05:30 PM.
pub fn parse(text: Str) -> Minutes? {
  lower = text.lower_ascii()
  if lower.strip_suffix("am") is some(morning) { return parse_twelve_hour(morning.trim()) }
  if lower.strip_suffix("pm") is some(later) { return 720 + try parse_twelve_hour(later.trim()) }
  parse_digits(lower)
}

fn parse_twelve_hour(text: Str) -> Minutes? {
  minutes = try parse_digits(text)
  if 60 <= minutes < 13 * 60 { minutes % 720 } else { none }
}

fn parse_digits(text: Str) -> Minutes? {
  (hour_text, some(minute_text)) = text.cut(':') else return none
  if hour_text.size > 2 or minute_text.size != 2 { return none }
  hour = try hour_text.parse_digits(10)
  minute = try minute_text.parse_digits(10)
  if minute < 60 { Minutes.of(hour * 60 + minute) } else { none }
}

// With no AM or PM, it takes two digits to show a 24-hour clock, so 8:00 may be the evening.
pub fn has_bare_hour(time: Str) -> Bool {
  time.find(':') == 1 and not time.lower_ascii().ends_with("m")
}

pub fn format(time: Minutes) -> Text { "{(time / 60).zero_pad(2)}:{(time % 60).zero_pad(2)}" }
