// When a site is closed to protect nesting birds.
import time { Date }

pub data MonthDay { month: time.Month, day: time.Day }

// A yearly closure includes its first and last days, and may run over the new year.
pub type Closure = no_closure | until_further_notice | yearly(first: MonthDay, last: MonthDay)

spec fn is_no_later(first: MonthDay, second: MonthDay) -> Bool {
  first.month < second.month or (first.month == second.month and first.day <= second.day)
}

pub spec fn is_in_force(closure: Closure, date: Date) -> Bool {
  today = MonthDay { month: date.month, day: date.day }
  match closure {
    :no_closure => false
    :until_further_notice => true
    :yearly(first, last) if is_no_later(first, last) =>
      is_no_later(first, today) and is_no_later(today, last)
    :yearly(first, last) => is_no_later(first, today) or is_no_later(today, last)
  }
}

pub fn Closure.covers(self, date: Date) -> Bool {
  claim result == is_in_force(self, date)

  // Nobody slips in on a closure's first or last day, whichever way round those fall.
  claim if self is :yearly(first, last) {
    if [first, last].has(MonthDay { month: date.month, day: date.day }) { result }
  }

  match self {
    :no_closure => false
    :until_further_notice => true
    :yearly(first, last) => {
      has_begun = (first.month, first.day) <= (date.month, date.day)
      has_ended = (last.month, last.day) < (date.month, date.day)
      spans_new_year = (last.month, last.day) < (first.month, first.day)
      if spans_new_year { has_begun or not has_ended } else { has_begun and not has_ended }
    }
  }
}

// Months have to be named, since 04-08 read the wrong way round would open a closed site.
pub fn parse(text: Str) -> Closure? {
  lower = text.lower_ascii()
  match lower.words().list() {
    [] | ["no"] => :no_closure
    ["yes"] => :until_further_notice
    [a, b, "to", c, d] => :yearly(try parse_month_day(a, b), try parse_month_day(c, d))
    else => none
  }
}

// Reads "apr 1" or "1 april".
fn parse_month_day(first_word: Str, second_word: Str) -> MonthDay? {
  (month_text, day_text) = if first_word.to_int() is none {
    (first_word, second_word)
  } else {
    (second_word, first_word)
  }

  if month_text.size < 3 { return none }
  index = try time.month_names.find_where(name => name.lower_ascii().starts_with(month_text))
  in_leap_year = try Date.of(2000, index + 1, try day_text.parse_digits(10))
  MonthDay { month: in_leap_year.month, day: in_leap_year.day }
}
