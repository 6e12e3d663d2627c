// Sunrise and dusk by date, from sun.csv.
import time { Date }
import ./clock { Minutes }
import ./sheet { Sheet }

const noon = 720

pub data Sun { sunrise: Minutes, dusk: Minutes } where sunrise < dusk and noon <= dusk

pub type SunTable { by_date: Map<Date, Sun> }

pub fn parse(text: Str) -> SunTable {
  var rows = Sheet(text), by_date = Map<Date, Sun>()
  date_column = rows.column(["date"])
  sunrise_column = rows.column(["sunrise"])
  dusk_column = rows.column(["dusk"])
  while rows.next() {
    date = rows.date(date_column)
    sunrise = rows.time(sunrise_column)
    dusk = rows.time(dusk_column)
    if dusk < noon {
      fail rows.bad_cell(dusk_column, "after noon, such as 20:30 or 8:30 PM")
    }

    if dusk <= sunrise { fail rows.mistake("dusk has to be after sunrise") }
    if by_date.has(date) { fail rows.mistake("{date} is listed twice") }
    by_date[date] = Sun { sunrise, dusk }
  }

  SunTable { by_date }
}

pub fn SunTable.on(self, date: Date) -> Sun? { @by_date.get(date) }

// The sun on this date, or else on the closest day of the year that the table has, in any year.
pub fn SunTable.near(self, date: Date) -> Sun? {
  if @on(date) is some(exact) { return exact }
  @on(try @by_date.keys().min_by(listed => (days_apart_in_year(listed, date), listed)))
}

// How far apart two dates are on the calendar, whatever their years.
pub fn days_apart_in_year(first: Date, second: Date) -> Int {
  apart = (day_of_common_year(first) - day_of_common_year(second)).abs()
  min(apart, 365 - apart)
}

// February 29 counts as March 1, so that a leap year doesn't shift the rest of its dates.
fn day_of_common_year(date: Date) -> Int {
  is_after_leap_day = date.month > 2 and time.days_in_month(date.year, 2) == 29
  date.day_of_year() - Int(is_after_leap_day)
}
