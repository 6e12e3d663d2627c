import time { Date }
import ./clock { Minutes, Span }
import ./day { Day }
import ./roads
import ./sites
import ./sun { Sun }

pub fn date(text: Str) -> Date { Date.parse(text) else panic("that's not a date") }

pub fn at(text: Str) -> Minutes { clock.parse(text) else panic("that's not a time") }

pub fn span(start: Str, end: Str) -> Span { Span { start: at(start), end: at(end) } }

// 15 May 2027, with sunrise at 06:00 and dusk at 20:00, from the rows of sites.csv and drives.csv.
pub fn may_day(site_rows: Str, drive_rows: Str = "") -> Day {
  today = Sun { sunrise: 360, dusk: 1200 }
  all_sites = sites.parse("site,hours,nesting,tide\n{site_rows}", today)
  drives = roads.parse("from,to,minutes\n{drive_rows}", all_sites)
  Day(date("2027-05-15"), today, all_sites, drives)
}
