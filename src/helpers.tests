import time { Date }
import ./checklists
import ./clock { Minutes, Span }
import ./day { Day, Now }
import ./forecast { Forecast }
import ./listing { Entry }
import ./progress { Progress }
import ./roads
import ./sites
import ./sun { Sun }
import ./tides

pub fn date(text: Str) -> Date { Date.parse(text) else panic("that's not a date") }

pub fn at(text: Str) -> Minutes { clock.parse(text) else panic("that's not a time") }

pub fn span(start: Str, end: Str) -> Span { Span { start: at(start), end: at(end) } }

// 15 May 2027, with sunrise at 06:00 and dusk at 20:00, from the rows of sites.csv and drives.csv.
pub fn may_day(site_rows: Str, drive_rows: Str = "") -> Day {
  today = Sun { sunrise: 360, dusk: 1200 }
  all_sites = sites.parse("site,hours,nesting,tide\n{site_rows}", today)
  drives = roads.parse("from,to,minutes\n{drive_rows}", all_sites)
  Day(date("2027-05-15"), today, all_sites, drives)
}

// The rest of that day, for a birder who's at this site now.
pub fn rest_of(take today: Day, time: Str, site: Str) -> Day {
  today.start_from(Now { time: at(time), site: position_of(today, site) })
  today
}

// That day, for a birder who wants to end it at this site.
pub fn ending_at(take today: Day, site: Str) -> Day {
  today.finish_at(position_of(today, site))
  today
}

fn position_of(today: Day, site: Str) -> Size {
  today.sites.find_where(each => each.name == site) else panic("that site isn't open")
}

// The forecast from these rows of checklists.csv, any more of sun.csv, and those of today.csv.
// Low tide is at 09:00, and high tide at 15:00.
pub fn forecast_for(
  today: Day,
  checklist_rows: Str,
  sun_rows: Str = "",
  today_rows: Str = "",
) -> Forecast {
  season = checklists.Season { big_day: today.date, days: 21 }
  history =
    checklists.parse("site,date,time,minutes,species\n{checklist_rows}", today.sites, season)
  suns = sun.parse("date,sunrise,dusk\n2027-05-15,06:00,20:00\n{sun_rows}")
  tide_table = tides.parse("date,time,tide\n2027-05-15,09:00,low\n2027-05-15,15:00,high\n")
  so_far = if today.now is some(now) {
    progress.parse("site,time,minutes,species\n{today_rows}", today.sites, history, now.time)
  } else {
    Progress {}
  }

  Forecast(today, history, suns, tide_table, so_far)
}

// A forecast in which these sites have a bird to offer, and no others do.
pub fn jay_forecast(today: Day, site_names: [Str]) -> Forecast {
  forecast_for(today, site_names.map(site => yearly(1, site, "07:00", "Jay")).join(""))
}

// Rows of checklists.csv for the same half hour on 15 May, in `count` years up to 2026.
pub fn yearly(count: Size, site: Str, time: Str, birds: Str) -> Text {
  List.filled_by(count, ago => "{site},{2026 - ago}-05-15,{time},30,{birds}\n").join("")
}

// One bird as it's written in a list, even if the name would be refused.
pub fn entry(written: Str) -> Entry {
  entries = listing.entries_in(written) else panic("a parenthesis has no partner")
  [only] = entries else panic("that's not one entry")
  only
}

// A different name for each number, since a bird's name can't have digits.
pub fn bird_name(number: Size) -> Text {
  "Bird " + "{number}".bytes.map(digit => "{Char(digit - '0' + 'a')}").join("")
}

// A cell of `count` birds, numbered from `first`.
pub fn birds_from(first: Size, count: Size) -> Text {
  List.filled_by(count, i => bird_name(first + i)).join(";")
}

// A whole map, as the rows of sites.csv, drives.csv and checklists.csv.
pub data County { sites: Text = "", drives: Text = "", checklists: Text = "" }

pub fn County.whole_day(self) -> Day { may_day(@sites, @drives) }

pub data Pond { hours: Text, birds: Text }

// Ponds that are always open, each with birds of its own.
pub fn open_ponds(count: Size, birds_each: Size) -> List<Pond> {
  List.filled_by(count, i => {
    Pond { hours: "always", birds: birds_from(100 + birds_each * i, birds_each) }
  })
}

// "Lake" has dawn birds. A long `drive` away is "Pond 1", the first of a row that are each a `hop`
// from the last, and have their birds at `pond_time`.
pub fn lake_and_ponds(
  lake_birds: Str,
  ponds: [Pond],
  pond_time: Str = "17:00",
  drive: Int = 300,
  hop: Int = 5,
) -> County {
  var county = County {
    sites: "Lake,always\n",
    drives: "Lake,Pond 1,{drive}\n",
    checklists: yearly(3, "Lake", "06:00", lake_birds),
  }

  for i, pond in ponds {
    county.sites.add("Pond {i + 1},{pond.hours}\n")
    if i > 0 { county.drives.add("Pond {i},Pond {i + 1},{hop}\n") }
    county.checklists.add(yearly(3, "Pond {i + 1}", pond_time, pond.birds))
  }

  county
}
