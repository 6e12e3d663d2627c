// The places in sites.csv, with their opening hours on the big day.
import unicode
import ./clock { Minutes, Span }
import ./nesting
import ./sheet { Column, Sheet }
import ./sun { Sun }
import ./tides

pub data Site {
  name: Text,
  hours: List<Span>,  // These are in order of opening, and empty if it's closed all day.
  nesting: nesting.Closure = :no_closure,
  usual_tide: tides.Stage? = none,  // This is none if the tide doesn't matter there.
}

// How the other files refer to a site.
pub type Key = distinct Text

// Names that look the same have one key. Punctuation still counts, as Pond 1-2 isn't Pond 12.
pub fn key_of(name: Str) -> Key {
  var plain = ""
  for char in unicode.name_key(name).chars {
    match char {
      '‘' | '’' | 'ʼ' => plain.add("'")
      '‐' | '‑' | '–' | '—' => plain.add("-")
      else => if not unicode.is_default_ignorable(char) { plain.push_char(char) }
    }
  }

  Key(unicode.words(plain).join(" "))
}

pub fn Site.key(self) -> Key { key_of(@name) }

// Reads a cell of another file that has to name a site.
pub fn known_site(rows: Sheet, column: Column, known: Set<Key>) -> Key {
  key = key_of(rows.cell(column))
  if not known.has(key) { fail rows.bad_cell(column, "a site in sites.csv") }
  key
}

pub fn parse(text: Str, today: Sun) -> List<Site> {
  // A closed site can't come back as an open one with the same name.
  claim if succeeds {
    every i, site in result {
      every j in 0..i { result[j].key() != site.key() }
    }
  }

  var rows = Sheet(text), all = List<Site>(), keys = Set<Key>()
  site_column = rows.column(["site"])
  hours_column = rows.column(["hours"])

  // These two are required even if they're empty, or a misspelled heading would go unnoticed.
  nesting_column = rows.column(["nesting"])
  tide_column = rows.column(["tide"])

  while rows.next() {
    invariant every site in all { keys.has(site.key()) }
    invariant every i, site in all {
      every j in 0..i { all[j].key() != site.key() }
    }

    name = rows.cell(site_column)
    if name.is_empty() { fail rows.bad_cell(site_column, "a name") }
    if not keys.add(key_of(name)) { fail rows.mistake("\"{name}\" is listed twice") }
    hours = parse_hours(rows.cell(hours_column), today) else fail rows.bad_cell(
      hours_column,
      "always, closed, or times within one day such as 00:00-02:00; sunrise-17:00; 19:00-dusk (for 6:00, write 06:00 or 6:00 PM)",
    )
    closure = nesting.parse(rows.cell(nesting_column))
      else fail rows.bad_cell(nesting_column, "empty, no, yes, or dates such as Apr 1 to Aug 31")
    usual_tide = tides.Stage.from_name(rows.cell(tide_column).lower_ascii())
    if usual_tide is none and not rows.cell(tide_column).is_empty() {
      fail rows.bad_cell(tide_column, "empty, low, rising, high or falling")
    }

    all.push(Site { name, hours, nesting: closure, usual_tide })
  }

  all
}

fn parse_hours(text: Str, today: Sun) -> List<Span>? {
  lower = text.lower_ascii()
  if lower == "always" { return [Span { start: 0, end: clock.minutes_per_day }] }
  if lower == "closed" { return [] }

  var hours = List<Span>()
  for range in lower.split(';') {
    (opens, some(closes)) = range.cut('-') else return none
    start = try parse_bound(opens.trim(), today)
    end = try parse_closing(closes.trim(), today)
    if may_open_after_noon(opens.trim(), closes.trim()) or clock.has_bare_hour(closes.trim()) {
      return none
    }

    if start < end {
      hours.push(Span { start, end })
    } else if clock.parse(opens.trim()) is not none and clock.parse(closes.trim()) is not none {
      // 09:00-05:00 probably isn't overnight. But 18:00-dusk is simply no time at all in winter.
      return none
    }
  }

  without_overlaps(hours)
}

// 1:00-5:00 PM, 1:00-10:00 and 1:00-dusk may well mean the afternoon, and read as written they
// would open the site at night.
fn may_open_after_noon(opens: Str, closes: Str) -> Bool {
  later = clock.parse("{opens} pm") else return false
  if clock.parse(opens) == later { return false }
  if closes.ends_with("pm") { return clock.parse(closes) is some(end) and later < end }

  clock.has_bare_hour(opens)
    and (closes == "dusk" or (clock.parse("{closes} pm") is some(end) and later < end))
}

spec fn is_open_at(hours: [Span], minute: Int) -> Bool {
  any span in hours { span.start <= minute < span.end }
}

// Joins hours that touch or overlap, so that one visit can run across them.
fn without_overlaps(hours: [Span]) -> List<Span> {
  // Joining neither opens the site for a minute when it's shut, nor loses one when it's open.
  claim every minute: Minutes { is_open_at(result, minute) == is_open_at(hours, minute) }

  var apart = List<Span>()
  in_order = hours.sorted_by(each => each.start)
  for i, span in in_order {
    invariant every minute: Minutes {
      is_open_at(apart, minute) == is_open_at(in_order[..i], minute)
    }

    invariant if apart.last() is some(last) { i > 0 and last.start <= in_order[i - 1].start }

    if apart.last() is some(last) and span.start <= last.end {
      apart[apart.size - 1] = Span { start: last.start, end: max(last.end, span.end) }
    } else {
      apart.push(span)
    }
  }

  apart
}

// A site that closes at midnight does so at the end of the day.
fn parse_closing(text: Str, today: Sun) -> Minutes? {
  if clock.parse(text) == 0 { clock.minutes_per_day } else { parse_bound(text, today) }
}

fn parse_bound(text: Str, today: Sun) -> Minutes? {
  match text {
    "sunrise" => today.sunrise
    "dusk" => today.dusk
    else => clock.parse(text)
  }
}
