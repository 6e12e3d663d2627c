// The birder's past checklists, from checklists.csv, which may be eBird's export.
import time { Date }
import ./clock { Minutes }
import ./register { Register }
import ./sheet { Sheet }
import ./sightings
import ./sites { Key, Site }
import ./spelling { spelling_key }
import ./sun

// Rows that agree on all of this are one checklist.
pub data Outing { site: Key, date: Date, start: Minutes, minutes: Minutes } where minutes > 0

// `found` has positions in the history's `species.names`.
pub data Checklist { outing: Outing, found: Set<Size> }

pub data History {
  species: Register,
  checklists: List<Checklist>,
  skipped_rows: Map<SkipReason, Int>,
  unknown_sites: Set<Text>,
  uncounted_names: Set<Text>,
}

pub table SkipReason | words: Str {
  future             | "dated after the big day"
  out_of_season      | "from another time of year"
  unknown_site       | "at a site that isn't in sites.csv"
  incomplete         | "marked as incomplete"
  untimed            | "with no time or no minutes"
}

// The days of any year that are within `days` of the big day.
pub data Season { big_day: Date, days: Int }

// The second of each is eBird's.
pub const site_headings = ["site", "location"]
pub const minutes_headings = ["minutes", "duration (min)"]
pub const species_headings = ["species", "common name"]

pub fn parse(text: Str, all_sites: [Site], season: Season) -> History {
  // No species is listed twice, under names that differ only in what spelling_key ignores.
  claim if succeeds {
    every i, name in result.species.names {
      every j in 0..i { spelling_key(result.species.names[j]) != spelling_key(name) }
    }
  }

  var rows = Sheet(text)
  site_column = rows.column(site_headings)
  date_column = rows.column(["date"])
  time_column = rows.column(["time"])
  minutes_column = rows.column(minutes_headings)
  species_column = rows.column(species_headings)
  complete_column = rows.optional_column(["all obs reported"])
  count_column = rows.optional_column(["count"])

  known = Set.of(all_sites.map(site => site.key()))
  var birds = sightings.Reader(), found_on = Map<Outing, Set<Size>>()
  var skipped_rows = Map<SkipReason, Int>(), unknown_sites = Set<Text>()
  while rows.next() {
    date = rows.date(date_column)
    site = sites.key_of(rows.cell(site_column))
    if date > season.big_day {
      skipped_rows.increment(:future)
    } else if sun.days_apart_in_year(date, season.big_day) > season.days {
      skipped_rows.increment(:out_of_season)
    } else if not known.has(site) {
      skipped_rows.increment(:unknown_site)
      _ = unknown_sites.add(rows.cell(site_column))
    } else if complete_column is some(column) and rows.cell(column) == "0" {
      // Such a list leaves out birds that were there, so it says nothing about missing them.
      skipped_rows.increment(:incomplete)
    } else if rows.cell(time_column).is_empty()
        or rows.cell(minutes_column).is_empty()
        or rows.minutes(minutes_column) == 0 {
      skipped_rows.increment(:untimed)
    } else {
      outing = Outing {
        site,
        date,
        start: rows.time(time_column),
        minutes: rows.minutes(minutes_column),
      }

      birds.read_row(rows, species_column, count_column, edit found_on.get_or_insert(outing, Set()))
    }
  }

  birds.refuse_doubles()
  History {
    species: birds.register,
    checklists: found_on.map((outing, found) => Checklist { outing, found }),
    skipped_rows,
    unknown_sites,
    uncounted_names: birds.uncounted_names,
  }
}
