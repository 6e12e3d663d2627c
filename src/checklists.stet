// The birder's past checklists, from checklists.csv, which may be eBird's export.
import time { Date }
import ./clock { Minutes }
import ./sheet { Sheet }
import ./sites { Key, Site }
import ./species
import ./sun

// Rows that agree on all of this are one checklist.
pub data Outing { site: Key, date: Date, start: Minutes, minutes: Minutes } where minutes > 0

// `found` has positions in the history's `species`.
pub data Checklist { outing: Outing, found: Set<Size> }

pub data History {
  species: List<Text>,
  checklists: List<Checklist>,
  skipped_rows: Map<SkipReason, Int>,
  unknown_sites: Set<Text>,
  uncounted_names: Set<Text>,
}

pub table SkipReason | words: Str {
  future             | "dated after the big day"
  out_of_season      | "from another time of year"
  unknown_site       | "at a site that isn't in sites.csv"
  incomplete         | "marked as incomplete"
  untimed            | "with no time or no minutes"
}

// The days of any year that are within `days` of the big day.
pub data Season { big_day: Date, days: Int }

pub fn parse(text: Str, all_sites: [Site], season: Season) -> History {
  // No species is listed twice, under names that differ only in what spelling_key ignores.
  claim if succeeds {
    every i, name in result.species {
      every j in 0..i {
        species.spelling_key(result.species[j]) != species.spelling_key(name)
      }
    }
  }

  var rows = Sheet(text)
  site_column = rows.column(["site", "location"])
  date_column = rows.column(["date"])
  time_column = rows.column(["time"])
  minutes_column = rows.column(["minutes", "duration (min)"])
  species_column = rows.column(["species", "common name"])
  complete_column = rows.optional_column(["all obs reported"])
  count_column = rows.optional_column(["count"])

  known = Set.of(all_sites.map(site => site.key()))
  var register = species.Register(), found_on = Map<Outing, Set<Size>>()
  var skipped_rows = Map<SkipReason, Int>(), unknown_sites = Set<Text>()
  var uncounted_names = Set<Text>(), first_lines = List<Int>()
  while rows.next() {
    date = rows.date(date_column)
    site = sites.key_of(rows.cell(site_column))
    if date > season.big_day {
      skipped_rows.increment(:future)
    } else if sun.days_apart_in_year(date, season.big_day) > season.days {
      skipped_rows.increment(:out_of_season)
    } else if not known.has(site) {
      skipped_rows.increment(:unknown_site)
      _ = unknown_sites.add(rows.cell(site_column))
    } else if complete_column is some(column) and rows.cell(column) == "0" {
      // Such a list leaves out birds that were there, so it says nothing about missing them.
      skipped_rows.increment(:incomplete)
    } else if rows.cell(time_column).is_empty()
        or rows.cell(minutes_column).is_empty()
        or rows.minutes(minutes_column) == 0 {
      skipped_rows.increment(:untimed)
    } else {
      outing = Outing {
        site,
        date,
        start: rows.time(time_column),
        minutes: rows.minutes(minutes_column),
      }

      names = species.names_in(rows.cell(species_column)) else fail rows.bad_cell(
        species_column,
        "names with ; between them, and any count or remark in (parentheses) after the whole name",
      )

      edit found = found_on.get_or_insert(outing, Set())
      is_count_zero = count_column is some(column) and rows.cell(column) == "0"
      for name in names {
        _ = if is_count_zero {
          uncounted_names.add("{name} (0)")
        } else if register.number_of(name) is some(number) {
          found.add(number)
        } else {
          uncounted_names.add(name)
        }
      }

      first_lines.grow_to(register.names.size, rows.line())
    }
  }

  for number, name in register.names {
    if register.species_within(name) is some(other) {
      fail sheet.Mistake {
        line: first_lines[number],
        message: "\"{name}\" would count {other} twice (give each species one name, and put ; between them)",
      }
    }
  }

  History {
    species: register.names,
    checklists: found_on.map((outing, found) => Checklist { outing, found }),
    skipped_rows,
    unknown_sites,
    uncounted_names,
  }
}
