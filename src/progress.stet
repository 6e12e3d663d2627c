// What has happened so far on the big day, from today.csv.
import ./checklists { History }
import ./clock { Minutes, Span }
import ./sheet { Column, Sheet }
import ./sightings
import ./sites { Key, Site }
import ./spelling { spelling_key }

pub data Visit { site: Key, watch: Span }

// By default, nothing has happened.
pub data Progress {
  visits: List<Visit> = [],      // These are in order of time.
  new_species: List<Text> = [],  // These were found, and are on no checklist.
  found: Set<Size> = Set(),      // These are positions in the history's species and then the new.
  uncounted_names: Set<Text> = Set(),
}

pub fn Progress.visits_to(self, site: Key) -> List<Span> {
  claim every watch: Span { result.has(watch) == @visits.has(Visit { site, watch }) }

  @visits.filter(visit => visit.site == site).map(visit => visit.watch)
}

pub fn parse(text: Str, all_sites: [Site], history: History, now: Minutes) -> Progress {
  // No bird is listed twice across the two files, and each one that was found is listed.
  claim if succeeds {
    names = history.species.names + result.new_species
    (every i, name in names {
      every j in 0..i { spelling_key(names[j]) != spelling_key(name) }
    }) and every number in result.found { number < names.size }
  }

  var rows = Sheet(text)
  columns = VisitColumns {
    site: rows.column(checklists.site_headings),
    time: rows.column(["time"]),
    minutes: rows.column(checklists.minutes_headings),
  }

  species_column = rows.column(checklists.species_headings)
  count_column = rows.optional_column(["count"])

  known = Set.of(all_sites.map(site => site.key()))
  var birds = sightings.Reader(history.species), found = Set<Size>()
  var first_lines = Map<Visit, Int>()
  while rows.next() {
    invariant history.species.names.is_prefix_of(birds.register.names)
    invariant every number in found { number < birds.register.names.size }

    if columns.visit_in(rows, known, now) is some(visit) and not first_lines.has(visit) {
      for other, line in first_lines {
        if other.watch.start < visit.watch.end and visit.watch.start < other.watch.end {
          fail rows.mistake("this visit overlaps the one on line {line}")
        }
      }

      first_lines[visit] = rows.line()
    }

    birds.read_row(rows, species_column, count_column, edit found)
  }

  birds.refuse_doubles()
  Progress {
    visits: first_lines.keys().sorted_by(visit => visit.watch.start),
    new_species: birds.register.names[history.species.names.size..],
    found,
    uncounted_names: birds.uncounted_names,
  }
}

data VisitColumns { site: Column, time: Column, minutes: Column }

// Returns none for a row of birds that were found along the road.
fn VisitColumns.visit_in(self, rows: Sheet, known: Set<Key>, now: Minutes) -> Visit? {
  empty_count = [@site, @time, @minutes].count(column => rows.cell(column).is_empty())
  if empty_count == 3 { return none }
  if empty_count > 0 {
    fail rows.mistake(
      "a row needs a site, a time and minutes, or none of them for birds along the road"
    )
  }

  site = sites.known_site(rows, @site, known)
  start = rows.time(@time)
  minutes = rows.minutes(@minutes)
  if minutes == 0 { fail rows.mistake("a visit has to last at least a minute") }
  if start + minutes > now {
    fail rows.mistake("this visit ends after --now, which is {clock.format(now)}")
  }

  Visit { site, watch: Span { start, end: start + minutes } }
}
