// Driving times, from drives.csv.
import ./clock { Minutes }
import ./sheet { Column, Sheet }
import ./sites { Key, Site }

// The drives that the birder listed, each from one site to another.
pub type Drives = Map<(Key, Key), Minutes>

pub fn parse(text: Str, all_sites: [Site]) -> Drives {
  known = Set.of(all_sites.map(site => site.key()))
  var rows = Sheet(text), drives: Drives = Map()
  from_column = rows.column(["from"])
  to_column = rows.column(["to"])
  minutes_column = rows.column(["minutes"])
  while rows.next() {
    ends = (known_site(rows, from_column, known), known_site(rows, to_column, known))
    if ends.0 == ends.1 {
      fail rows.mistake("a drive has to be between two different sites")
    }

    if drives.has(ends) { fail rows.mistake("this drive is listed twice") }
    drives[ends] = rows.minutes(minutes_column)
  }

  drives
}

fn known_site(rows: Sheet, column: Column, known: Set<Key>) -> Key {
  key = sites.key_of(rows.cell(column))
  if not known.has(key) { fail rows.bad_cell(column, "a site in sites.csv") }
  key
}

// The way from one site to another. `next` is the first site that it reaches.
data Way { minutes: Minutes, next: Size }

// The drives among some sites, which are known by their positions. Each grid is by from, then to.
pub type Roads { listed: List<List<Way?>>, quickest: List<List<Way?>> }

// No drive passes through a site that isn't in `open_sites`.
pub fn Roads.new(drives: Drives, open_sites: [Site]) -> Roads {
  keys = open_sites.map(site => site.key())
  listed = List.filled_by(keys.size, from => List.filled_by(keys.size, to => {
    listed_minutes(drives, keys[from], keys[to]).map(minutes => Way { minutes, next: to })
  }))

  Roads { quickest: quickest_ways(listed), listed }
}

// A drive takes the same time in both directions, unless both are listed.
fn listed_minutes(drives: Drives, from: Key, to: Key) -> Minutes? {
  if from == to { 0 } else { drives.get((from, to)) else drives.get((to, from)) }
}

// This is the Floyd-Warshall algorithm. A way that takes more than a day is of no use.
fn quickest_ways(take ways: List<List<Way?>>) -> List<List<Way?>> {
  for middle in 0..ways.size {
    onward = copy ways[middle]
    for edit row in ways {
      first = row[middle] else continue
      for to, rest in onward {
        minutes = Minutes.of(first.minutes + (rest else continue).minutes) else continue
        if row[to] is some(best) and best.minutes <= minutes { continue }
        row[to] = Way { minutes, next: first.next }
      }
    }
  }

  ways
}

// The birder's own time for this drive, or else the quickest chain of the drives that he listed.
pub fn Roads.minutes(self, from: Size, to: Size) -> Minutes? {
  (@listed[from][to] else @quickest[from][to])?.minutes
}

// The sites that a drive passes on the way.
pub fn Roads.via(self, from: Size, to: Size) -> List<Size> {
  var passed = List<Size>(), here = from
  if @listed[from][to] is not none { return passed }
  loop {
    here = (@quickest[here][to] else panic("there's a way between these sites")).next
    if here == to { return passed }
    passed.push(here)
  }
}
