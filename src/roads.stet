// Driving times, from drives.csv.
part proofs/roads

import ./clock { Minutes, minutes_per_day }
import ./sheet { Sheet }
import ./sites { Key, Site, known_site }

// The drives that the birder listed, each from one site to another.
pub type Drives = Map<(Key, Key), Minutes>

pub fn parse(text: Str, all_sites: [Site]) -> Drives {
  known = Set.of(all_sites.map(site => site.key()))
  var rows = Sheet(text), drives: Drives = Map()
  from_column = rows.column(["from"])
  to_column = rows.column(["to"])
  minutes_column = rows.column(["minutes"])
  while rows.next() {
    ends = (known_site(rows, from_column, known), known_site(rows, to_column, known))
    if ends.0 == ends.1 {
      fail rows.mistake("a drive has to be between two different sites")
    }

    if drives.has(ends) { fail rows.mistake("this drive is listed twice") }
    drives[ends] = rows.minutes(minutes_column)
  }

  drives
}

// The way from one site to another. `next` is the first site that it reaches.
data Way { minutes: Minutes, next: Size }

// The drives among some sites, which are known by their positions in `keys`. Each grid is by from,
// then to.
pub type Roads {
  pub readonly drives: ProofOnly<Drives>,
  pub readonly keys: ProofOnly<List<Key>>,
  listed: Grid,
  quickest: Grid,
}
  claim is_square(@listed, @keys.size) and is_square(@quickest, @keys.size)
  claim every from in 0..@keys.size {
    every to in 0..@keys.size {
      @listed[from][to]?.minutes == stated_minutes(@drives, @keys, from, to)
    }
  }
  claim is_settled(@listed, @quickest, @keys.size)

type Grid = List<List<Way?>>

// The time that the birder gave for this drive, or else for the way back. It's none if he gave
// neither, or if either end isn't one of `keys`.
pub spec fn stated_minutes(drives: Drives, keys: [Key], from: Int, to: Int) -> Minutes? {
  start = try keys.get(from)
  end = try keys.get(to)
  if start == end { return 0 }
  if drives.has((start, end)) { drives.get((start, end)) } else { drives.get((end, start)) }
}

// The sum of the birder's times for driving to each of `onward` in turn, if he gave them all.
pub spec fn chain_minutes(drives: Drives, keys: [Key], from: Int, onward: [Size]) -> Int? {
  end = onward.last() else return 0
  before = onward[..onward.size - 1]
  start = if before.last() is some(last) { Int(last) } else { from }
  (try chain_minutes(drives, keys, from, before)) + try stated_minutes(drives, keys, start, end)
}

// No drive passes through a site that isn't in `open_sites`.
pub fn Roads.new(drives: Drives, open_sites: [Site]) -> Roads {
  claim identical(result.drives, drives)
  claim result.keys.size == open_sites.size
  claim every i, site in open_sites { result.keys[i] == site.key() }

  keys = open_sites.map(site => site.key())
  listed = List.filled_by(keys.size, from => List.filled_by(keys.size, to => {
    listed_minutes(drives, keys[from], keys[to]).map(minutes => Way { minutes, next: to })
  }))

  Roads {
    drives: proof_only(drives),
    keys: proof_only(keys),
    quickest: quickest_ways(listed),
    listed,
  }
}

// A drive takes the same time in both directions, unless both are listed.
fn listed_minutes(drives: Drives, from: Key, to: Key) -> Minutes? {
  if from == to { 0 } else { drives.get((from, to)) else drives.get((to, from)) }
}

// This is the Floyd-Warshall algorithm. A way that takes more than a day is of no use.
fn quickest_ways(listed: Grid) -> Grid {
  proved require is_square(listed, listed.size) and is_direct(listed)
  claim is_square(result, listed.size) and is_settled(listed, result, listed.size)

  var ways = copy listed
  for middle in 0..listed.size {
    // The ways are the quickest that pass only the sites before `middle`.
    invariant is_settled(listed, ways, middle)

    spec before = ways
    allow_passing(edit ways, middle)
    proof one_more_is_settled(listed, before, ways, middle)
  }

  ways
}

fn allow_passing(edit ways: Grid, middle: Size) {
  proved require is_square(ways, ways.size) and middle < ways.size
  claim is_square(ways, old ways.size) and is_improved(old ways, ways, middle)

  onward = copy ways[middle]
  for from in 0..ways.size {
    invariant every i in from..ways.size { ways[i] == (old ways)[i] }

    first = ways[from][middle] else continue
    improve_row(edit ways[from], first, onward)
  }
}

fn improve_row(edit row: [Way?], first: Way, onward: [Way?]) {
  require row.size == onward.size
  claim every to, rest in onward { row[to] == better((old row)[to], first, rest) }

  for to, rest in onward {
    minutes = Minutes.of(first.minutes + (rest else continue).minutes) else continue
    if row[to] is some(best) and best.minutes <= minutes { continue }
    row[to] = Way { minutes, next: first.next }
  }
}

// The birder's own time for this drive, or else the quickest chain of the drives that he listed.
pub fn Roads.minutes(self, from: Size, to: Size) -> Minutes? {
  claim if stated_minutes(@drives, @keys, from, to) is some(stated) { result == stated }

  (@listed[from][to] else @quickest[from][to])?.minutes
}

// The sites that a drive passes on the way.
pub fn Roads.via(self, from: Size, to: Size) -> List<Size> {
  claim every site in result { site < @keys.size }
  claim @minutes(from, to) is some(minutes)
    and chain_minutes(@drives, @keys, from, result + [to]) == minutes
  claim if stated_minutes(@drives, @keys, from, to) is not none { result.is_empty() }

  var passed = List<Size>(), here = from
  if @listed[from][to] is not none { return passed }
  loop {
    invariant here < @keys.size and here == (passed.last() else from)
    invariant passed.is_empty() or @quickest[from][to] is not none
    invariant chain_minutes(@drives, @keys, from, passed) is some(so_far)
      and so_far + length(@quickest[here][to]) == length(@quickest[from][to])

    proof first_leg_adds_up(@listed, @quickest, here, to)
    here = (@quickest[here][to] else panic("there's a way between these sites")).next
    if here == to { return passed }
    passed.push(here)
  }
}

// Where the birder gave no time, any chain that fits in a day is found, or else a quicker one.
pub proof fn no_chain_is_quicker(roads: Roads, from: Size, passed: [Size], to: Size) {
  require from < roads.keys.size and to < roads.keys.size
  require stated_minutes(roads.drives, roads.keys, from, to) is none
  claim if chain_minutes(roads.drives, roads.keys, from, passed + [to]) is some(chain)
      and chain <= minutes_per_day {
    roads.minutes(from, to) is some(minutes) and minutes <= chain
  }

  quickest_beats_chain(roads, from, passed + [to])
}
