// Why the grid of quickest ways is right.
part of roads

// No way at all counts as longer than any that fits in a day.
spec fn length(way: Way?) -> Int {
  if way is some(found) { found.minutes } else { minutes_per_day + 1 }
}

spec fn is_square(grid: [List<Way?>], size: Int) -> Bool {
  grid.size == size and every row in grid { row.size == size }
}

// Each way goes straight to its end, and staying put takes no time.
spec fn is_direct(listed: [List<Way?>]) -> Bool {
  every from, row in listed {
    row.get(from) is some(way) and length(way) == 0 and every to, each in row {
      if each is some(direct) { direct.next == to }
    }
  }
}

// The ways are the quickest that pass only the first `count` sites.
spec fn is_settled(listed: [List<Way?>], ways: [List<Way?>], count: Int) -> Bool {
  is_square(listed, ways.size)
    and is_square(ways, ways.size)
    and count <= ways.size
    and beats_listed(listed, ways)
    and has_no_shortcut(ways, count)
    and follows_listed(listed, ways)
}

spec fn cell(ways: [List<Way?>], from: Int, to: Int) -> Way? {
  if 0 <= from < ways.size and 0 <= to < ways[from].size { ways[from][to] } else { none }
}

spec fn beats_listed(listed: [List<Way?>], ways: [List<Way?>]) -> Bool {
  every from in 0..ways.size {
    length(cell(ways, from, from)) == 0 and every to in 0..ways.size {
      length(cell(ways, from, to)) <= length(cell(listed, from, to))
    }
  }
}

spec fn has_no_shortcut(ways: [List<Way?>], count: Int) -> Bool {
  every middle in 0..count {
    every from in 0..ways.size {
      every to in 0..ways.size {
        length(cell(ways, from, to))
          <= length(cell(ways, from, middle)) + length(cell(ways, middle, to))
      }
    }
  }
}

// Each way has time for a listed drive to its next site, and for the way on from there.
spec fn follows_listed(listed: [List<Way?>], ways: [List<Way?>]) -> Bool {
  every from in 0..ways.size {
    every to in 0..ways.size {
      if cell(ways, from, to) is some(way) {
        way.next < ways.size
          and length(cell(listed, from, way.next)) + length(cell(ways, way.next, to)) <= way.minutes
      }
    }
  }
}

// The way that's known, unless `first` and then `rest` is quicker.
spec fn better(known: Way?, first: Way?, rest: Way?) -> Way? {
  if first is some(start) and length(first) + length(rest) < length(known) {
    Way { minutes: length(first) + length(rest), next: start.next }
  } else {
    known
  }
}

spec fn is_improved(before: [List<Way?>], after: [List<Way?>], middle: Int) -> Bool {
  every from in 0..before.size {
    every to in 0..before.size {
      cell(after, from, to)
        == better(cell(before, from, to), cell(before, from, middle), cell(before, middle, to))
    }
  }
}

proof fn one_more_is_settled(
  listed: [List<Way?>],
  before: [List<Way?>],
  after: [List<Way?>],
  middle: Size,
) {
  require is_settled(listed, before, middle) and middle < before.size
  require is_square(after, before.size) and is_improved(before, after, middle)
  claim is_settled(listed, after, middle + 1)

  prove has_no_shortcut(after, middle + 1)
}

// A way has no time to spare, or its own first leg would be a shortcut.
proof fn first_leg_adds_up(listed: [List<Way?>], ways: [List<Way?>], from: Size, to: Size) {
  require is_settled(listed, ways, ways.size)
  claim if cell(ways, from, to) is some(way) {
    way.next < ways.size
      and length(cell(listed, from, way.next)) + length(cell(ways, way.next, to)) == way.minutes
  }
}

proof fn quickest_beats_chain(roads: Roads, from: Size, onward: [Size]) {
  require from < roads.keys.size
  claim if chain_minutes(roads.drives, roads.keys, from, onward) is some(chain) {
    length(cell(roads.quickest, from, onward.last() else from)) <= chain
  }

  if not onward.is_empty() { quickest_beats_chain(roads, from, onward[..onward.size - 1]) }
}
