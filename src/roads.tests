import random

const headings = "from,to,minutes\n"

fn named(names: [Str]) -> List<Site> { names.map(name => Site { name, hours: [] }) }

fn roads_of(rows: Str, open_names: [Str]) -> Roads {
  Roads(parse(headings + rows, named(["a", "b", "c", "d"])), named(open_names))
}

test "a drive goes both ways, unless the way back is listed" {
  roads = roads_of("A,b,10\nb,c,5\nc,b,8\n", ["a", "b", "c", "d"])
  expect roads.minutes(0, 1) == 10 and roads.minutes(1, 0) == 10
  expect roads.minutes(1, 2) == 5 and roads.minutes(2, 1) == 8
  expect roads.minutes(2, 0) == 18 and roads.via(2, 0) == [1]
  expect roads.minutes(0, 3) is none
}

test "a listed time stands, even if a chain adds up to less" {
  roads = roads_of("a,b,10\nb,c,5\na,c,20\n", ["a", "b", "c"])
  expect roads.minutes(0, 2) == 20 and roads.via(0, 2).is_empty()
}

test "a chain goes round a closed site" {
  drives = "a,b,1\nb,c,1\na,d,30\nd,c,30\n"
  expect roads_of(drives, ["a", "c", "d"]).minutes(0, 1) == 60
  expect roads_of(drives, ["a", "c"]).minutes(0, 1) is none
}

test "a chain may take a whole day, but no more" {
  roads = roads_of("a,b,720\nb,c,720\nc,d,1\n", ["a", "b", "c", "d"])
  expect roads.minutes(0, 2) == 1440
  expect roads.minutes(0, 3) is none
}

// The proofs don't say that `via` ends. Only a loop of drives that take no time could trap it.
test "a chain never goes round in circles, among sites that are no time apart" (seed: u64) {
  var rng = random.new(seed), drives: Drives = Map()
  places = List.filled_by(12, place => Site { name: "{place}", hours: [] })
  for _ in 0..24 {
    drives[(places[rng.below(12)].key(), places[rng.below(12)].key())] = rng.below(4) / 3
  }

  roads = Roads(drives, places)
  for from in 0..12 {
    for to in 0..12 {
      if to == from or roads.minutes(from, to) is none { continue }
      chain = roads.via(from, to) + [from, to]
      expect Set.of(chain).size == chain.size
    }
  }
}

test "a bad drive is refused" {
  row = each("a,e,5", "a,a,5", "a,b,6", "a,c,-1", "a,c,")
  expect roads_of("a,b,5\n{row}\n", []) fails sheet.Mistake { line: 3, .. }
}

type Place = Int where 0 <= it < 6
type Short = Int where 0 <= it <= 9

test "a chain is made of listed drives, and no other chain is quicker" (
  listed: List<(Place, Place, Short)>,
) {
  places = List.filled_by(6, place => Site { name: "{place}", hours: [] })
  var drives: Drives = Map(), direct = [[999; 6]; 6]
  for (from, to, minutes) in listed { direct[to][from] = minutes }
  for (from, to, minutes) in listed {
    drives[(places[from].key(), places[to].key())] = minutes
    direct[from][to] = minutes
  }

  roads = Roads(drives, places)
  for from in 0..6 {
    var best = [999; 6]
    best[from] = 0
    for _ in 0..6 {
      for step in 0..36 {
        best[step % 6] = min(best[step % 6], best[step / 6] + direct[step / 6][step % 6])
      }
    }

    for to in 0..6 {
      if to == from { continue }
      expected = if direct[from][to] < 999 { direct[from][to] } else { best[to] }
      expect (roads.minutes(from, to) else 999) == expected
      if expected == 999 { continue }
      var total = 0, here = from
      for next in roads.via(from, to) + [to] {
        total += direct[here][next]
        here = next
      }

      expect total == expected
    }
  }
}
