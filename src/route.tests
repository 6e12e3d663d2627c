import ./helpers { ending_at, may_day, rest_of, span }

fn three_sites() -> Day {
  may_day("marsh,always\npark,06:00-08:00; 10:00-23:00\nisland,always\n", "marsh,park,20\n")
}

fn wish(site: Size, stay: Stay) -> Wish { Wish { site, stay, during: span("00:00", "24:00") } }

test "a visit waits for the gate to open, and is cut short by closing time and by dusk" {
  expect lay_out(three_sites(), [wish(0, 60), wish(1, 180), wish(1, 900), wish(0, 5)]) == [
    Stop { site: 0, drive: 0, watch: span("00:00", "01:00") },
    Stop { site: 1, drive: 20, watch: span("06:00", "08:00") },
    Stop { site: 1, drive: 0, watch: span("10:00", "20:00") },
  ]
}

test "the shortest stay just fits before closing, and a minute later it waits" {
  expect lay_out(three_sites(), [wish(0, 455), wish(1, 30)])[1].watch == span("07:55", "08:00")
  expect lay_out(three_sites(), [wish(0, 456), wish(1, 30)])[1].watch == span("10:00", "10:30")
}

test "two wishes in a row for one site make one visit" {
  expect lay_out(three_sites(), [wish(1, 30), wish(0, 30), wish(0, 15)])[1..]
    == [Stop { site: 0, drive: 20, watch: span("06:50", "07:35") }]
}

test "a site with no road to it is left out" {
  expect lay_out(three_sites(), [wish(0, 30), wish(2, 30), wish(1, 30)]).map(stop => stop.site)
    == [0, 1]
}

test "a visit keeps to the part of the day that it was wished for" {
  expect lay_out(three_sites(), [Wish { site: 0, stay: 600, during: span("05:00", "07:00") }])
    == [Stop { site: 0, drive: 0, watch: span("05:00", "07:00") }]
}

test "a replan drives to its first stop, unless the birder stays on" {
  today = rest_of(three_sites(), "07:00", "marsh")
  expect lay_out(today, [wish(2, 30), wish(1, 30)])
    == [Stop { site: 1, drive: 20, watch: span("07:20", "07:50") }]
  expect lay_out(today, [wish(0, 30)])
    == [Stop { site: 0, drive: 0, watch: span("07:00", "07:30") }]
}

test "a birder who's at a site outside its hours waits for it to open" {
  expect lay_out(rest_of(three_sites(), "09:00", "park"), [wish(1, 30)])
    == [Stop { site: 1, drive: 0, watch: span("10:00", "10:30") }]
}

test "the last stop runs from when the birder gets there, or from midnight, until dusk" {
  today = ending_at(three_sites(), "marsh")
  expect lay_out(today, [wish(1, 30)])[1..]
    == [Stop { site: 0, drive: 20, watch: span("06:50", "20:00") }]
  expect lay_out(today, []) == [Stop { site: 0, drive: 0, watch: span("00:00", "20:00") }]
  expect lay_out(ending_at(rest_of(three_sites(), "07:00", "park"), "marsh"), [])
    == [Stop { site: 0, drive: 20, watch: span("07:20", "20:00") }]
}

test "the last stop waits for the gate, and may follow a visit in the site's earlier hours" {
  today = ending_at(three_sites(), "park")
  last = Stop { site: 1, drive: 0, watch: span("10:00", "20:00") }
  expect lay_out(today, []) == [last]
  expect lay_out(today, [wish(1, 180)])
    == [Stop { site: 1, drive: 0, watch: span("06:00", "08:00") }, last]
}

test "a visit to the finish is part of the last stop, unless the birder leaves in between" {
  today = ending_at(three_sites(), "marsh")
  dawn = Wish { site: 0, stay: 60, during: span("05:00", "07:00") }
  expect lay_out(today, [dawn]) == lay_out(today, [])
  expect lay_out(today, [dawn, wish(1, 30)]).map(stop => stop.watch)
    == [span("05:00", "06:00"), span("06:20", "06:50"), span("07:10", "20:00")]
}

test "a visit is cut short to reach the finish, or dropped if that leaves under five minutes" {
  today = ending_at(three_sites(), "park")
  late = Wish { site: 0, stay: 60, during: span("19:30", "24:00") }
  expect lay_out(today, [late]).map(stop => stop.watch)
    == [span("19:30", "19:35"), span("19:55", "20:00")]
  expect lay_out(today, [Wish { ..late, during: span("19:31", "24:00") }]) == lay_out(today, [])
  expect lay_out(today, [wish(2, 30)]) == lay_out(today, [])
}

test "a site's slow drive to the finish doesn't matter if another stop follows it" {
  roads = "cape,home,300\ncape,pond,10\npond,home,10\n"
  today = ending_at(may_day("cape,19:00-dusk\npond,always\nhome,always\n", roads), "home")
  expect lay_out(today, [wish(0, 20), wish(1, 60)]).map(stop => stop.watch)
    == [span("19:00", "19:20"), span("19:30", "19:45"), span("19:55", "20:00")]
}
