import ./helpers { may_day, rest_of, span }

fn three_sites() -> Day {
  may_day("marsh,always\npark,06:00-08:00; 10:00-23:00\nisland,always\n", "marsh,park,20\n")
}

fn wish(site: Size, stay: Stay) -> Wish { Wish { site, stay, during: span("00:00", "24:00") } }

test "a visit waits for the gate to open, and is cut short by closing time and by dusk" {
  expect lay_out(three_sites(), [wish(0, 60), wish(1, 180), wish(1, 900), wish(0, 5)]) == [
    Stop { site: 0, drive: 0, watch: span("00:00", "01:00") },
    Stop { site: 1, drive: 20, watch: span("06:00", "08:00") },
    Stop { site: 1, drive: 0, watch: span("10:00", "20:00") },
  ]
}

test "the shortest stay just fits before closing, and a minute later it waits" {
  expect lay_out(three_sites(), [wish(0, 455), wish(1, 30)])[1].watch == span("07:55", "08:00")
  expect lay_out(three_sites(), [wish(0, 456), wish(1, 30)])[1].watch == span("10:00", "10:30")
}

test "two wishes in a row for one site make one visit" {
  expect lay_out(three_sites(), [wish(1, 30), wish(0, 30), wish(0, 15)])[1..]
    == [Stop { site: 0, drive: 20, watch: span("06:50", "07:35") }]
}

test "a site with no road to it is left out" {
  expect lay_out(three_sites(), [wish(0, 30), wish(2, 30), wish(1, 30)]).map(stop => stop.site)
    == [0, 1]
}

test "a visit keeps to the part of the day that it was wished for" {
  expect lay_out(three_sites(), [Wish { site: 0, stay: 600, during: span("05:00", "07:00") }])
    == [Stop { site: 0, drive: 0, watch: span("05:00", "07:00") }]
}

test "a replan drives to its first stop, unless the birder stays on" {
  today = rest_of(three_sites(), "07:00", "marsh")
  expect lay_out(today, [wish(2, 30), wish(1, 30)])
    == [Stop { site: 1, drive: 20, watch: span("07:20", "07:50") }]
  expect lay_out(today, [wish(0, 30)])
    == [Stop { site: 0, drive: 0, watch: span("07:00", "07:30") }]
}

test "a birder who's at a site outside its hours waits for it to open" {
  expect lay_out(rest_of(three_sites(), "09:00", "park"), [wish(1, 30)])
    == [Stop { site: 1, drive: 0, watch: span("10:00", "10:30") }]
}
