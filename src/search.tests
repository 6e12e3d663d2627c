import ./clock
import ./helpers { bird_name, birds_from, ending_at, forecast_for, may_day, rest_of, span, yearly }
import ./prospects
import ./tally

fn best_stops(today: Day, forecast: Forecast) -> List<Stop> {
  route.lay_out(today, best_wishes(today, forecast, 1))
}

fn site_names(today: Day, stops: [Stop]) -> List<Text> {
  stops.map(stop => today.sites[stop.site].name)
}

fn tallied_species(forecast: Forecast, stops: [Stop]) -> F64 {
  F64(tally.expected_total(prospects.tallies_of(forecast, stops))) / 1e6
}

test "a poor site with new birds beats a rich one with the same birds" {
  today = may_day(
    "rich,06:00-07:00\ntwin,08:00-09:00\npoor,08:00-09:00\n",
    "rich,twin,60\nrich,poor,60\n",
  )
  forecast = forecast_for(
    today,
    yearly(9, "rich", "06:15", "A;B;C;D;E")
      + yearly(9, "twin", "08:15", "A;B;C;D;E")
      + yearly(9, "poor", "08:15", "F"),
  )
  expect site_names(today, best_stops(today, forecast)) == ["rich", "poor"]
}

test "the owls come at night, the flats at low tide, and the marsh twice" {
  today = may_day(
    "flats,always,,low\nmarsh,06:00-07:00; 19:00-20:00\npines,always\n",
    "flats,marsh,10\nmarsh,pines,10\n",
  )
  forecast = forecast_for(
    today,
    yearly(5, "flats", "09:00", "Dunlin")
      + yearly(5, "pines", "03:00", "Owl")
      + yearly(5, "marsh", "06:15", "Sora")
      + yearly(5, "marsh", "19:15", "Bittern"),
  )
  expect site_names(today, best_stops(today, forecast)) == ["pines", "marsh", "flats", "marsh"]
}

test "the best region wins, though its sites are each poorer than the island" {
  today = may_day("island,always\na,always\nb,always\n", "a,b,10\n")
  forecast = forecast_for(
    today,
    yearly(5, "island", "09:00", "A;B;C")
      + yearly(5, "a", "07:00", "D;E")
      + yearly(5, "b", "11:00", "F;G"),
  )
  expect site_names(today, best_stops(today, forecast)) == ["a", "b"]
}

test "a replan keeps to what the birder can reach in time" {
  whole_day =
    may_day("island,always\nhome,always\nnear,always\nfar,always\n", "home,near,10\nhome,far,180\n")
  forecast = forecast_for(
    whole_day,
    yearly(5, "island", "18:00", "A;B;C;D")
      + yearly(5, "far", "18:00", "E;F;G")
      + yearly(5, "near", "18:00", "H"),
  )
  expect site_names(whole_day, best_stops(rest_of(whole_day, "16:30", "home"), forecast)) == ["far"]
  expect site_names(whole_day, best_stops(rest_of(whole_day, "17:00", "home"), forecast))
    == ["near"]
  expect best_stops(rest_of(whole_day, "19:46", "home"), forecast).is_empty()
}

test "with nothing to find, there are no stops" {
  today = may_day(each("", "a,21:00-23:00\n", "a,01:00-03:00\n", "b,always\n"))
  expect best_stops(today, forecast_for(today, yearly(3, "a", "07:00", "Jay"))).is_empty()
}

// The best total of any route that goes on from `stops` with its times on a ten-minute grid.
fn best_by_trying_all(today: Day, forecast: Forecast, stops: [Stop]) -> F64 {
  var best = tallied_species(forecast, stops)
  for site, place in today.sites {
    var drive: clock.Minutes = 0, start = place.hours[0].start
    if stops.last() is some(last) {
      if last.site == site { continue }
      drive = today.roads.minutes(last.site, site) else continue
      start = max(start, last.watch.end + drive)
    } else if today.now is some(now) {
      drive = today.roads.minutes(now.site, site) else continue
      start = max(start, now.time + drive)
    }

    for end in start + 10..=place.hours[0].end by 10 {
      stop = Stop { site, drive, watch: clock.Span { start, end } }
      best = max(best, best_by_trying_all(today, forecast, stops + [stop]))
    }
  }

  best
}

// Returns a day of four sites that close by 07:40, and the rows of its checklists.csv.
fn small_world(edit rng: random.Rng) -> (Day, Text) {
  var site_rows = "", drive_rows = "", checklist_rows = ""
  for site in 0..4 {
    site_rows.add("{site},06:{rng.below(3)}0-07:{rng.between(1, 4)}0\n")
    for other in 0..site { drive_rows.add("{site},{other},{rng.between(1, 3)}0\n") }
    for count in 1..=4 {
      birds = List.filled_by(3, _ => bird_name(rng.below(12))).join(";")
      checklist_rows.add(yearly(count, "{site}", "0{rng.between(6, 8)}:00", birds))
    }
  }

  (may_day(site_rows, drive_rows), checklist_rows)
}

test "in a small world, the plan is as good as the best of all routes on a grid" {
  var rng = random.new(u64(each(0..12)))
  (today, checklist_rows) = small_world(edit rng)
  forecast = forecast_for(today, checklist_rows)
  stops = best_stops(today, forecast)
  expect tallied_species(forecast, stops)
    >= best_by_trying_all(today, forecast, []) - 4.0 * cost_per_stop
}

test "in a small world, a replan is as good as the best of all routes on a grid" {
  var rng = random.new(u64(each(0..24)))
  (whole_day, checklist_rows) = small_world(edit rng)
  here = "{rng.below(4)}"
  today = rest_of(whole_day, "06:{rng.between(1, 3)}0", here)
  found = List.filled_by(3, _ => bird_name(rng.below(12))).join(";")
  forecast = forecast_for(today, checklist_rows, today_rows: "{here},05:20,50,{found}\n")
  expect tallied_species(forecast, best_stops(today, forecast))
    >= best_by_trying_all(today, forecast, []) - 4.0 * cost_per_stop
}

// As best_by_trying_all, of the routes that end at the finish. It's 0 if none of them goes on from
// `stops`. Each site has one opening period.
fn best_ending_by_trying_all(today: Day, forecast: Forecast, stops: [Stop]) -> F64 {
  var best = 0.0
  for site, place in today.sites {
    if stops.last()?.site == site { continue }
    var drive: clock.Minutes = 0
    if (stops.last()?.site else today.start_site()) is some(here) {
      drive = today.roads.minutes(here, site) else continue
    }

    start = max(place.hours[0].start, (stops.last()?.watch.end else today.start_time()) + drive)
    for end in start + 5..=min(place.hours[0].end, today.sun.dusk) {
      longer = stops + [Stop { site, drive, watch: clock.Span { start, end } }]
      if end == today.sun.dusk and site == today.finish?.site {
        best = max(best, tallied_species(forecast, longer))
      } else if (end - start) % 10 == 0 {
        best = max(best, best_ending_by_trying_all(today, forecast, longer))
      }
    }
  }

  best
}

// Returns a day of four sites that open after 18:00, and the rows of its checklists.csv. Site 0 is
// open until dusk. The drives differ by direction, and a chain of them may beat a listed one.
fn small_evening(edit rng: random.Rng) -> (Day, Text) {
  var site_rows = "", drive_rows = "", checklist_rows = ""
  for site in 0..4 {
    closes = if site == 0 { "dusk" } else { "19:{rng.between(2, 5)}5" }
    site_rows.add("{site},18:{rng.between(1, 4)}0-{closes}\n")
    for other in 0..4 {
      if other != site { drive_rows.add("{site},{other},{rng.between(1, 3)}0\n") }
    }

    for count in 1..=rng.below(5) {
      birds = List.filled_by(3, _ => bird_name(rng.below(12))).join(";")
      checklist_rows.add(yearly(count, "{site}", "{rng.between(17, 19)}:00", birds))
    }
  }

  (may_day(site_rows, drive_rows), checklist_rows)
}

test "in a small world, a plan with a finish is as good as the best of all routes on a grid" {
  var rng = random.new(u64(each(0..24)))
  (whole_day, checklist_rows) = small_evening(edit rng)
  replan = rest_of(whole_day, "18:{rng.between(1, 5)}0", "{rng.below(4)}")
  today = ending_at(if each(false, true) { replan } else { whole_day }, "0")
  forecast = forecast_for(today, checklist_rows)
  expect tallied_species(forecast, best_stops(today, forecast))
    >= best_ending_by_trying_all(today, forecast, []) - 4.0 * cost_per_stop
}

test "a finish with good dawn birds is visited then too, if an evening bird is worth leaving for" {
  today = ending_at(may_day("marsh,always\npoint,19:00-19:30\n", "marsh,point,20\n"), "marsh")
  forecast = forecast_for(
    today,
    yearly(5, "marsh", "06:00", List.filled_by(30, i => bird_name(i)).join(";"))
      + yearly(5, "point", "19:00", "Loon"),
  )
  expect site_names(today, best_stops(today, forecast)) == ["marsh", "point", "marsh"]
}

test "the finish is the only stop, if any other would cost more birds than it finds" {
  today = ending_at(may_day("marsh,always\nfar,12:00-12:10\n", "marsh,far,420\n"), "marsh")
  forecast =
    forecast_for(today, yearly(1, "marsh", "12:00", "A;B;C") + yearly(1, "far", "12:00", "D"))
  expect best_stops(today, forecast) == [Stop { site: 0, drive: 0, watch: span("00:00", "20:00") }]
}

type SiteNumber = Int where 0 <= it < 3

test "the search's fast total is the one that's printed" (visits: List<(SiteNumber, u8)>) {
  today = may_day("a,always\nb,always,,low\nc,always\n", "a,b,10\nb,c,10\n")
  forecast = forecast_for(
    today,
    yearly(5, "a", "02:00", "A;B")
      + yearly(3, "a", "07:00", "B;C")
      + yearly(4, "b", "09:00", "C;D;A")
      + yearly(2, "c", "03:00", "E;A"),
  )
  wishes = visits.map(((site, extra)) => Wish {
    site,
    stay: 5 + Int(extra),
    during: span("0:00", "24:00"),
  })

  stops = route.lay_out(today, wishes)
  var scorer = Scorer(forecast)

  // A tally rounds by up to two millionths, for each of five species at each stop.
  expect (scorer.expected_species(forecast, stops) - tallied_species(forecast, stops)).abs()
    <= 1e-5 * F64(stops.size)
}

test "in a replan, the search's fast total is what the printed one adds" (
  visits: List<(SiteNumber, u8)>,
) {
  today = rest_of(may_day("a,always\nb,always,,low\nc,always\n", "a,b,10\nb,c,10\n"), "08:00", "c")
  forecast = forecast_for(
    today,
    yearly(3, "a", "07:00", "A;B;C")
      + yearly(4, "b", "09:00", "C;D;A")
      + yearly(2, "c", "12:00", "E;A"),
    today_rows: "a,06:00,30,B\nb,06:40,20,\na,07:10,30,F\n",
  )
  wishes = visits.map(((site, extra)) => Wish {
    site,
    stay: 5 + Int(extra),
    during: span("0:00", "24:00"),
  })

  stops = route.lay_out(today, wishes)
  var scorer = Scorer(forecast)
  expect (2.0 + scorer.expected_species(forecast, stops) - tallied_species(forecast, stops)).abs()
    <= 1e-5 * F64(stops.size)
}

// A county of sites that are ten minutes apart, where each has six birds that the others don't.
// `kinds` is how many such sets there are, which repeat if there are more sites.
data County { name: Text, size: Size, kinds: Size }

// The total of the plan for these counties, if `drive` joins each one's first site to the next's.
fn planned_total(counties: [County], drive: Int) -> F64 {
  var site_rows = "", drive_rows = "", checklist_rows = ""
  for i, county in counties {
    if i > 0 {
      drive_rows.add("{counties[i - 1].name}0,{county.name}0,{drive}\n")
    }

    for site in 0..county.size {
      name = "{county.name}{site}"
      site_rows.add("{name},sunrise-dusk\n")
      if site > 0 { drive_rows.add("{county.name}0,{name},5\n") }
      kind = Char(u8(97 + site % county.kinds))
      birds = "abcdef".chars.map(letter => "{county.name} {kind}{letter}").join(";")
      for time in ["08:00", "12:00", "16:00"] { checklist_rows.add(yearly(2, name, time, birds)) }
    }
  }

  today = may_day(site_rows, drive_rows)
  forecast = forecast_for(today, checklist_rows)
  tallied_species(forecast, best_stops(today, forecast))
}

test "a few good sites aren't lost among many poor ones that are a long drive away" {
  home = County { name: "home", size: 20, kinds: 2 }
  coast = County { name: "coast", size: 3, kinds: 3 }
  expect planned_total([home, coast], 830) >= 0.99 * planned_total([coast], 0)
}

type Counties = List<(CountySize, CountySize)> where 2 <= it.size <= 4
type CountySize = Int where 1 <= it <= 6
type LongDrive = Int where 60 <= it <= clock.minutes_per_day

test "joining counties by road never costs more than 2% of the best one's day" (
  shapes: Counties,
  drive: LongDrive,
) {
  set_time_limit(120s)

  // The first county is the birder's home, so it has the most sites.
  counties = List.filled_by(shapes.size, i => County {
    name: ["home", "coast", "hills", "lakes"][i],
    size: shapes[i].0 * if i == 0 { 4 } else { 1 },
    kinds: shapes[i].1,
  })

  joined = planned_total(counties, drive)
  for county in counties { expect joined >= 0.98 * planned_total([county], 0) }
}

test "a finish's own birds don't keep the route from better sites that are a long drive away" {
  var site_rows = "home,always\n", drive_rows = "home,coast0,240\n", coast_rows = ""
  for site in 0..8 {
    site_rows.add("coast{site},sunrise-dusk\n")
    if site > 0 { drive_rows.add("coast0,coast{site},5\n") }
    birds = List.filled_by(6, i => bird_name(100 + 6 * site + i)).join(";")
    for time in ["08:00", "12:00", "16:00"] {
      coast_rows.add(yearly(2, "coast{site}", time, birds))
    }
  }

  // Home beats any few of the coast's sites, but only around noon.
  var home_rows = yearly(2, "home", "12:00", List.filled_by(30, i => bird_name(i)).join(";"))
  for time in ["06:00", "09:00", "15:00", "17:00", "19:00"] {
    home_rows.add(yearly(20, "home", time, ""))
  }

  whole_day = may_day(site_rows, drive_rows)
  today = ending_at(each(whole_day, rest_of(whole_day, "07:00", "home")), "home")
  forecast = forecast_for(today, home_rows + coast_rows)
  coast_stops = best_stops(today, forecast_for(today, coast_rows))
  expect tallied_species(forecast, best_stops(today, forecast))
    >= 0.98 * tallied_species(forecast, coast_stops)
}

// A lake with dawn birds, and a long drive away, a row of ponds that each have a few later ones.
data LakeAndPonds {
  lake_birds: LakeBirds,
  ponds: PondCount,
  birds_per_pond: PondBirds,
  pond_time: PondTime,
  drive: FarDrive,
  hop: ShortDrive,
}

type LakeBirds = Int where 8 <= it <= 30
type PondCount = Int where 6 <= it <= 12
type PondBirds = Int where 1 <= it <= 2
type PondTime = Int where 15 * 60 <= it <= 19 * 60
type FarDrive = Int where 200 <= it <= 360
type ShortDrive = Int where 3 <= it <= 8

// The best total of the plain routes, which leave the lake on a half hour, and then give the same
// time to each pond in turn, for as long as the day lasts.
fn best_along_the_row(today: Day, forecast: Forecast) -> F64 {
  var best = 0.0
  for stay_at_lake in 30..=1200 by 30 {
    for stay_at_pond in 5..=60 by 5 {
      wishes = List.filled_by(today.sites.size, site => Wish {
        site,
        stay: if site == 0 { stay_at_lake } else { stay_at_pond },
        during: span("0:00", "24:00"),
      })

      best = max(best, tallied_species(forecast, route.lay_out(today, wishes)))
    }
  }

  best
}

type Occasion = whole_day | replan | replan_with_finish

// The total of the plan at the default effort, as a part of the best plain route's.
fn part_of_plain_total(county: LakeAndPonds, occasion: Occasion) -> F64 {
  var site_rows = "lake,always\n", drive_rows = "lake,pond0,{county.drive}\n"
  var checklist_rows = yearly(3, "lake", "06:00", birds_from(0, county.lake_birds))
  for pond in 0..county.ponds {
    site_rows.add("pond{pond},always\n")
    if pond > 0 { drive_rows.add("pond{pond - 1},pond{pond},{county.hop}\n") }
    birds = birds_from(100 + 10 * pond, county.birds_per_pond)
    checklist_rows.add(yearly(3, "pond{pond}", clock.format(county.pond_time), birds))
  }

  whole_day = may_day(site_rows, drive_rows)
  replan = rest_of(whole_day, "10:00", "lake")
  today = match occasion {
    :whole_day => whole_day
    :replan => replan
    :replan_with_finish => ending_at(replan, "pond0")
  }

  forecast = forecast_for(today, checklist_rows)
  stops = route.lay_out(today, best_wishes(today, forecast, 10))
  tallied_species(forecast, stops) / best_along_the_row(today, forecast)
}

test "small sites that are only worth a long drive together aren't missed" (
  county: LakeAndPonds,
  occasion: Occasion,
) {
  set_time_limit(120s)
  expect part_of_plain_total(county, occasion) >= 0.98
}

test "ponds that only just beat staying at the lake aren't missed" {
  set_time_limit(120s)
  (lake_birds, ponds, pond_time, drive, hop) =
    each((10, 12, 900, 251, 5), (14, 11, 936, 282, 4), (23, 7, 975, 236, 3))
  county = LakeAndPonds { lake_birds, ponds, birds_per_pond: 1, pond_time, drive, hop }
  expect part_of_plain_total(county, each(Occasion.all)) >= 0.98
}
