import ./clock
import ./helpers { County, birds_from, ending_at, forecast_for, may_day, rest_of, span, yearly }
import ./prospects
import ./tally

fn best_stops(today: Day, forecast: Forecast) -> List<Stop> {
  route.lay_out(today, best_wishes(today, forecast, 1))
}

fn site_names(today: Day, stops: [Stop]) -> List<Text> {
  stops.map(stop => today.sites[stop.site].name)
}

fn tallied_species(forecast: Forecast, stops: [Stop]) -> F64 {
  F64(tally.expected_total(prospects.tallies_of(forecast, stops))) / 1e6
}

test "a poor site with new birds beats a rich one with the same birds" {
  today = may_day(
    "rich,06:00-07:00\ntwin,08:00-09:00\npoor,08:00-09:00\n",
    "rich,twin,60\nrich,poor,60\n",
  )
  forecast = forecast_for(
    today,
    yearly(9, "rich", "06:15", "A;B;C;D;E")
      + yearly(9, "twin", "08:15", "A;B;C;D;E")
      + yearly(9, "poor", "08:15", "F"),
  )
  expect site_names(today, best_stops(today, forecast)) == ["rich", "poor"]
}

test "the owls come at night, the flats at low tide, and the marsh twice" {
  today = may_day(
    "flats,always,,low\nmarsh,06:00-07:00; 19:00-20:00\npines,always\n",
    "flats,marsh,10\nmarsh,pines,10\n",
  )
  forecast = forecast_for(
    today,
    yearly(5, "flats", "09:00", "Dunlin")
      + yearly(5, "pines", "03:00", "Owl")
      + yearly(5, "marsh", "06:15", "Sora")
      + yearly(5, "marsh", "19:15", "Bittern"),
  )
  expect site_names(today, best_stops(today, forecast)) == ["pines", "marsh", "flats", "marsh"]
}

test "the best region wins, though its sites are each poorer than the island" {
  today = may_day("island,always\na,always\nb,always\n", "a,b,10\n")
  forecast = forecast_for(
    today,
    yearly(5, "island", "09:00", "A;B;C")
      + yearly(5, "a", "07:00", "D;E")
      + yearly(5, "b", "11:00", "F;G"),
  )
  expect site_names(today, best_stops(today, forecast)) == ["a", "b"]
}

test "a replan keeps to what the birder can reach in time" {
  whole_day =
    may_day("island,always\nhome,always\nnear,always\nfar,always\n", "home,near,10\nhome,far,180\n")
  forecast = forecast_for(
    whole_day,
    yearly(5, "island", "18:00", "A;B;C;D")
      + yearly(5, "far", "18:00", "E;F;G")
      + yearly(5, "near", "18:00", "H"),
  )
  expect site_names(whole_day, best_stops(rest_of(whole_day, "16:30", "home"), forecast)) == ["far"]
  expect site_names(whole_day, best_stops(rest_of(whole_day, "17:00", "home"), forecast))
    == ["near"]
  expect best_stops(rest_of(whole_day, "19:46", "home"), forecast).is_empty()
}

test "with nothing to find, there are no stops" {
  today = may_day(each("", "a,21:00-23:00\n", "a,01:00-03:00\n", "b,always\n"))
  expect best_stops(today, forecast_for(today, yearly(3, "a", "07:00", "Jay"))).is_empty()
}

// The best total of any route that goes on from `stops`, with each stay a multiple of ten minutes,
// apart from a last one at the finish. It's 0 if none of them ends as the day has to. Each site has
// one opening period.
fn best_by_trying_all(today: Day, forecast: Forecast, stops: [Stop]) -> F64 {
  may_end = today.finish is none or (stops.last() is some(last) and ends_day(today, last))
  var best = if may_end { tallied_species(forecast, stops) } else { 0.0 }
  for site, place in today.sites {
    if stops.last()?.site == site { continue }
    var drive: clock.Minutes = 0
    if (stops.last()?.site else today.start_site()) is some(here) {
      drive = today.roads.minutes(here, site) else continue
    }

    start = max(place.hours[0].start, (stops.last()?.watch.end else today.start_time()) + drive)
    for end in start + 5..=min(place.hours[0].end, today.sun.dusk) {
      stop = Stop { site, drive, watch: clock.Span { start, end } }
      if (end - start) % 10 == 0 or ends_day(today, stop) {
        best = max(best, best_by_trying_all(today, forecast, stops + [stop]))
      }
    }
  }

  best
}

fn ends_day(today: Day, stop: Stop) -> Bool {
  stop.site == today.finish?.site and stop.watch.end == today.sun.dusk
}

fn expect_best_on_grid(today: Day, forecast: Forecast) {
  expect tallied_species(forecast, best_stops(today, forecast))
    >= best_by_trying_all(today, forecast, []) - 4.0 * cost_per_stop
}

// In the morning, the sites close by 07:40. In the evening, they open after 18:00, and site 0 is
// open until dusk. The drives then differ by direction, and a site may have no checklists.
type PartOfDay = morning | evening

// Four sites, which are open so briefly that every route can be tried.
fn small_world(part_of_day: PartOfDay, edit rng: random.Rng) -> County {
  is_morning = part_of_day == :morning
  var county = County {}
  for site in 0..4 {
    county.sites.add("{site},{brief_hours(part_of_day, site, edit rng)}\n")
    for other in 0..if is_morning { site } else { 4 } {
      if other != site { county.drives.add("{site},{other},{rng.between(1, 3)}0\n") }
    }

    for count in 1..=if is_morning { 4 } else { rng.below(5) } {
      birds = three_birds(edit rng)
      hour = if is_morning { rng.between(6, 8) } else { rng.between(17, 19) }
      county.checklists.add(yearly(count, "{site}", clock.format(60 * hour), birds))
    }
  }

  county
}

fn brief_hours(part_of_day: PartOfDay, site: Size, edit rng: random.Rng) -> Text {
  if part_of_day == :morning { return "06:{rng.below(3)}0-07:{rng.between(1, 4)}0" }
  closes = if site == 0 { "dusk" } else { "19:{rng.between(2, 5)}5" }
  "18:{rng.between(1, 4)}0-{closes}"
}

fn three_birds(edit rng: random.Rng) -> Text {
  List.filled_by(3, _ => helpers.bird_name(rng.below(12))).join(";")
}

test "in a small world, the plan is as good as the best of all routes on a grid" {
  var rng = random.new(u64(each(0..12)))
  county = small_world(:morning, edit rng)
  today = county.whole_day()
  expect_best_on_grid(today, forecast_for(today, county.checklists))
}

test "in a small world, a replan is as good as the best of all routes on a grid" {
  var rng = random.new(u64(each(0..24)))
  county = small_world(:morning, edit rng)
  here = "{rng.below(4)}"
  today = rest_of(county.whole_day(), "06:{rng.between(1, 3)}0", here)
  today_rows = "{here},05:20,50,{three_birds(edit rng)}\n"
  expect_best_on_grid(today, forecast_for(today, county.checklists, today_rows: today_rows))
}

test "in a small world, a plan with a finish is as good as the best of all routes on a grid" {
  var rng = random.new(u64(each(0..24)))
  county = small_world(:evening, edit rng)
  replan = rest_of(county.whole_day(), "18:{rng.between(1, 5)}0", "{rng.below(4)}")
  today = ending_at(if each(false, true) { replan } else { county.whole_day() }, "0")
  expect_best_on_grid(today, forecast_for(today, county.checklists))
}

test "a finish with good dawn birds is visited then too, if an evening bird is worth leaving for" {
  today = ending_at(may_day("marsh,always\npoint,19:00-19:30\n", "marsh,point,20\n"), "marsh")
  forecast = forecast_for(
    today,
    yearly(5, "marsh", "06:00", birds_from(0, 30)) + yearly(5, "point", "19:00", "Loon"),
  )
  expect site_names(today, best_stops(today, forecast)) == ["marsh", "point", "marsh"]
}

test "the finish is the only stop, if any other would cost more birds than it finds" {
  today = ending_at(may_day("marsh,always\nfar,12:00-12:10\n", "marsh,far,420\n"), "marsh")
  forecast =
    forecast_for(today, yearly(1, "marsh", "12:00", "A;B;C") + yearly(1, "far", "12:00", "D"))
  expect best_stops(today, forecast) == [Stop { site: 0, drive: 0, watch: span("00:00", "20:00") }]
}

type SiteNumber = Int where 0 <= it < 3

// A wish for each site, with the minutes by which it's longer than the shortest stay.
type Visits = List<(SiteNumber, u8)>

fn three_in_a_row() -> Day {
  may_day("a,always\nb,always,,low\nc,always\n", "a,b,10\nb,c,10\n")
}

fn expect_fast_total_agrees(today: Day, forecast: Forecast, visits: Visits, found_already: F64) {
  wishes = visits.map(((site, extra)) => Wish {
    site,
    stay: 5 + Int(extra),
    during: span("0:00", "24:00"),
  })

  stops = route.lay_out(today, wishes)
  var scorer = Scorer(forecast)
  fast_total = found_already + scorer.expected_species(forecast, stops)

  // A tally rounds by up to two millionths, for each of five species at each stop.
  expect (fast_total - tallied_species(forecast, stops)).abs() <= 1e-5 * F64(stops.size)
}

test "the search's fast total is the one that's printed" (visits: Visits) {
  today = three_in_a_row()
  forecast = forecast_for(
    today,
    yearly(5, "a", "02:00", "A;B")
      + yearly(3, "a", "07:00", "B;C")
      + yearly(4, "b", "09:00", "C;D;A")
      + yearly(2, "c", "03:00", "E;A"),
  )
  expect_fast_total_agrees(today, forecast, visits, found_already: 0.0)
}

test "in a replan, the search's fast total is what the printed one adds" (visits: Visits) {
  today = rest_of(three_in_a_row(), "08:00", "c")
  forecast = forecast_for(
    today,
    yearly(3, "a", "07:00", "A;B;C")
      + yearly(4, "b", "09:00", "C;D;A")
      + yearly(2, "c", "12:00", "E;A"),
    today_rows: "a,06:00,30,B\nb,06:40,20,\na,07:10,30,F\n",
  )
  expect_fast_total_agrees(today, forecast, visits, found_already: 2.0)
}

// Sites that are ten minutes apart, where each has six birds that the others don't. `kinds` is how
// many such sets there are, which repeat if there are more sites.
data Group { name: Text, size: Size, kinds: Size }

// The total of the plan for these groups, if `drive` joins each one's first site to the next's.
fn planned_total(groups: [Group], drive: Int) -> F64 {
  var county = County {}
  for i, group in groups {
    if i > 0 {
      county.drives.add("{groups[i - 1].name}0,{group.name}0,{drive}\n")
    }

    for site in 0..group.size {
      kind = Char(u8(97 + site % group.kinds))
      birds = "abcdef".chars.map(letter => "{group.name} {kind}{letter}").join(";")
      add_to_group(edit county, group.name, site, birds)
    }
  }

  today = county.whole_day()
  forecast = forecast_for(today, county.checklists)
  tallied_species(forecast, best_stops(today, forecast))
}

// Adds a site that has these birds all day, and is five minutes from its group's site 0.
fn add_to_group(edit county: County, group: Str, site: Size, birds: Str) {
  name = "{group}{site}"
  county.sites.add("{name},sunrise-dusk\n")
  if site > 0 { county.drives.add("{group}0,{name},5\n") }
  for time in ["08:00", "12:00", "16:00"] { county.checklists.add(yearly(2, name, time, birds)) }
}

test "a few good sites aren't lost among many poor ones that are a long drive away" {
  home = Group { name: "home", size: 20, kinds: 2 }
  coast = Group { name: "coast", size: 3, kinds: 3 }
  expect planned_total([home, coast], 830) >= 0.99 * planned_total([coast], 0)
}

type GroupShapes = List<(GroupSize, GroupSize)> where 2 <= it.size <= 4
type GroupSize = Int where 1 <= it <= 6
type LongDrive = Int where 60 <= it <= clock.minutes_per_day

test "joining groups of sites by road never costs more than 2% of the best one's day" (
  shapes: GroupShapes,
  drive: LongDrive,
) {
  set_time_limit(120s)

  // The first group is the birder's home, so it has the most sites.
  groups = List.filled_by(shapes.size, i => Group {
    name: ["home", "coast", "hills", "lakes"][i],
    size: shapes[i].0 * if i == 0 { 4 } else { 1 },
    kinds: shapes[i].1,
  })

  joined = planned_total(groups, drive)
  for group in groups { expect joined >= 0.98 * planned_total([group], 0) }
}

test "a finish's own birds don't keep the route from better sites that are a long drive away" {
  var county = County { sites: "home,always\n", drives: "home,coast0,240\n" }
  for site in 0..8 {
    add_to_group(edit county, "coast", site, birds_from(100 + 6 * site, 6))
  }

  // Home beats any few of the coast's sites, but only around noon.
  var home_rows = yearly(2, "home", "12:00", birds_from(0, 30))
  for time in ["06:00", "09:00", "15:00", "17:00", "19:00"] {
    home_rows.add(yearly(20, "home", time, ""))
  }

  whole_day = county.whole_day()
  today = ending_at(each(whole_day, rest_of(whole_day, "07:00", "home")), "home")
  forecast = forecast_for(today, home_rows + county.checklists)
  coast_stops = best_stops(today, forecast_for(today, county.checklists))
  expect tallied_species(forecast, best_stops(today, forecast))
    >= 0.98 * tallied_species(forecast, coast_stops)
}

// The numbers that make one county of `helpers.lake_and_ponds`.
data PondShape {
  lake_birds: LakeBirds,
  ponds: PondCount,
  birds_per_pond: PondBirds,
  pond_time: PondTime,
  drive: FarDrive,
  hop: ShortDrive,
}

type LakeBirds = Int where 8 <= it <= 30
type PondCount = Int where 6 <= it <= 12
type PondBirds = Int where 1 <= it <= 2
type PondTime = Int where 15 * 60 <= it <= 19 * 60
type FarDrive = Int where 200 <= it <= 360
type ShortDrive = Int where 3 <= it <= 8

// The best total of the plain routes, which leave the lake on a half hour, and then give the same
// time to each pond in turn, for as long as the day lasts.
fn best_along_the_row(today: Day, forecast: Forecast) -> F64 {
  var best = 0.0
  for stay_at_lake in 30..=1200 by 30 {
    for stay_at_pond in 5..=60 by 5 {
      wishes = List.filled_by(today.sites.size, site => Wish {
        site,
        stay: if site == 0 { stay_at_lake } else { stay_at_pond },
        during: span("0:00", "24:00"),
      })

      best = max(best, tallied_species(forecast, route.lay_out(today, wishes)))
    }
  }

  best
}

type Occasion = whole_day | replan | replan_with_finish

// The total of the plan at the default effort, as a part of the best plain route's.
fn part_of_plain_total(shape: PondShape, occasion: Occasion) -> F64 {
  county = helpers.lake_and_ponds(
    birds_from(0, shape.lake_birds),
    helpers.open_ponds(shape.ponds, shape.birds_per_pond),
    clock.format(shape.pond_time),
    shape.drive,
    shape.hop,
  )
  whole_day = county.whole_day()
  replan = rest_of(whole_day, "10:00", "Lake")
  today = match occasion {
    :whole_day => whole_day
    :replan => replan
    :replan_with_finish => ending_at(replan, "Pond 1")
  }

  forecast = forecast_for(today, county.checklists)
  stops = route.lay_out(today, best_wishes(today, forecast, 10))
  tallied_species(forecast, stops) / best_along_the_row(today, forecast)
}

test "small sites that are only worth a long drive together aren't missed" (
  shape: PondShape,
  occasion: Occasion,
) {
  set_time_limit(120s)
  expect part_of_plain_total(shape, occasion) >= 0.98
}

test "ponds that only just beat staying at the lake aren't missed" {
  set_time_limit(120s)
  (lake_birds, ponds, pond_time, drive, hop) =
    each((10, 12, 900, 251, 5), (14, 11, 936, 282, 4), (23, 7, 975, 236, 3))
  shape = PondShape { lake_birds, ponds, birds_per_pond: 1, pond_time, drive, hop }
  expect part_of_plain_total(shape, each(Occasion.all)) >= 0.98
}
