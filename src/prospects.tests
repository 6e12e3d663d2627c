import ./helpers { forecast_for, may_day, rest_of, span, yearly }
import ./clock

// Half an hour from 07:00 gives each bird at each site odds of about 2 to 1.
fn marsh_and_wood() -> Forecast {
  forecast_for(
    may_day("marsh,always\nwood,always\n"),
    yearly(1, "marsh", "07:00", "Robin; Sora") + yearly(1, "wood", "07:00", "Robin; Veery"),
  )
}

const first_visit = Stop { site: 0, drive: 0, watch: span("07:00", "07:15") }

fn second_visit(site: Size) -> Stop { Stop { site, drive: 0, watch: span("07:15", "07:30") } }

fn in_percent(forecast: Forecast, birds: [Bird]) -> Text {
  birds.map(bird => "{forecast.species[bird.species]} {(bird.chance + 5000) / 10_000}").join(", ")
}

test "a later stop is credited only for what the earlier one missed" {
  forecast = marsh_and_wood()
  tallies = tallies_of(forecast, [first_visit, second_visit(1)])
  expect in_percent(forecast, targets_at(tallies, 0)) == "Robin 50, Sora 50"
  expect in_percent(forecast, targets_at(tallies, 1)) == "Veery 50, Robin 25"
}

test "a second look at one site is worth less than a first look at another" {
  forecast = marsh_and_wood()
  tallies = tallies_of(forecast, [first_visit, second_visit(0)])
  expect in_percent(forecast, targets_at(tallies, 1)) == "Robin 17, Sora 17"
}

// As marsh_and_wood, for a birder at the marsh at 07:15, with these rows of today.csv.
fn after(today_rows: Str) -> Forecast {
  forecast_for(
    rest_of(may_day("marsh,always\nwood,always\n"), "07:15", "marsh"),
    yearly(1, "marsh", "07:00", "Robin; Sora") + yearly(1, "wood", "07:00", "Robin; Veery"),
    today_rows: today_rows,
  )
}

test "a visit that missed a bird today lowers its chance at that site, and at no other" {
  forecast = after("marsh,07:00,15,\n")
  expect in_percent(forecast, targets_at(tallies_of(forecast, [second_visit(0)]), 0))
    == "Robin 33, Sora 33"
  expect in_percent(forecast, targets_at(tallies_of(forecast, [second_visit(1)]), 0))
    == "Robin 50, Veery 50"
}

test "a bird hangs on a visit only if no other visit is likely to make up for it" {
  forecast = marsh_and_wood()
  two_sites = [first_visit, second_visit(1)]
  expect in_percent(forecast, hanging_on(forecast, two_sites, 0)) == "Sora 50"
  expect in_percent(forecast, hanging_on(forecast, two_sites, 1)) == "Veery 50"
  expect hanging_on(forecast, [first_visit, second_visit(0)], each(0, 1)).is_empty()

  // Five minutes at noon is too slim a second chance for the Robin.
  with_noon = [first_visit, Stop { site: 1, drive: 0, watch: span("12:00", "12:05") }]
  expect in_percent(forecast, hanging_on(forecast, with_noon, 0)) == "Robin 52, Sora 50"
}

test "a stop's targets are all its likely birds, and long shots only to make up three" {
  tallies = [300_000, 9_999, 50_000, 100_000, 20_000, 900_000, 400_000].map(chance => {
    var one = Tally()
    one.add_stop(chance)
    one
  })

  expect targets_at(tallies, 0).map(bird => bird.species) == [5, 6, 0, 3]
  expect targets_at(tallies[..5], 0).map(bird => bird.species) == [0, 3, 2]
  expect targets_at(tallies[..2], 0).map(bird => bird.species) == [0]
}

type Quarter = Int where 0 <= it < 40
type Length = Int where 1 <= it <= 15
data Outing { is_at_marsh: Bool, quarter: Quarter, minutes: Length }
type Outings = List<Outing> where it.size <= 6

// Each bird's total chance on a route from 10:00, after these visits, which found nothing.
fn chances_after(visits: [Outing], route: [Outing]) -> List<Chance> {
  rows = visits.map(visit => {
    site = if visit.is_at_marsh { "marsh" } else { "flats" }
    "{site},{clock.format(15 * visit.quarter)},{visit.minutes},\n"
  })

  forecast = forecast_for(
    rest_of(may_day("marsh,always\nflats,always,,low\n"), "10:00", "marsh"),
    yearly(2, "marsh", "04:45", "Owl; Sora")
      + yearly(3, "marsh", "07:00", "Robin; Sora")
      + yearly(1, "marsh", "15:00", "Robin")
      + yearly(4, "flats", "09:00", "Robin; Dunlin"),
    today_rows: rows.join(""),
  )
  stops = route.map(stop => {
    start = 600 + 15 * stop.quarter
    watch = clock.Span { start, end: start + stop.minutes }
    Stop { site: if stop.is_at_marsh { 0 } else { 1 }, drive: 0, watch }
  })

  tallies_of(forecast, stops).map(each => each.total)
}

test "on a given route, time spent missing a bird never raises its total chance" (
  visits: Outings,
  extra: Outing,
  route: Outings,
) {
  // No two visits are in one quarter hour, so none overlap.
  var others =
    visits.filter(visit => visit.quarter != extra.quarter).sorted_by(each => each.quarter)
  others.dedup_by(visit => visit.quarter)

  without = chances_after(others, route)
  brief = chances_after(others + [Outing { ..extra, minutes: 1 }], route)
  for species, chance in chances_after(others + [extra], route) {
    expect chance <= brief[species] <= without[species]
  }
}
