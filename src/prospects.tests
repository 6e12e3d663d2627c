import ./helpers { forecast_for, may_day, span, yearly }

// Half an hour from 07:00 gives each bird at each site odds of about 2 to 1.
fn marsh_and_wood() -> Forecast {
  forecast_for(
    may_day("marsh,always\nwood,always\n"),
    yearly(1, "marsh", "07:00", "Robin; Sora") + yearly(1, "wood", "07:00", "Robin; Veery"),
  )
}

const first_visit = Stop { site: 0, drive: 0, watch: span("07:00", "07:15") }

fn second_visit(site: Size) -> Stop { Stop { site, drive: 0, watch: span("07:15", "07:30") } }

fn in_percent(forecast: Forecast, birds: [Bird]) -> Text {
  birds.map(bird => "{forecast.species[bird.species]} {(bird.chance + 5000) / 10_000}").join(", ")
}

test "a later stop is credited only for what the earlier one missed" {
  forecast = marsh_and_wood()
  tallies = tallies_of(forecast, [first_visit, second_visit(1)])
  expect in_percent(forecast, targets_at(tallies, 0)) == "Robin 50, Sora 50"
  expect in_percent(forecast, targets_at(tallies, 1)) == "Veery 50, Robin 25"
}

test "a second look at one site is worth less than a first look at another" {
  forecast = marsh_and_wood()
  tallies = tallies_of(forecast, [first_visit, second_visit(0)])
  expect in_percent(forecast, targets_at(tallies, 1)) == "Robin 17, Sora 17"
}

test "a bird hangs on a visit only if no other visit is likely to make up for it" {
  forecast = marsh_and_wood()
  two_sites = [first_visit, second_visit(1)]
  expect in_percent(forecast, hanging_on(forecast, two_sites, 0)) == "Sora 50"
  expect in_percent(forecast, hanging_on(forecast, two_sites, 1)) == "Veery 50"
  expect hanging_on(forecast, [first_visit, second_visit(0)], each(0, 1)).is_empty()

  // Five minutes at noon is too slim a second chance for the Robin.
  with_noon = [first_visit, Stop { site: 1, drive: 0, watch: span("12:00", "12:05") }]
  expect in_percent(forecast, hanging_on(forecast, with_noon, 0)) == "Robin 52, Sora 50"
}

test "a stop's targets are all its likely birds, and long shots only to make up three" {
  tallies = [300_000, 9_999, 50_000, 100_000, 20_000, 900_000, 400_000].map(chance => {
    var one = Tally()
    one.add_stop(chance)
    one
  })

  expect targets_at(tallies, 0).map(bird => bird.species) == [5, 6, 0, 3]
  expect targets_at(tallies[..5], 0).map(bird => bird.species) == [0, 3, 2]
  expect targets_at(tallies[..2], 0).map(bird => bird.species) == [0]
}
