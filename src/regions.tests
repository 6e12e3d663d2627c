import ./helpers { ending_at, jay_forecast, may_day, rest_of }

test "regions are joined by roads, and leave out sites with no birds" {
  today =
    may_day("a,always\nb,always\njunction,always\nisland,always\n", "a,junction,5\njunction,b,5\n")
  forecast = jay_forecast(today, ["a", "b", "island"])
  expect sites_by_region(today, forecast) == [[3], [0, 1]]
  expect sites_by_region(rest_of(today, "09:00", "junction"), forecast) == [[0, 1]]
  expect sites_by_region(ending_at(today, "junction"), forecast) == [[0, 1]]
}

fn sites_by_region(today: Day, forecast: Forecast) -> List<List<Size>> {
  regions_of(today, forecast).map(region => region.offers.map(offer => offer.site).sorted())
}

// A replan from one of three sites that are each a district of their own.
fn far_apart(here: Str) -> Day {
  rest_of(may_day("a,always\nb,always\nc,always\n", "a,b,200\nb,c,200\n"), "09:00", here)
}

// The names of the sites in each of that day's first two districts.
fn two_districts(today: Day) -> List<List<Text>> {
  region = regions_of(today, jay_forecast(today, ["a", "b", "c"]))[0]
  districts = region.districts(today, 2)
  expect districts.all(district => district.whole == region)
  districts.map(district => district.nearby.offers.map(offer => today.sites[offer.site].name))
}

test "a replan's first district is the one that the birder is in" {
  here = each("a", "b", "c")
  districts = two_districts(far_apart(here))
  expect districts.size == 2 and districts[0] == [here]
}

test "the district that the day ends in is searched too" {
  (here, finish) = (each("a", "b", "c"), each("a", "b", "c"))
  expect two_districts(ending_at(far_apart(here), finish)) == [[here], [finish]]
}
