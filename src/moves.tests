import ./helpers { ending_at, forecast_for, may_day, rest_of, span, yearly }

test "regions are joined by roads, and leave out sites with no birds" {
  today =
    may_day("a,always\nb,always\njunction,always\nisland,always\n", "a,junction,5\njunction,b,5\n")
  forecast =
    forecast_for(today, ["a", "b", "island"].map(site => yearly(1, site, "07:00", "Jay")).join(""))
  expect regions_of(today, forecast).map(region => region.offers.map(offer => offer.site).sorted())
    == [[3], [0, 1]]

  replan = rest_of(today, "09:00", "junction")
  expect regions_of(replan, forecast).map(region => region.offers.map(offer => offer.site).sorted())
    == [[0, 1]]

  ending = ending_at(today, "junction")
  expect regions_of(ending, forecast).map(region => region.offers.map(offer => offer.site).sorted())
    == [[0, 1]]
}

test "a replan's first district is the one that the birder is in" {
  here = each("a", "b", "c")
  today = rest_of(may_day("a,always\nb,always\nc,always\n", "a,b,200\nb,c,200\n"), "09:00", here)
  forecast =
    forecast_for(today, ["a", "b", "c"].map(site => yearly(1, site, "07:00", "Jay")).join(""))
  districts = regions_of(today, forecast)[0].districts(today, 2)
  expect districts.size == 2
  expect districts[0].offers.map(offer => today.sites[offer.site].name) == [here]
}

test "the district that the day ends in is searched too" {
  (here, finish) = (each("a", "b", "c"), each("a", "b", "c"))
  whole_day = may_day("a,always\nb,always\nc,always\n", "a,b,200\nb,c,200\n")
  today = ending_at(rest_of(whole_day, "09:00", here), finish)
  forecast =
    forecast_for(today, ["a", "b", "c"].map(site => yearly(1, site, "07:00", "Jay")).join(""))
  districts = regions_of(today, forecast)[0].districts(today, 2)
  expect districts.flat_map(district => district.offers.map(offer => today.sites[offer.site].name))
    == [here, finish]
}

test "sharing out minutes changes the total by just that many" (seed: u8, minutes: i8) {
  var wishes = [200, 300, 400].map(stay => Wish { site: 0, stay, during: span("0:00", "24:00") })
  var rng = random.new(seed)
  share_out(minutes, edit wishes, edit rng)
  expect wishes.sum(wish => Int(wish.stay)) == 900 + Int(minutes)
}

test "moves reach every order of three sites" {
  today = may_day("a,always\nb,always\nc,always\n", "a,b,5\nb,c,5\n")
  forecast =
    forecast_for(today, ["a", "b", "c"].map(site => yearly(1, site, "07:00", "Jay")).join(""))
  region = regions_of(today, forecast)[0]
  var rng = random.new(1), stops = List<Stop>(), orders = Set<List<Size>>()
  for _ in 0..5000 {
    stops = route.lay_out(today, region.vary(today, forecast, stops.first_items(3), edit rng))
    order = stops.map(stop => stop.site)
    if order.sorted() == [0, 1, 2] { _ = orders.add(order) }
  }

  expect orders.size == 6
}
