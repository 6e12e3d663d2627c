import ./helpers { jay_forecast, may_day, span }

test "sharing out minutes changes the total by just that many" (seed: u8, minutes: i8) {
  var wishes = [200, 300, 400].map(stay => Wish { site: 0, stay, during: span("0:00", "24:00") })
  var rng = random.new(seed)
  share_out(minutes, edit wishes, edit rng)
  expect wishes.sum(wish => Int(wish.stay)) == 900 + Int(minutes)
}

test "moves reach every order of three sites" {
  today = may_day("a,always\nb,always\nc,always\n", "a,b,5\nb,c,5\n")
  forecast = jay_forecast(today, ["a", "b", "c"])
  region = regions.regions_of(today, forecast)[0]
  var rng = random.new(1), stops = List<Stop>(), orders = Set<List<Size>>()
  for _ in 0..5000 {
    stops = route.lay_out(today, vary(region, today, forecast, stops.first_items(3), edit rng))
    order = stops.map(stop => stop.site)
    if order.sorted() == [0, 1, 2] { _ = orders.add(order) }
  }

  expect orders.size == 6
}
