import ./helpers { bird_name, forecast_for, may_day, rest_of, span, yearly }
import ./sun { Sun }

// The chance of a bird on these visits to a site, in whole percent.
fn percent(forecast: Forecast, bird: Str, visits: [Span], site: Size = 0) -> F64 {
  outlook = forecast.outlooks[site]
  position = outlook.species.find_where(number => forecast.species[number] == bird) else return 0.0
  var odds = List.filled(outlook.species.size, 0.0)
  for visit in visits { outlook.add_odds(visit, edit odds) }
  (100.0 * odds[position] / (1.0 + odds[position])).round()
}

fn marsh(checklist_rows: Str) -> Forecast {
  forecast_for(may_day("marsh,always\n"), checklist_rows)
}

test "a visit like the past ones has about their rate of success" {
  forecast = marsh(yearly(10, "marsh", "07:00", "Mallard") + yearly(4, "marsh", "07:00", "Sora"))
  expect percent(forecast, "Mallard", [span("07:00", "07:30")]) == 95.0  // 10 in 10.5
  expect percent(forecast, "Sora", [span("07:00", "07:30")]) == 38.0     // 4 in 10.5
}

test "one sighting is no certainty" {
  expect percent(marsh(yearly(1, "marsh", "07:00", "Sora")), "Sora", [span("07:00", "07:30")])
    == 67.0
}

test "a longer stay gives less and less, and splitting it gains nothing" {
  forecast = marsh(yearly(10, "marsh", "07:00", "") + yearly(4, "marsh", "07:00", "Sora"))
  expect percent(forecast, "Sora", [span("06:45", "07:15")]) == 38.0
  expect percent(forecast, "Sora", [span("06:45", "07:45")]) == 55.0
  expect percent(forecast, "Sora", [span("06:45", "07:02"), span("07:02", "07:45")]) == 55.0
}

test "owls stay in the night, and warblers in the day" {
  forecast = marsh(yearly(9, "marsh", "04:30", "Owl") + yearly(9, "marsh", "05:30", "Warbler"))
  expect percent(forecast, "Owl", [span("04:00", "04:30")]) > 90.0
  expect percent(forecast, "Owl", [span("05:15", "20:00")]) == 0.0
  expect percent(forecast, "Warbler", [span("00:00", "05:15")]) == 0.0
}

test "many lists at dusk don't promise a woodcock at noon" {
  forecast = marsh(yearly(each(3, 300), "marsh", "19:30", "Woodcock"))
  expect percent(forecast, "Woodcock", [span("12:00", "12:30")]) == 23.0  // 0.15 in 0.65
  expect forecast.outlooks[0].worthwhile == span("05:15", "24:00")
}

test "a mudflat is good at its tide, though the lists are from another hour" {
  forecast = forecast_for(may_day("flats,always,,low\n"), yearly(20, "flats", "11:45", "Dunlin"))
  expect percent(forecast, "Dunlin", [span("08:45", "09:15")]) > 60.0
  expect percent(forecast, "Dunlin", [span("14:45", "15:15")]) == 0.0
}

test "a replan's site is worthwhile only for the birds and the hours that are left" {
  rows = "marsh,2026-05-15,02:00,30,Owl\nmarsh,2026-05-15,04:45,45,Rail\nmarsh,2026-05-15,19:45,45,Nightjar\n"
  (time, found, left) = each(
    ("01:00", "", span("01:00", "20:30")),
    ("01:00", "Owl", span("04:45", "20:30")),
    ("05:29", "Nightjar", span("05:15", "05:30")),
    ("05:30", "", span("19:45", "20:30")),
  )
  today = rest_of(may_day("marsh,always\n"), time, "marsh")
  expect forecast_for(today, rows, today_rows: ",,,{found}\n").outlooks[0].worthwhile == left
  expect forecast_for(today, rows, today_rows: ",,,Owl; Rail; Nightjar\n").outlooks[0].worthwhile
    is none
}

test "a site offers just the birds on its own checklists" (
  sightings: List<(Bool, Minutes, Minutes, u8)>,
) {
  var rows = ""
  for (is_at_a, start, minutes, bird) in sightings {
    rows.add(
      "{if is_at_a { "a" } else { "b" }},2026-05-15,{clock.format(start)},{minutes},{bird_name(bird)}\n"
    )
  }

  forecast = forecast_for(may_day("a,always,,high\nb,always\n"), rows)
  for site, outlook in forecast.outlooks {
    seen =
      sightings.filter(each => each.0 == (site == 0) and each.2 > 0).map(each => bird_name(each.3))
    expect Set.of(outlook.species.map(number => forecast.species[number])) == Set.of(seen)
    expect outlook.odds_per_minute.all(rate => 0.0 <= rate < F64.infinity())
  }
}

test "short outings that found nothing don't make a long walk's bird more likely" {
  walk = "marsh,2026-05-10,05:30,180,Sora\n"
  blanks = [11, 12, 13].map(day => "marsh,2026-05-{day},07:00,5,\n").join("")
  visit = [span("06:30", "07:30")]
  expect percent(marsh(walk + blanks), "Sora", visit) < percent(marsh(walk), "Sora", visit)
}

type Length = Int where 1 <= it <= clock.minutes_per_day
data Past { start: Minutes, minutes: Length, has_sora: Bool }
type Pasts = List<Past> where it.size <= 8

// The Sora's odds per minute in each slot, given these checklists, each from a different year.
fn sora_rates(
  is_tidal: Bool,
  pasts: [Past],
  past_sun: Sun = Sun { sunrise: 360, dusk: 1200 },
) -> List<F64> {
  var rows = ""
  for ago, past in pasts {
    birds = if past.has_sora { "Sora" } else { "" }
    rows.add("marsh,{2026 - ago}-05-15,{clock.format(past.start)},{past.minutes},{birds}\n")
  }

  today = may_day(if is_tidal { "marsh,always,,low\n" } else { "marsh,always\n" })
  sun_row = "2026-05-15,{clock.format(past_sun.sunrise)},{clock.format(past_sun.dusk)}\n"
  rates = forecast_for(today, rows, sun_row).outlooks[0].odds_per_minute
  if rates.is_empty() { List.filled(slot_count, 0.0) } else { rates }
}

test "missing a bird never makes it more likely than not going, or than finding it" (
  is_tidal: Bool,
  pasts: Pasts,
  start: Minutes,
  minutes: Length,
) {
  stayed_home = sora_rates(is_tidal, pasts)
  missed = sora_rates(is_tidal, pasts + [Past { start, minutes, has_sora: false }])
  found = sora_rates(is_tidal, pasts + [Past { start, minutes, has_sora: true }])
  for slot, rate in missed {
    expect rate <= min(stayed_home[slot], found[slot]) * (1.0 + 1e-9)  // This allows for rounding.
  }
}

type MorningStart = Int where 6 * 60 <= it <= 8 * 60
type WalkLength = Int where 1 <= it <= 240
type Walks = List<(MorningStart, WalkLength)> where it.size <= 8

test "a bird that I found one morning is likelier at that hour than late in the day" (
  find: (MorningStart, WalkLength),
  misses: Walks,
) {
  (start, minutes) = find
  pasts = misses.map(miss => Past { start: miss.0, minutes: miss.1, has_sora: false })
  rates = sora_rates(false, pasts + [Past { start, minutes, has_sora: true }])
  all_minutes = pasts.sum(past => Int(past.minutes)) + minutes
  for guess in rates[helpers.at("18:00") / slot_minutes..] {
    expect guess < rates[(start + minutes / 2) / slot_minutes]

    // It's 0.3 of a find in all the minutes that I spent there, however short its own list was.
    expect (guess * F64(all_minutes) - 0.3).abs() < 1e-4
  }
}

type Sunrise = Int where 0 <= it < 720
type Dusk = Int where 720 <= it <= clock.minutes_per_day
type Stretch = Int where 0 <= it <= 720

// An outing from `before` minutes ahead of its own day's dusk or first light, until `after` it.
data Straddle { sunrise: Sunrise, dusk: Dusk, is_at_dusk: Bool, before: Stretch, after: Stretch }
  where before + after > 0

fn Straddle.sun(self) -> Sun { Sun { sunrise: @sunrise, dusk: @dusk } }

fn Straddle.past(self, has_sora: Bool) -> Past {
  edge = if @is_at_dusk { @dusk } else { @sunrise - 45 }
  Past { start: (edge - @before).floor_mod(1440), minutes: @before + @after, has_sora }
}

fn Straddle.each_minute(self) -> List<Int> {
  List.filled_by(@before + @after, i => @past(true).start + i)
}

fn Straddle.dark_minutes(self) -> Int {
  @each_minute()
    .count(minute => [0, 1440, 2880].all(day => not (@sunrise - 45 <= minute - day < @dusk)))
}

fn Straddle.is_twilight(self) -> Bool {
  (@before + @after) / 2 < @dark_minutes() < @before + @after
}

// The big day's quarter hours that it covered. Sunrise is at 06:00 then.
fn Straddle.quarters(self) -> Set<Int> {
  Set.of(@each_minute().map(minute => (minute - @sunrise + 360).floor_mod(1440) / 15))
}

test "a list offers its birds by night, by day, or at twilight just when it was made" (
  outing: Straddle,
) {
  rates = sora_rates(false, [outing.past(true)], outing.sun())
  minutes = outing.before + outing.after
  (dark, is_twilight, covered) = (outing.dark_minutes(), outing.is_twilight(), outing.quarters())
  for quarter in 0..96 {
    if is_twilight {
      expect rates[quarter] == if covered.has(quarter) { 2.0 / F64(minutes) } else { 0.0 }
    } else {
      is_night = quarter * 15 < helpers.at("05:15")
      expect (rates[quarter] > 0.0) == (is_night == (dark == minutes))
    }
  }
}

test "a twilight list changes nothing outside its quarter hours, and its miss only lowers a chance" (
  is_tidal: Bool,
  pasts: Pasts,
  outing: Straddle,
) {
  if not outing.is_twilight() { return }
  stayed_home = sora_rates(is_tidal, pasts, outing.sun())
  missed = sora_rates(is_tidal, pasts + [outing.past(false)], outing.sun())
  found = sora_rates(is_tidal, pasts + [outing.past(true)], outing.sun())
  covered = outing.quarters()
  for quarter in 0..96 {
    if covered.has(quarter) {
      expect missed[quarter] < found[quarter]
      expect missed[quarter] < stayed_home[quarter] or missed[quarter] == 0.0
    } else {
      expect missed[quarter] == stayed_home[quarter] and found[quarter] == stayed_home[quarter]
    }
  }
}

test "a twilight list goes round past midnight, and the tide weighs it" {
  late = marsh("marsh,2026-05-15,19:50,280,Owl\n")
  expect percent(late, "Owl", [span("00:00", "00:30")]) == 18.0  // 30 minutes in 30 + 280 / 2
  expect percent(late, "Owl", [span("00:30", "19:45")]) == 0.0

  // The big day's tide is 0.27 of a cycle past high water then, so the list counts for 0.08.
  owl = "marsh,2026-05-15,04:35,45,Owl\n"
  visit = [span("04:30", "05:15")]
  expect percent(marsh(owl), "Owl", visit) == 67.0
  expect percent(forecast_for(may_day("marsh,always,,high\n"), owl), "Owl", visit) == 14.0
}
