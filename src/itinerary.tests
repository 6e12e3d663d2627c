import ./helpers { forecast_for, may_day, yearly }

expect [0, 14_999, 15_000, 994_999, 995_000].map(chance => percent(chance))
  == ["0%", "1%", "2%", "99%", ">99%"]

test "prints each minute of the day, the targets, and the birds that hang on a visit" {
  today = may_day(
    "Wood,07:00-07:30\nBridge,always\nFlats,08:45-09:15,,low\n",
    "Wood,Bridge,10\nBridge,Flats,15\n",
  )
  forecast = forecast_for(
    today,
    yearly(2, "Wood", "07:00", "Robin; Veery") + yearly(2, "Flats", "08:45", "Robin; Dunlin"),
  )
  tide_table = tides.parse("date,time,tide\n2027-05-15,09:00,low\n")
  plan = Plan(today, forecast, 1)
  var page = Page()
  Itinerary { today, tide_table, forecast, plan }.write(edit page)

  // Each bird has 2 chances in 2.5 at each of its sites.
  expect page.text == """
    Big day: Saturday 15 May 2027
    Sunrise 06:00, dusk 20:00
    Tides: low 09:00
    Expected: 2.6 species, judging by 4 checklists

    Each bird has the chance that this stop is where you first find it.
    A * marks one that hangs on that visit.

    00:00-07:00   420 min  Wait
    07:00-07:30    30 min  Stop 1: Wood
                 +1.6 species, 1.6 so far
                 Robin 80%, *Veery 80%
    07:30-07:55    25 min  Drive to Flats via Bridge
    07:55-08:45    50 min  Wait
    08:45-09:15    30 min  Stop 2: Flats
                 +1.0 species, 2.6 so far, tide low
                 *Dunlin 80%, Robin 16%
    09:15-20:00   645 min  Wait

    Minutes: 60 watching + 25 driving + 1115 waiting = 1200, midnight to dusk

    Species that hang on a single visit, with their chance for the whole day
      Stop 1: Wood, 07:00-07:30
        Veery 80%
      Stop 2: Flats, 08:45-09:15
        Dunlin 80%

    """
}

// What's said of the tide for a visit, on a day with highs at 07:35 and 20:00.
fn tide_said(watch: clock.Span) -> Text {
  today = may_day("Flats,always,,low\n")
  forecast = forecast_for(today, "")
  turns = ["01:20,low", "07:35,high", "13:45,low", "20:00,high"]
  tide_table = tides.parse("date,time,tide\n" + turns.map(turn => "2027-05-15,{turn}\n").join(""))
  plan = Plan(today, forecast, 1)
  Itinerary { today, tide_table, forecast, plan }.tide_at(Stop { site: 0, drive: 0, watch })
    else panic("the flats are tidal")
}

expect tide_said(helpers.span("07:30", "20:00")) == "tide high to low to high"

test "a visit's tide names each high and low that falls within it, in order" (watch: clock.Span) {
  turns = [(80, "low"), (455, "high"), (825, "low"), (1200, "high")]
  within = turns.filter(turn => watch.start <= turn.0 <= watch.end).map(turn => turn.1)
  expect tide_said(watch).contains(within.join(" to "))
}
