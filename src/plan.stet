// The finished plan. Its claims hold whatever the search comes up with.
import ./day { Day }
import ./forecast { Forecast }
import ./prospects
import ./route { Stop }
import ./search
import ./tally { Tally }
import ./timeline { Entry }

pub type Plan {
  pub readonly stops: List<Stop>,
  pub readonly entries: List<Entry>,
  pub readonly tallies: List<Tally>,
}

pub fn Plan.new(today: Day, forecast: Forecast, effort: Size) -> Plan {
  claim every stop in result.stops { route.is_allowed(today, stop) }
  claim every i in 1..result.stops.size {
    today.roads.minutes(result.stops[i - 1].site, result.stops[i].site) == result.stops[i].drive
  }

  claim timeline.fills(result.entries, today.sun.dusk)
  claim every entry in result.entries { timeline.agrees_with(result.stops, entry) }
  claim result.tallies.size == forecast.species.size

  stops = route.lay_out(today, search.best_wishes(today, forecast, effort))
  entries = timeline.of(stops, today.sun.dusk)
  tallies = prospects.tallies_of(forecast, stops)
  Plan { stops, entries, tallies }
}
