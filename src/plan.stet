// The finished plan. Its claims hold whatever the search comes up with.
import ./checklists { History }
import ./day { Day, shortest_stay }
import ./forecast { Forecast, is_on_record }
import ./nesting
import ./progress { Progress }
import ./prospects
import ./roads
import ./route { Stop }
import ./search
import ./sun { SunTable }
import ./tally { Tally }
import ./tides { TideTable }
import ./timeline { Entry }

pub type Plan {
  pub readonly stops: List<Stop>,
  pub readonly passed: List<List<Size>>,  // the sites that the drive to each stop goes through
  pub readonly entries: List<Entry>,
  pub readonly tallies: List<Tally>,
}

// The drive takes the time that the birder listed for it. If he listed none, it takes the sum of
// his times from site to site along the way.
spec fn takes_stated_time(today: Day, from: Size, passed: [Size], to: Stop) -> Bool {
  if roads.stated_minutes(today.roads.drives, today.roads.keys, from, to.site) is some(stated) {
    passed.is_empty() and to.drive == stated
  } else {
    roads.chain_minutes(today.roads.drives, today.roads.keys, from, passed + [to.site]) == to.drive
  }
}

pub fn Plan.new(today: Day, forecast: Forecast, effort: Size) -> Plan {
  claim every stop in result.stops { route.is_allowed(today, stop) }
  claim every stop in result.stops { stop.watch.end - stop.watch.start >= shortest_stay }
  claim route.fits_between(today.start_time(), today.sun.dusk, result.stops)

  // A day with a finish ends there, and nothing comes after that stop.
  claim if today.finish is some(finish) { route.ends_at(today, finish, result.stops) }
  claim if today.finish is not none {
    result.entries.last()?.activity == :watch(result.stops.size - 1)
  }

  // Each drive takes the birder's own time, including the one from where he is now.
  claim result.passed.size == result.stops.size
  claim if result.stops.first() is some(first) { route.is_first_drive(today, first) }
  claim if today.now is some(now) and result.stops.first() is some(first) {
    takes_stated_time(today, now.site, result.passed[0], first)
  }

  claim every i in 1..result.stops.size {
    today.roads.minutes(result.stops[i - 1].site, result.stops[i].site) == result.stops[i].drive
  }

  claim every i in 1..result.stops.size {
    takes_stated_time(today, result.stops[i - 1].site, result.passed[i], result.stops[i])
  }

  // No drive goes through a nesting closure.
  claim every way in result.passed {
    every site in way {
      site < today.sites.size and not nesting.is_in_force(today.sites[site].nesting, today.date)
    }
  }

  // The entries fill what's left of the day, with each visit and drive in its place, and waiting
  // only in between.
  claim timeline.fills(result.entries, today.start_time(), today.sun.dusk)
  claim every entry in result.entries {
    timeline.agrees_with(result.stops, today.start_time(), entry)
  }

  claim timeline.shows_all(result.entries, result.stops)

  // The tallies are those of these stops, each at its own site and time.
  claim result.tallies.size == forecast.species.size
  claim prospects.are_tallies_of(forecast, result.stops, result.tallies)
  claim tally.expected_total(result.tallies) <= forecast.species.size * tally.certain
  claim every species, each in result.tallies {
    every i, stop in result.stops {
      each.gains[i] == 0 or prospects.is_offered(forecast, stop, species)
    }
  }

  // A bird that's been found counts exactly one, and no stop gains by it.
  claim every species, each in result.tallies {
    if forecast.found.has(species) {
      each.total == tally.certain and every gain in each.gains { gain == 0 }
    }
  }

  stops = route.lay_out(today, search.best_wishes(today, forecast, effort))
  passed = List.filled_by(stops.size, i => {
    from = stops.get(i - 1)?.site else today.start_site()
    if from is some(site) { today.roads.via(site, stops[i].site) } else { List<Size>() }
  })

  entries = timeline.of(stops, today.start_time(), today.sun.dusk)
  tallies = prospects.tallies_of(forecast, stops)
  Plan { stops, passed, entries, tallies }
}

// No bird is counted or named at a stop unless one of the birder's checklists has it at that site.
pub proof fn promises_are_on_record(
  today: Day,
  history: History,
  suns: SunTable,
  tide_table: TideTable,
  so_far: Progress,
  effort: Size,
  i: Size,
) {
  claim if Forecast(today, history, suns, tide_table, so_far) returns forecast
      and Plan(today, forecast, effort) returns plan
      and i < plan.stops.size {
    site = today.sites[plan.stops[i].site].key()
    (every species, each in plan.tallies {
      each.gains[i] == 0 or is_on_record(history, site, species)
    })
      and every bird in prospects.targets_at(plan.tallies, i)
          + prospects.hanging_on(forecast, plan.stops, i) {
            is_on_record(history, site, bird.species)
          }
  }
}

// A bird that the birder has found is never a stop's target, and never hangs on a visit.
pub proof fn found_birds_are_not_sought(
  today: Day,
  history: History,
  suns: SunTable,
  tide_table: TideTable,
  so_far: Progress,
  effort: Size,
  i: Size,
) {
  claim if Forecast(today, history, suns, tide_table, so_far) returns forecast
      and Plan(today, forecast, effort) returns plan
      and i < plan.stops.size {
    every bird in prospects.targets_at(plan.tallies, i)
        + prospects.hanging_on(forecast, plan.stops, i) {
      not so_far.found.has(bird.species)
    }
  }
}
