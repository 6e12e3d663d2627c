// Chooses the stops, their order and their lengths, by simulated annealing. The seeds are fixed, so
// the same files always give the same plan.
import parallel
import random
import ./day { Day }
import ./forecast { Forecast }
import ./moves
import ./regions { District, regions_of }
import ./route { Stop, Wish }

// Independent searches of each region in each pass. Each has its own district.
const attempts = 8

// A search begins by giving up about `first_temperature` species to try something new. By the end
// it won't.
//
// The first pass roams freely. That's too hot for a group of small sites that are only worth a long
// drive together. It drops them one by one, and no one of them is worth going back for. So the
// second takes the best route so far on a detour to each district, which it may never give up.
// It's short, since its routes may have many more stops, and a round takes longer for each.
table Pass | rounds_per_site: Int | first_temperature: F64 {
  roam     | 1000                 | 1.5
  detour   | 100                  | 0.03
}

const last_temperature = 0.002

// These are in species. They only settle near ties, in favor of fewer stops and less driving.
const cost_per_stop = 0.002
const cost_per_minute_driven = 0.00001

data Candidate { wishes: List<Wish>, score: F64 }

// The time that this takes is in proportion to `effort`.
pub fn best_wishes(today: Day, forecast: Forecast, effort: Size) -> List<Wish> {
  districts = regions_of(today, forecast).flat_map(region => region.districts(today, attempts))
  var best: Candidate? = none
  for pass in Pass.all {
    start = if best is some(leader) { route.lay_out(today, leader.wishes) } else { List<Stop>() }
    candidates = parallel.filled_by(districts.size, i => {
      rounds = effort * pass.rounds_per_site * districts[i].whole.offers.size
      anneal(today, forecast, districts[i], pass, start, rounds, u64(i))
    })

    for candidate in candidates {
      if best is not some(leader) or candidate.score > leader.score { best = candidate }
    }
  }

  best?.wishes else []
}

// The first tenth of the rounds keep to the district, so that it's seen at its best before it's
// left. They also overlook the last stop at a finish, whose birds could otherwise outweigh the
// first few stops anywhere else, and keep the route from ever setting out.
fn anneal(
  today: Day,
  forecast: Forecast,
  district: District,
  pass: Pass,
  start: [Stop],
  rounds: Int,
  seed: u64,
) -> Candidate {
  var rng = random.new(seed), scorer = Scorer(forecast)
  var stops: List<Stop> = start, score = 0.0
  direct = route.lay_out(today, [])
  var best = Candidate {
    wishes: [],
    score: scorer.expected_species(forecast, direct) - cost_of(direct),
  }

  var temperature = pass.first_temperature
  cooling = (last_temperature / temperature).pow(1.0 / F64(rounds))
  for round in 0..rounds {
    is_early = round < rounds / 10
    allowed = if is_early { district.nearby } else { district.whole }
    wishes = moves.vary(allowed, today, forecast, stops, edit rng)
    var new_stops = route.lay_out(today, wishes)
    cost = cost_of(new_stops)
    if is_early and today.finish is not none { _ = new_stops.pop() }
    new_score = scorer.expected_species(forecast, new_stops) - cost
    if new_score > best.score { best = Candidate { wishes, score: new_score } }
    may_go = pass == :roam or calls_in(today, district, new_stops)
    if may_go and (new_score >= score or rng.chance(((new_score - score) / temperature).exp())) {
      stops = new_stops
      score = new_score
    }

    temperature *= cooling
  }

  best
}

// The last stop at a finish doesn't count, since every route has it.
fn calls_in(today: Day, district: District, stops: [Stop]) -> Bool {
  stops.any(stop => {
    district.nearby.has(stop.site) and (today.finish is none or stop.watch.end < today.sun.dusk)
  })
}

fn cost_of(stops: [Stop]) -> F64 {
  F64(stops.size) * cost_per_stop + F64(stops.sum(stop => Int(stop.drive))) * cost_per_minute_driven
}

// Gives the same total as the tallies in prospects.stet, but faster, and without each stop's share
// or the birds that are already found. `spent_odds` is by site, and the other lists are only
// working space. A species is missed on one day in `missed_one_in`.
type Scorer { spent_odds: List<List<F64>>, missed_one_in: List<F64>, site_odds: List<F64> }

fn Scorer.new(forecast: Forecast) -> Scorer {
  // This leaves off the species that are new today, which would only slow each round.
  species_count = 1 + (forecast.outlooks.filter_map(outlook => outlook.species.max()).max() else 0)
  Scorer {
    spent_odds: forecast.outlooks.map(outlook => outlook.spent_odds()),
    missed_one_in: List.filled(species_count, 1.0),
    site_odds: List.filled(species_count, 0.0),
  }
}

fn Scorer.expected_species(edit self, forecast: Forecast, stops: [Stop]) -> F64 {
  @missed_one_in.fill(1.0)
  for i, stop in stops {
    if stops[..i].any(earlier => earlier.site == stop.site) { continue }
    outlook = forecast.outlooks[stop.site]
    edit odds = @site_odds[..outlook.species.size]
    odds.fill(0.0)
    for visit in stops[i..] {
      if visit.site == stop.site { outlook.add_odds(visit.watch, edit odds) }
    }

    // After odds of s have failed, odds of f have the chance f / (1 + s + f), just as f / (1 + s)
    // would at a fresh site.
    if not outlook.visits_made.is_empty() {
      for position, spent in @spent_odds[stop.site] { odds[position] /= 1.0 + spent }
    }

    for position, species in outlook.species { @missed_one_in[species] *= 1.0 + odds[position] }
  }

  @missed_one_in.sum(days => 1.0 - 1.0 / days)
}
