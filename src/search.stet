// Chooses the stops, their order and their lengths, by simulated annealing. The seeds are fixed, so
// the same files always give the same plan.
import parallel
import random { Rng }
import ./day { Day }
import ./forecast { Forecast }
import ./moves
import ./regions { District, regions_of }
import ./route { Stop, Wish }

// Each pass searches a region this many times, independently, each time with its own district.
const attempts_per_region = 8

// A search begins by giving up about `first_temperature` species to try something new. By the end
// it won't.
//
// The first pass roams freely. That's too hot for a group of small sites that are only worth a long
// drive together. It drops them one by one, and no one of them is worth going back for. So the
// second takes the best route so far on a detour to each district, which it may never give up.
// It's short, since its routes may have many more stops, and a round takes longer for each.
table Pass | rounds_per_site: Int | first_temperature: F64 | must_call_in_district: Bool {
  roam     | 1000                 | 1.5                    | false
  detour   | 100                  | 0.03                   | true
}

const last_temperature = 0.002

// These are in species. They only settle near ties, in favor of fewer stops and less driving.
const cost_per_stop = 0.002
const cost_per_minute_driven = 0.00001

// `stops` are those whose birds count toward the score.
data Candidate { wishes: List<Wish>, stops: List<Stop>, score: F64 }

// The time that this takes is in proportion to `effort`.
pub fn best_wishes(today: Day, forecast: Forecast, effort: Size) -> List<Wish> {
  districts =
    regions_of(today, forecast).flat_map(region => region.districts(today, attempts_per_region))
  var best: Candidate? = none
  for pass in Pass.all {
    start = if best is some(leader) { route.lay_out(today, leader.wishes) } else { List<Stop>() }
    candidates = parallel.filled_by(districts.size, i => {
      Attempt { today, forecast, district: districts[i], pass }.anneal(start, effort, u64(i))
    })

    for candidate in candidates {
      if best is not some(leader) or candidate.score > leader.score { best = candidate }
    }
  }

  best?.wishes else []
}

// One search, of one district's region, in one pass. What it does in each round is inline, for
// speed.
data Attempt { today: read Day, forecast: read Forecast, district: read District, pass: Pass }

// The first tenth of an attempt's rounds are for settling in its district, and the rest are free.
type Phase = settling | free

fn Attempt.anneal(self, start: [Stop], effort: Size, seed: u64) -> Candidate {
  var rng = random.new(seed), scorer = Scorer(@forecast)
  var best = @judge([], :free, edit scorer)

  // A detour starts from the best route so far, which may not call in the district. With its real
  // score, every way of getting there could lose too much to be taken. With 0, the first will do.
  var stops: List<Stop> = start, score = 0.0

  rounds = effort * @pass.rounds_per_site * @district.whole.offers.size
  var temperature = @pass.first_temperature
  cooling = (last_temperature / temperature).pow(1.0 / F64(rounds))
  for round in 0..rounds {
    phase: Phase = if round < rounds / 10 { :settling } else { :free }
    next = @judge(@vary(stops, phase, edit rng), phase, edit scorer)
    if next.score > best.score { best = next }
    if @may_follow(next.stops) and accepts(next.score - score, temperature, edit rng) {
      score = next.score
      stops = take next.stops
    }

    temperature *= cooling
  }

  best
}

// Settling adds only the district's own sites, so that it's seen at its best before it's left.
inline fn Attempt.vary(self, stops: [Stop], phase: Phase, edit rng: Rng) -> List<Wish> {
  region = if phase == :settling { @district.nearby } else { @district.whole }
  moves.vary(region, @today, @forecast, stops, edit rng)
}

// Settling pays for the stop at a finish, but overlooks its birds. They could outweigh the first
// few stops anywhere else, and keep the route from ever setting out.
inline fn Attempt.judge(
  self,
  take wishes: List<Wish>,
  phase: Phase,
  edit scorer: Scorer,
) -> Candidate {
  var stops = route.lay_out(@today, wishes)
  cost = cost_of(stops)
  if phase == :settling { stops.retain(stop => not route.is_finish(@today, stop)) }
  score = scorer.expected_species(@forecast, stops) - cost
  Candidate { wishes, stops, score }
}

// The stop at a finish is no call in the district, since every route has it.
inline fn Attempt.may_follow(self, stops: [Stop]) -> Bool {
  not @pass.must_call_in_district
    or stops.any(stop => @district.nearby.has(stop.site) and not route.is_finish(@today, stop))
}

// A loss is sometimes accepted too, more often the smaller it is and the hotter the search.
inline fn accepts(gain: F64, temperature: F64, edit rng: Rng) -> Bool {
  gain >= 0.0 or rng.chance((gain / temperature).exp())
}

fn cost_of(stops: [Stop]) -> F64 {
  F64(stops.size) * cost_per_stop + F64(stops.sum(stop => Int(stop.drive))) * cost_per_minute_driven
}

// Gives the same total as the tallies in prospects.stet, but faster, and without each stop's share
// or the birds that are already found. `spent_odds` is by site, and the other lists are only
// working space. A species is missed on one day in `missed_one_in`.
type Scorer { spent_odds: List<List<F64>>, missed_one_in: List<F64>, site_odds: List<F64> }

fn Scorer.new(forecast: Forecast) -> Scorer {
  // This leaves off the species that are new today, which would only slow each round.
  species_count = 1 + (forecast.outlooks.filter_map(outlook => outlook.species.max()).max() else 0)
  Scorer {
    spent_odds: forecast.outlooks.map(outlook => outlook.spent_odds()),
    missed_one_in: List.filled(species_count, 1.0),
    site_odds: List.filled(species_count, 0.0),
  }
}

fn Scorer.expected_species(edit self, forecast: Forecast, stops: [Stop]) -> F64 {
  @missed_one_in.fill(1.0)
  for i, stop in stops {
    if stops[..i].any(earlier => earlier.site == stop.site) { continue }
    outlook = forecast.outlooks[stop.site]
    edit odds = @site_odds[..outlook.species.size]
    odds.fill(0.0)
    for visit in stops[i..] {
      if visit.site == stop.site { outlook.add_odds(visit.watch, edit odds) }
    }

    // After odds of s have failed, odds of f have the chance f / (1 + s + f), just as f / (1 + s)
    // would at a fresh site.
    if not outlook.visits_made.is_empty() {
      for position, spent in @spent_odds[stop.site] { odds[position] /= 1.0 + spent }
    }

    for position, species in outlook.species { @missed_one_in[species] *= 1.0 + odds[position] }
  }

  @missed_one_in.sum(days => 1.0 - 1.0 / days)
}
