// What a route is expected to find, species by species.
import ./forecast { Forecast, Outlook }
import ./route { Stop }
import ./tally { Chance, Tally, certain }

// `species` is a position in the forecast's `species`.
pub data Bird { species: Size, chance: Chance }

// Birds that are less likely than this count toward the total, but aren't worth naming.
const least_named_chance = certain / 100

// A stop's targets are the birds that it adds this much to, and at least its best few.
const least_target_gain = certain / 10
const fewest_targets = 3

// The odds that today's visits and then these stops have built up at one site, for one of its
// outlook's species.
spec fn odds_from(stops: [Stop], site: Size, outlook: Outlook, position: Int) -> F64 {
  last = stops.last() else return outlook.odds_over(position, outlook.visits_made)
  before = odds_from(stops[..stops.size - 1], site, outlook, position)
  if last.site == site { before + outlook.odds_during(position, last.watch) } else { before }
}

// A species' chance at a stop comes from that stop's site, the minutes that it watches, and any
// earlier visits there. It's 0 if the site doesn't offer the species.
spec fn chance_at(forecast: Forecast, stop: Stop, earlier: [Stop], species: Int) -> Chance {
  outlook = forecast.outlooks.get(stop.site) else return 0
  position = outlook.species.find_where(number => number == species) else return 0
  fresh = 0.0 + outlook.odds_during(position, stop.watch)
  spent = odds_from(earlier, stop.site, outlook, position)
  (fresh / (1.0 + spent + fresh) * F64(certain)).to_int(0, certain) else 0
}

// Each species has a tally, in which each stop gains its own chance times the part that the stops
// before it missed. One that the birder has already found is certain from the start.
pub spec fn are_tallies_of(forecast: Forecast, stops: [Stop], tallies: [Tally]) -> Bool {
  tallies.size == forecast.species.size and every species, each in tallies {
    each.at_start == chance_at_start(forecast, species)
      and is_tally_of(forecast, stops, species, each.gains)
  }
}

spec fn chance_at_start(forecast: Forecast, species: Size) -> Chance {
  if forecast.found.has(species) { certain } else { 0 }
}

spec fn is_tally_of(forecast: Forecast, stops: [Stop], species: Size, gains: [Chance]) -> Bool {
  gains.size == stops.size and every i, stop in stops {
    missed = certain - chance_at_start(forecast, species) - gains[..i].sum()
    gains[i] == missed * chance_at(forecast, stop, stops[..i], species) / certain
  }
}

pub spec fn is_offered(forecast: Forecast, stop: Stop, species: Size) -> Bool {
  forecast.outlooks.get(stop.site) is some(outlook) and outlook.species.has(species)
}

// One tally for each species, with a gain for each stop.
pub fn tallies_of(forecast: Forecast, stops: [Stop]) -> List<Tally> {
  claim result.size == forecast.species.size
  claim every each in result { each.gains.size == stops.size }
  claim are_tallies_of(forecast, stops, result)

  // No route is expected to find more species than the birder has ever listed.
  claim tally.expected_total(result) <= forecast.species.size * certain

  // A stop gets no credit for a bird that its site doesn't offer.
  claim every species, each in result {
    every i, stop in stops { each.gains[i] == 0 or is_offered(forecast, stop, species) }
  }

  var tallies = List.filled_by(forecast.species.size, species => Tally(forecast.found.has(species)))
  for i in 0..stops.size {
    invariant are_tallies_of(forecast, stops[..i], tallies)

    chances = chances_at(forecast, stops[i], stops[..i])
    spec before = tallies
    for species in 0..tallies.size {
      invariant every done in 0..species {
        is_tally_of(forecast, stops[..i + 1], done, tallies[done].gains)
      }

      tallies[species].add_stop(chances[species])
      proof one_more_stop(
        forecast,
        stops,
        i,
        species,
        before[species].gains,
        tallies[species].gains,
      )
    }
  }

  tallies
}

proof fn one_more_stop(
  forecast: Forecast,
  stops: [Stop],
  i: Size,
  species: Size,
  before: [Chance],
  after: [Chance],
) {
  require i < stops.size and is_tally_of(forecast, stops[..i], species, before)
  require after.size == i + 1 and after[..i] == before
  require after[i]
    == (certain - chance_at_start(forecast, species) - before.sum())
      * chance_at(forecast, stops[i], stops[..i], species) / certain
  claim is_tally_of(forecast, stops[..i + 1], species, after)
}

// Each species' chance at a stop, given that it was missed at all the earlier ones. A miss at the
// same site makes it less likely, since it suggests that the bird isn't there today.
fn chances_at(forecast: Forecast, stop: Stop, earlier: [Stop]) -> List<Chance> {
  claim result.size == forecast.species.size
  claim every species, chance in result { chance == chance_at(forecast, stop, earlier, species) }

  outlook = forecast.outlooks[stop.site]
  var spent = outlook.spent_odds(), fresh = List.filled(outlook.species.size, 0.0)
  outlook.add_odds(stop.watch, edit fresh)
  for at, other in earlier {
    invariant every i, odds in spent {
      identical(odds, odds_from(earlier[..at], stop.site, outlook, i))
    }

    if other.site == stop.site { outlook.add_odds(other.watch, edit spent) }
  }

  var chances: List<Chance> = List.filled(forecast.species.size, 0)
  for i, species in outlook.species {
    invariant chances.size == forecast.species.size

    chance = fresh[i] / (1.0 + spent[i] + fresh[i])
    chances[species] = (chance * F64(certain)).to_int(0, certain) else panic("odds aren't negative")
  }

  chances
}

// The birds to look for at a stop, best first, each with the chance that it's first found there.
pub fn targets_at(tallies: [Tally], stop: Size) -> List<Bird> {
  claim every bird in result {
    bird.species < tallies.size
      and bird.chance > 0
      and tallies[bird.species].gains.get(stop) == bird.chance
  }

  birds = best_first(List.filled_by(tallies.size, species => {
    Bird { species, chance: tallies[species].gains[stop] }
  }))

  likely_count = birds.count(bird => bird.chance >= least_target_gain)
  copy birds.first_items(max(likely_count, fewest_targets))
}

// The birds that would lose over four fifths of their chance if this stop were skipped, best first,
// each with its chance for the whole day.
pub fn hanging_on(forecast: Forecast, stops: [Stop], stop: Size) -> List<Bird> {
  require stop < stops.size
  claim every bird in result { is_offered(forecast, stops[stop], bird.species) }

  whole_day = tallies_of(forecast, stops)
  skipping = tallies_of(forecast, stops[..stop] + stops[stop + 1..])
  var birds = List<Bird>()
  for species, each in whole_day {
    // A bird that the stop adds nothing to can't hang on it, however the tallies round.
    if each.gains[stop] > 0 and 5 * skipping[species].total < each.total {
      birds.push(Bird { species, chance: each.total })
    }
  }

  best_first(birds)
}

fn best_first(birds: [Bird]) -> List<Bird> {
  claim every bird in result { birds.has(bird) and bird.chance >= least_named_chance }

  birds.filter(bird => bird.chance >= least_named_chance).sorted_by(bird => -bird.chance)
}
