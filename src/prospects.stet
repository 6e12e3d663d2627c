// What a route is expected to find, species by species.
import ./forecast { Forecast }
import ./route { Stop }
import ./tally { Chance, Tally, certain }

// `species` is a position in the forecast's `species`.
pub data Bird { species: Size, chance: Chance }

// Birds that are less likely than this count toward the total, but aren't worth naming.
const least_named_chance = certain / 100

// A stop's targets are the birds that it adds this much to, and at least its best few.
const least_target_gain = certain / 10
const fewest_targets = 3

// One tally for each species, with a gain for each stop.
pub fn tallies_of(forecast: Forecast, stops: [Stop]) -> List<Tally> {
  claim result.size == forecast.species.size
  claim every each in result { each.gains.size == stops.size }

  // No route is expected to find more species than the birder has ever listed.
  claim tally.expected_total(result) <= forecast.species.size * certain

  var tallies = List.filled(forecast.species.size, Tally())
  for i in 0..stops.size {
    chances = chances_at(forecast, stops[i], stops[..i])
    for species in 0..tallies.size { tallies[species].add_stop(chances[species]) }
  }

  tallies
}

// Each species' chance at a stop, given that it was missed at all the earlier ones. A miss at the
// same site makes it less likely, since it suggests that the bird isn't there today.
fn chances_at(forecast: Forecast, stop: Stop, earlier: [Stop]) -> List<Chance> {
  outlook = forecast.outlooks[stop.site]
  var spent = List.filled(outlook.species.size, 0.0), fresh = List.filled(outlook.species.size, 0.0)
  outlook.add_odds(stop.watch, edit fresh)
  for other in earlier {
    if other.site == stop.site { outlook.add_odds(other.watch, edit spent) }
  }

  var chances: List<Chance> = List.filled(forecast.species.size, 0)
  for i, species in outlook.species {
    chance = fresh[i] / (1.0 + spent[i] + fresh[i])
    chances[species] = (chance * F64(certain)).to_int(0, certain) else panic("odds aren't negative")
  }

  chances
}

// The birds to look for at a stop, best first, each with the chance that it's first found there.
pub fn targets_at(tallies: [Tally], stop: Size) -> List<Bird> {
  birds = best_first(List.filled_by(tallies.size, species => {
    Bird { species, chance: tallies[species].gains[stop] }
  }))

  likely_count = birds.count(bird => bird.chance >= least_target_gain)
  copy birds.first_items(max(likely_count, fewest_targets))
}

// The birds that would lose over four fifths of their chance if this stop were skipped, best first,
// each with its chance for the whole day.
pub fn hanging_on(forecast: Forecast, stops: [Stop], stop: Size) -> List<Bird> {
  whole_day = tallies_of(forecast, stops)
  skipping = tallies_of(forecast, stops[..stop] + stops[stop + 1..])
  var birds = List<Bird>()
  for species, each in whole_day {
    if 5 * skipping[species].found < each.found { birds.push(Bird { species, chance: each.found }) }
  }

  best_first(birds)
}

fn best_first(birds: [Bird]) -> List<Bird> {
  birds.filter(bird => bird.chance >= least_named_chance).sorted_by(bird => -bird.chance)
}
