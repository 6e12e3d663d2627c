// Estimates the chance of each species by site and time.
//
// Watching builds up the *odds* of finding a species, so much per minute, and odds of x are a
// chance of x / (1 + x). So a longer stay gives less and less, and never a certainty. Visits to one
// site add their odds, as the bird may not be there that day, and different sites are independent.
import ./checklists { Checklist, History }
import ./clock { Minutes, Span }
import ./conditions { Conditions }
import ./day { Day }
import ./progress { Progress }
import ./sites { Key, Site }
import ./sun { SunTable }
import ./tides { TideTable }

// The odds per minute are steady within a slot. The last slot begins at the end of the day.
const slot_minutes = 15
const slot_count = clock.minutes_per_day / slot_minutes + 1

// Each estimate includes this much of an imaginary checklist with no birds, so thin evidence gives
// a low chance.
const doubt = 0.5

// At an hour that no checklist is near, all of a site's checklists together count for this much of
// one, which they share in proportion to their minutes. It doesn't grow with their number, as a
// hundred dawns say no more about noon than ten do.
const off_hour_evidence = 0.15

// `found` has the positions of the species that the birder has already found, and `outlooks` has
// one for each of the day's sites.
pub data Forecast { species: List<Text>, found: Set<Size>, outlooks: List<Outlook> }

// What one site offers. The two tables have a row for each slot, with a cell for each of `species`.
pub type Outlook {
  pub readonly checklist_count: Size,
  pub readonly species: List<Size>,      // These are positions in the forecast's `species`.
  pub readonly worthwhile: Span?,        // From now on, it offers nothing outside this span.
  pub readonly visits_made: List<Span>,  // These missed all of `species` earlier today.
  odds_per_minute: List<F64>,
  odds_since_midnight: List<F64>,
}
  claim every i, number in @species {
    every j in 0..i { @species[j] != number }
  }

// A checklist, with its species as positions in the outlook's `species`.
data Evidence { conditions: Conditions, found: List<Size> }

// One of the birder's checklists from this site has the species.
pub spec fn is_on_record(history: History, site: Key, species: Size) -> Bool {
  any checklist in history.checklists {
    checklist.outing.site == site and checklist.found.has(species)
  }
}

pub fn Forecast.new(
  today: Day,
  history: History,
  suns: SunTable,
  tide_table: TideTable,
  so_far: Progress,
) -> Forecast {
  claim result.species == history.species.names + so_far.new_species
  claim result.found == so_far.found and result.outlooks.size == today.sites.size

  // A site offers the birds on its own checklists that are still to be found, and no others.
  claim every i, site in today.sites {
    every number: Size {
      result.outlooks[i].species.has(number)
        == (is_on_record(history, site.key(), number) and not so_far.found.has(number))
    }
  }

  // Each of today's visits counts at its own site, and at no other.
  claim every i, site in today.sites {
    result.outlooks[i].visits_made == so_far.visits_to(site.key())
  }

  by_site = group_by_site(history.checklists)
  outlooks = today.sites.map(
    site => outlook_for(site, by_site.get(site.key()) else [], today, suns, tide_table, so_far)
  )
  Forecast { species: history.species.names + so_far.new_species, found: so_far.found, outlooks }
}

fn group_by_site(all: [Checklist]) -> Map<Key, List<Checklist>> {
  claim every site: Key {
    identical(result.get(site) else [], all.filter(checklist => checklist.outing.site == site))
  }

  var by_site = Map<Key, List<Checklist>>()
  for i, checklist in all {
    invariant every site: Key {
      identical(by_site.get(site) else [], all[..i].filter(each => each.outing.site == site))
    }

    by_site.get_or_insert(checklist.outing.site, []).push(checklist)
  }

  by_site
}

fn outlook_for(
  site: Site,
  its_checklists: [Checklist],
  today: Day,
  suns: SunTable,
  tide_table: TideTable,
  so_far: Progress,
) -> Outlook {
  claim result.visits_made == so_far.visits_to(site.key())
  claim every number: Size {
    result.species.has(number)
      == (not so_far.found.has(number)
        and any checklist in its_checklists { checklist.found.has(number) })
  }

  var positions = Map<Size, Size>(), evidence = List<Evidence>()
  for i, checklist in its_checklists {
    invariant every number: Size {
      positions.has(number)
        == (not so_far.found.has(number)
          and any earlier in its_checklists[..i] { earlier.found.has(number) })
    }

    evidence.push(Evidence {
      conditions: conditions.during(checklist.outing, site, suns, tide_table),
      found: positions_of(checklist.found.difference(so_far.found), edit positions),
    })
  }

  slots = List.filled_by(slot_count, slot => {
    now = conditions.at(site, slot * slot_minutes, slot_minutes, today, tide_table)
    estimate_odds_per_minute(evidence, positions.size, now)
  })

  Outlook(evidence.size, positions.keys(), slots, so_far.visits_to(site.key()), today.start_time())
}

// A species that's new to the site gets the next position.
fn positions_of(numbers: Set<Size>, edit positions: Map<Size, Size>) -> List<Size> {
  claim every number: Size {
    positions.has(number) == ((old positions).has(number) or numbers.has(number))
  }

  var found = List<Size>()
  for number in numbers { found.push(positions.get_or_insert(number, positions.size)) }
  found
}

// Each checklist that had the species adds to its odds per minute: one, over the minutes of those
// that missed it and `doubt` of its own. So if k of n like checklists of one length had it, such a
// visit has k chances in n + doubt, and a miss of any length can only lower the odds.
fn estimate_odds_per_minute(
  evidence: [Evidence],
  species_count: Size,
  now: Conditions,
) -> List<F64> {
  // A species has no odds unless it's on a checklist that speaks for this time.
  claim every position, rate in result {
    rate == 0.0
      or any past in evidence { past.conditions.speaks_for(now) and past.found.has(position) }
  }

  var rates = List.filled(species_count, 0.0)
  var relevant_minutes = 0
  for past in evidence {
    if past.conditions.speaks_for(now) { relevant_minutes += past.conditions.minutes }
  }

  if relevant_minutes == 0 { return rates }

  // A miss gets no off-hour weight, or each new one would water down those before it.
  var all_minutes = 0.0, hit_minutes = List.filled(species_count, 0.0)
  for past in evidence {
    minutes = now.likeness(past.conditions, 0.0) * F64(past.conditions.minutes)
    all_minutes += minutes
    for position in past.found { hit_minutes[position] += minutes }
  }

  for past in evidence {
    if not past.conditions.speaks_for(now) { continue }
    one_part_in = F64(relevant_minutes) / F64(past.conditions.minutes)
    weight = now.likeness(past.conditions, off_hour_evidence / one_part_in)
    doubted_minutes = doubt * F64(past.conditions.minutes)
    for position in past.found {
      rates[position] += weight / (all_minutes - hit_minutes[position] + doubted_minutes)
    }
  }

  rates
}

fn Outlook.new(
  checklist_count: Size,
  take species: List<Size>,
  slots: [List<F64>],
  visits_made: [Span],
  start: Minutes,
) -> Outlook {
  proved require every i, number in species {
    every j in 0..i { species[j] != number }
  }

  claim result.species == old species and result.checklist_count == checklist_count
  claim result.visits_made == visits_made

  var odds_per_minute = List<F64>(), odds_since_midnight = List<F64>()
  var so_far = List.filled(species.size, 0.0)
  for rates in slots {
    odds_per_minute.extend(rates)
    odds_since_midnight.extend(so_far)
    for i, rate in rates { so_far[i] += rate * F64(slot_minutes) }
  }

  Outlook {
    checklist_count,
    species,
    worthwhile: worthwhile_span(slots[..slot_count - 1], start / slot_minutes),
    visits_made,
    odds_per_minute,
    odds_since_midnight,
  }
}

fn worthwhile_span(slots: [List<F64>], current: Size) -> Span? {
  first = current + try slots[current..].find_where(rates => rates.any(rate => rate > 0.0))
  last = try slots.find_last_where(rates => rates.any(rate => rate > 0.0))
  Span { start: first * slot_minutes, end: (last + 1) * slot_minutes }
}

// The odds of one of `species`, for someone who had watched here from midnight until this time.
spec fn Outlook.odds_by(self, position: Int, time: Minutes) -> F64 {
  cell = time / slot_minutes * @species.size + position
  (@odds_since_midnight.get(cell) else 0.0)
    + (@odds_per_minute.get(cell) else 0.0) * F64(time % slot_minutes)
}

pub spec fn Outlook.odds_during(self, position: Int, watch: Span) -> F64 {
  @odds_by(position, watch.end) - @odds_by(position, watch.start)
}

pub spec fn Outlook.odds_over(self, position: Int, visits: [Span]) -> F64 {
  last = visits.last() else return 0.0
  @odds_over(position, visits[..visits.size - 1]) + @odds_during(position, last)
}

// The odds that today's visits have built up in vain, for each of `species`.
pub fn Outlook.spent_odds(self) -> List<F64> {
  claim result.size == @species.size
  claim every i, odds in result { identical(odds, @odds_over(i, @visits_made)) }

  var spent = List.filled(@species.size, 0.0)
  for visit in @visits_made { @add_odds(visit, edit spent) }

  spent
}

// Adds the odds that a visit builds up to `odds`, which has a cell for each of `species`.
pub simd fn Outlook.add_odds(self, watch: Span, edit odds: [F64]) {
  require odds.size == @species.size
  claim every i in 0..odds.size { identical(odds[i], (old odds)[i] + @odds_during(i, watch)) }

  (start_odds, start_rates, start_minutes) = @slot_at(watch.start)
  (end_odds, end_rates, end_minutes) = @slot_at(watch.end)
  for i in 0..odds.size {
    odds[i] += (end_odds[i] + end_rates[i] * end_minutes)
      - (start_odds[i] + start_rates[i] * start_minutes)
  }
}

// The slot's row of each table, and how many of its minutes have passed.
inline fn Outlook.slot_at(self, time: Minutes) -> ([F64], [F64], F64) {
  from = time / slot_minutes * @species.size
  to = from + @species.size
  (@odds_since_midnight[from..to], @odds_per_minute[from..to], F64(time % slot_minutes))
}
