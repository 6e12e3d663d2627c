// The small random changes by which the search gets from one route to the next.
import random { Rng }
import ./clock { minutes_per_day }
import ./day { Day, shortest_stay }
import ./forecast { Forecast }
import ./regions { Region, minutes_apart }
import ./route { Stay, Stop, Wish }

type Move = resize | split | insert | remove | replace | relocate | swap | reverse

// Returns a wish list that differs a little from these stops. Any new site is in the region.
pub fn vary(
  region: Region,
  today: Day,
  forecast: Forecast,
  stops: [Stop],
  edit rng: Rng,
) -> List<Wish> {
  var wishes = stops.filter_map(stop => wish_for(stop, forecast))
  busy_before = busy_minutes(today, wishes)
  for _ in 0..rng.between(1, 2) { make_move(region, today, edit wishes, edit rng) }
  if wishes.is_empty() { return wishes }

  // Usually the rest of the day keeps its place. Otherwise it slides, which uses up any waiting.
  if rng.chance(0.85) {
    share_out(busy_before - busy_minutes(today, wishes), edit wishes, edit rng)
  }

  // More watching never hurts, so the last stop goes on for as long as it can.
  wishes[wishes.size - 1].stay = minutes_per_day
  wishes
}

// A wish for the part of the stop that's worthwhile. That's all of it, unless it's the last stop at
// a finish, which the route makes without being asked.
fn wish_for(stop: Stop, forecast: Forecast) -> Wish? {
  during = try forecast.outlooks[stop.site].worthwhile
  minutes = min(stop.watch.end, during.end) - max(stop.watch.start, during.start)
  if minutes > 0 { Wish { site: stop.site, stay: stay_near(minutes), during } } else { none }
}

fn make_move(region: Region, today: Day, edit wishes: List<Wish>, edit rng: Rng) {
  if wishes.is_empty() {
    return wishes.push(random_wish(region, today, today.start_site(), edit rng))
  }

  here = rng.below(wishes.size)
  other = rng.below(wishes.size)
  match Move.all[rng.below(Move.all.size)] {
    :resize => {
      change = random_minutes(edit rng)
      wishes[here].stay =
        stay_near(wishes[here].stay + if rng.chance(0.5) { change } else { -change })
    }
    :split => {
      // Part of a stay moves to another time of day.
      part = Wish { ..wishes[here], stay: rng.between(shortest_stay, wishes[here].stay) }
      wishes[here].stay = stay_near(wishes[here].stay - part.stay)
      wishes.insert(rng.below(wishes.size + 1), part)
    }
    :insert => {
      wish = random_wish(region, today, wishes[here].site, edit rng)
      wishes.insert(here + rng.below(2), wish)
    }
    :remove => _ = wishes.remove(here)
    :replace => wishes[here] = Wish {
      ..random_wish(region, today, wishes[here].site, edit rng),
      stay: wishes[here].stay,
    }
    :relocate => {
      // A run of stops moves together, since neighbors are usually close to one another.
      count = rng.between(1, min(wishes.size - here, 4))
      run = copy wishes[here..here + count]
      wishes.remove_range(here, here + count)
      to = rng.below(wishes.size + 1)
      wishes = wishes[..to] + run + wishes[to..]
    }
    :swap => wishes.swap(here, other)
    :reverse => wishes[min(here, other)..max(here, other) + 1].reverse()
  }
}

// Any site can come up, but those close to `near` do so more often.
fn random_wish(region: Region, today: Day, near: Size?, edit rng: Rng) -> Wish {
  var offer = region.offers[rng.below(region.offers.size)]
  if near is some(from) {
    for _ in 0..rng.below(region.offers.size.isqrt() + 1) {
      rival = region.offers[rng.below(region.offers.size)]
      if minutes_apart(today, from, rival.site) < minutes_apart(today, from, offer.site) {
        offer = rival
      }
    }
  }

  Wish { site: offer.site, stay: stay_near(random_minutes(edit rng)), during: offer.during }
}

// From 1 to 256, and most often small.
fn random_minutes(edit rng: Rng) -> Int { rng.between(1, 2 << rng.below(8)) }

// A move may overshoot, and then it means the shortest or longest stay that there is.
fn stay_near(minutes: Int) -> Stay { minutes.clamp(shortest_stay, minutes_per_day) }

// A site that can't be reached costs no driving, since the route will leave it out.
fn busy_minutes(today: Day, wishes: [Wish]) -> Int {
  var minutes = wishes.sum(wish => Int(wish.stay))
  if wishes.first() is some(first) { minutes += today.first_drive_to(first.site) else 0 }
  if wishes.last() is some(last) { minutes += today.last_drive_from(last.site) else 0 }
  for i in 1..wishes.size {
    minutes += today.roads.minutes(wishes[i - 1].site, wishes[i].site) else 0
  }

  minutes
}

// Adds minutes to a random run of stops in proportion to their lengths, or takes them if negative.
fn share_out(minutes: Int, edit wishes: [Wish], edit rng: Rng) {
  first = rng.below(wishes.size)
  end = if rng.chance(0.5) { first + 1 } else { rng.between(first + 1, wishes.size) }
  var left = minutes, length_left = wishes[first..end].sum(wish => Int(wish.stay))
  for edit wish in wishes[first..end] {
    stay = stay_near(wish.stay + left * wish.stay / length_left)
    left -= stay - wish.stay
    length_left -= wish.stay
    wish.stay = stay
  }
}
