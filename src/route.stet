// Puts a list of visits on the clock. The search may wish for anything, and the route that comes
// out of here can always be followed.
import ./clock { Minutes, Span }
import ./day { Day, Finish, shortest_stay }
import ./nesting

pub type Stay = Int where shortest_stay <= it <= clock.minutes_per_day

// A wish to watch at one of the day's sites for this long, at some time `during` this span.
pub data Wish { site: Size, stay: Stay, during: Span }

// `drive` is the time that it takes to get here from the stop before, or from where the birder is
// now.
pub data Stop { site: Size, drive: Minutes, watch: Span }

// The site is open from the first minute of the visit to the last, and has no nesting closure.
pub spec fn is_allowed(today: Day, stop: Stop) -> Bool {
  stop.site < today.sites.size
    and not nesting.is_in_force(today.sites[stop.site].nesting, today.date)
    and any open in today.sites[stop.site].hours {
      open.start <= stop.watch.start and stop.watch.end <= open.end
    }
}

// There's time for each drive, and the last visit is over by dusk.
pub spec fn fits_between(start: Int, dusk: Int, stops: [Stop]) -> Bool {
  every i, stop in stops {
    (if i == 0 { start } else { stops[i - 1].watch.end }) + stop.drive <= stop.watch.start
      and stop.watch.end <= dusk
  }
}

// A whole day begins at its first stop, and a replan with the drive there from where the birder is.
pub spec fn is_first_drive(today: Day, first: Stop) -> Bool {
  if today.now is some(now) {
    today.roads.minutes(now.site, first.site) == first.drive
  } else {
    first.drive == 0
  }
}

// The last stop is at the finish. It runs until dusk, from when the birder gets there or else from
// when the site opens.
pub spec fn ends_at(today: Day, finish: Finish, stops: [Stop]) -> Bool {
  last = stops.last() else return false
  departure = if stops.size == 1 { today.start_time() } else { stops[stops.size - 2].watch.end }
  last.site == finish.site
    and last.watch.start == max(departure + last.drive, finish.opens)
    and last.watch.end == today.sun.dusk
}

// Whether this is the stop that `lay_out` adds to end the day at its finish. An earlier visit to
// that site isn't.
pub fn is_finish(today: Day, stop: Stop) -> Bool {
  today.finish is not none and stop.watch.end == today.sun.dusk
}

// Starts each visit as early as it can. One that would run past closing time or dusk is cut short,
// and one that can't be reached or has no room is left out. If the day has a finish, the route ends
// there, whatever the wishes.
pub fn lay_out(today: Day, wishes: [Wish]) -> List<Stop> {
  claim every stop in result { is_allowed(today, stop) }
  claim fits_between(today.start_time(), today.sun.dusk, result)
  claim every stop in result { stop.watch.end - stop.watch.start >= shortest_stay }
  claim if result.first() is some(first) { is_first_drive(today, first) }
  claim every i in 1..result.size {
    today.roads.minutes(result[i - 1].site, result[i].site) == result[i].drive
  }

  claim if today.finish is some(finish) { ends_at(today, finish, result) }
  claim every i, stop in result {
    is_finish(today, stop) == (today.finish is not none and i == result.size - 1)
  }

  // The birder is never in two places at once.
  claim every i in 0..result.size {
    every j in 0..i { result[j].watch.end <= result[i].watch.start }
  }

  var stops = List<Stop>()
  for wish in wishes {
    var drive: Minutes = 0
    if (stops.last()?.site else today.start_site()) is some(here) {
      drive = today.roads.minutes(here, wish.site) else continue
    }

    arrival = (stops.last()?.watch.end else today.start_time()) + drive
    earliest = max(arrival, wish.during.start)
    latest = min(today.sun.dusk, wish.during.end)
    watch = first_opening(today.sites[wish.site].hours, earliest, latest, wish.stay) else continue
    stop = Stop { site: wish.site, drive, watch }
    if stops.last() is some(last) and joined(today, last, stop) is some(longer) {
      stops[stops.size - 1] = longer
    } else {
      stops.push(stop)
    }
  }

  if today.finish is some(finish) { end_at(today, finish, edit stops) }
  stops
}

// Adds the last stop, and cuts short or drops the visits before it until there's time to get there.
fn end_at(today: Day, finish: Finish, edit stops: List<Stop>) {
  while stops.pop() is some(stop) {
    // An unbroken stay is one visit, so this one is just part of the last stop.
    if stop.site == finish.site and stop.watch.end >= finish.opens { continue }

    drive = today.roads.minutes(stop.site, finish.site) else continue
    end = min(stop.watch.end, today.sun.dusk - shortest_stay - drive)
    if end - stop.watch.start < shortest_stay { continue }
    stops.push(Stop { ..stop, watch: Span { start: stop.watch.start, end } })
    return stops.push(last_stop(today, finish, end, drive))
  }

  drive = today.first_drive_to(finish.site) else panic("the finish can be reached")
  stops.push(last_stop(today, finish, today.start_time(), drive))
}

fn last_stop(today: Day, finish: Finish, departure: Int, drive: Minutes) -> Stop {
  start = max(departure + drive, finish.opens)
  Stop { site: finish.site, drive, watch: Span { start, end: today.sun.dusk } }
}

// Staying on at a site is still one visit. As two, each would seem to back up the other's birds.
fn joined(today: Day, first: Stop, second: Stop) -> Stop? {
  if first.site != second.site or first.watch.end != second.watch.start { return none }
  watch = Span { start: first.watch.start, end: second.watch.end }
  is_open =
    today.sites[first.site].hours.any(open => open.start <= watch.start and watch.end <= open.end)
  if is_open { Stop { ..first, watch } } else { none }
}

fn first_opening(hours: [Span], earliest: Int, latest: Minutes, stay: Stay) -> Span? {
  claim if result is some(watch) {
    earliest <= watch.start
      and watch.end <= latest
      and watch.end - watch.start >= shortest_stay
      and any open in hours { open.start <= watch.start and watch.end <= open.end }
  }

  // A visit is only turned down if there's no room for the shortest one.
  claim if result is none {
    every open in hours {
      min(latest, open.end) - max(earliest, open.start) < shortest_stay
    }
  }

  for open in hours {
    start = max(earliest, open.start)
    end = min(latest, open.end)
    if start <= end - shortest_stay { return Span { start, end: min(end, start + stay) } }
  }

  none
}
