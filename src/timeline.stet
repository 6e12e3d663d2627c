// Accounts for every minute from the plan's start to dusk. The itinerary has a line for each entry.
import ./clock { Minutes, Span }
import ./route { Stop }

// A drive and a watch hold the position of the stop that they belong to.
pub type Activity = drive(Size) | wait | watch(Size)

pub data Entry { activity: Activity, span: Span }

// The entries run from `start` to `end`, with no gap and no overlap.
pub spec fn fills(entries: [Entry], start: Int, end: Int) -> Bool {
  (every i, entry in entries {
    entry.span.start == if i == 0 { start } else { entries[i - 1].span.end }
  }) and end == if entries.is_empty() { start } else { entries[entries.size - 1].span.end }
}

// A drive starts as the visit before it ends, and a wait takes no time from a drive or a visit.
pub spec fn agrees_with(stops: [Stop], start: Int, entry: Entry) -> Bool {
  match entry.activity {
    :drive(i) => i < stops.size
      and entry.span.start == departure_for(stops, start, i)
      and entry.span.end - entry.span.start == stops[i].drive
    :wait => every i, stop in stops {
      departure = departure_for(stops, start, i)
      is_outside(entry.span, departure, departure + stop.drive)
        and is_outside(entry.span, stop.watch.start, stop.watch.end)
    }
    :watch(i) => i < stops.size and entry.span == stops[i].watch
  }
}

spec fn departure_for(stops: [Stop], start: Int, i: Int) -> Int {
  if stops.get(i - 1) is some(before) { before.watch.end } else { start }
}

spec fn is_outside(span: Span, start: Int, end: Int) -> Bool {
  span.end <= start or end <= span.start
}

// No visit or drive is left out, or passed off as waiting.
pub spec fn shows_all(entries: [Entry], stops: [Stop]) -> Bool {
  every i, stop in stops {
    entries.has(Entry { activity: :watch(i), span: stop.watch })
      and (stop.drive == 0 or any entry in entries { entry.activity == :drive(i) })
  }
}

// The birder leaves each stop as soon as it's over, and does any waiting at the next one.
pub fn of(stops: [Stop], start: Minutes, dusk: Minutes) -> List<Entry> {
  proved require start <= dusk and route.fits_between(start, dusk, stops)
  claim fills(result, start, dusk)
  claim result.sum(entry => entry.span.end - entry.span.start) == dusk - start
  claim every entry in result { agrees_with(stops, start, entry) }
  claim shows_all(result, stops)

  var entries = List<Entry>(), now = start
  for i, stop in stops {
    invariant now == if i == 0 { start } else { stops[i - 1].watch.end }
    invariant fills(entries, start, now)
    invariant entries.sum(entry => entry.span.end - entry.span.start) == now - start

    arrival = now + stop.drive
    add(edit entries, :drive(i), now, arrival)
    add(edit entries, :wait, arrival, stop.watch.start)
    add(edit entries, :watch(i), stop.watch.start, stop.watch.end)
    now = stop.watch.end
  }

  add(edit entries, :wait, now, dusk)
  entries
}

fn add(edit entries: List<Entry>, activity: Activity, start: Minutes, end: Minutes) {
  if start < end { entries.push(Entry { activity, span: Span { start, end } }) }
}
