// The big day, and the sites that may be used on it. The planner knows of no other sites, so it
// can't stop at a closed one or drive through it.
import time { Date }
import ./clock { Minutes }
import ./nesting
import ./roads { Drives, Roads }
import ./sites { Site }
import ./sun { Sun }

// Where the birder stands when he asks for a replan. `site` is a position in the day's `sites`.
pub data Now { time: Minutes, site: Size }

pub type Day {
  pub readonly date: Date,
  pub readonly sun: Sun,
  pub readonly sites: List<Site>,
  pub readonly roads: Roads,
  pub readonly now: Now? = none,  // This is none if the whole day is to be planned.
}
  claim if @now is some(now) { now.time < @sun.dusk and now.site < @sites.size }
  claim every site in @sites { not nesting.is_in_force(site.nesting, @date) }
  // The roads join these sites, and no others.
  claim @roads.keys.size == @sites.size
  claim every i, site in @sites { @roads.keys[i] == site.key() }

pub fn Day.new(date: Date, sun: Sun, all_sites: [Site], drives: Drives) -> Day {
  claim result.date == date and result.sun == sun and result.now is none
  claim identical(result.roads.drives, drives)

  // The day has just the sites that have hours and no nesting closure.
  claim every site in result.sites { all_sites.has(site) and not site.hours.is_empty() }
  claim every site in all_sites {
    if not site.hours.is_empty() and not nesting.is_in_force(site.nesting, date) {
      result.sites.has(site)
    }
  }

  open_sites = all_sites.filter(site => not site.hours.is_empty() and not site.nesting.covers(date))
  Day { date, sun, roads: Roads(drives, open_sites), sites: open_sites }
}

// Leaves only the rest of the day to be planned.
pub fn Day.start_from(edit self, now: Now) {
  require now.time < @sun.dusk and now.site < @sites.size
  claim identical(self, Day { ..old self, now })

  @now = now
}

pub fn Day.start_time(self) -> Minutes {
  claim if @now is some(now) { result == now.time } else { result == 0 }

  @now?.time else 0
}

// A whole day has no such site, since it begins at its first stop.
pub fn Day.start_site(self) -> Size? { @now?.site }
