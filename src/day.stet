// The big day, and the sites that may be used on it. The planner knows of no other sites, so it
// can't stop at a closed one or drive through it.
import time { Date }
import ./clock { Minutes }
import ./nesting
import ./roads { Drives, Roads }
import ./sites { Site }
import ./sun { Sun }

// It isn't worth getting out of the car for less.
pub const shortest_stay = 5

// Where the birder stands when he asks for a replan. `site` is a position in the day's `sites`.
pub data Now { time: Minutes, site: Size }

// Where the birder wants to end the day. The site is open from `opens` until dusk.
pub data Finish { site: Size, opens: Minutes }

pub type Day {
  pub readonly date: Date,
  pub readonly sun: Sun,
  pub readonly sites: List<Site>,
  pub readonly roads: Roads,
  pub readonly now: Now? = none,        // This is none if the whole day is to be planned.
  pub readonly finish: Finish? = none,  // This is none if the day may end anywhere.
}
  claim if @now is some(now) { now.time < @sun.dusk and now.site < @sites.size }
  claim if @finish is some(finish) {
    finish.site < @sites.size
      and is_open_until(@sites[finish.site], finish.opens, @sun.dusk)
      and has_time_for(@now, @roads, finish.site, @sun.dusk)
  }
  claim every site in @sites { not nesting.is_in_force(site.nesting, @date) }
  // The roads join these sites, and no others.
  claim @roads.keys.size == @sites.size
  claim every i, site in @sites { @roads.keys[i] == site.key() }

// One of the site's opening periods begins then, and takes in the shortest stay before dusk.
spec fn is_open_until(site: Site, opens: Int, dusk: Int) -> Bool {
  opens + shortest_stay <= dusk
    and any open in site.hours { open.start == opens and dusk <= open.end }
}

// In a replan, there's a drive to the site that leaves the shortest stay before dusk.
spec fn has_time_for(now: Now?, ways: Roads, site: Size, dusk: Int) -> Bool {
  here = now else return true
  ways.minutes(here.site, site) is some(drive) and here.time + drive + shortest_stay <= dusk
}

pub fn Day.new(date: Date, sun: Sun, all_sites: [Site], drives: Drives) -> Day {
  claim result.date == date and result.sun == sun and result.now is none
  claim result.finish is none
  claim identical(result.roads.drives, drives)

  // The day has just the sites that have hours and no nesting closure.
  claim every site in result.sites { all_sites.has(site) and not site.hours.is_empty() }
  claim every site in all_sites {
    if not site.hours.is_empty() and not nesting.is_in_force(site.nesting, date) {
      result.sites.has(site)
    }
  }

  open_sites = all_sites.filter(site => not site.hours.is_empty() and not site.nesting.covers(date))
  Day { date, sun, roads: Roads(drives, open_sites), sites: open_sites }
}

// Leaves only the rest of the day to be planned.
pub fn Day.start_from(edit self, now: Now) {
  require now.time < @sun.dusk and now.site < @sites.size and @finish is none
  claim identical(self, Day { ..old self, now })

  @now = now
}

// Why the day can't end at a site.
pub type Obstacle = closed_at_dusk | no_drive | too_far(drive: Minutes)

// Has the day end with a stop at this site. In a replan, call this after `start_from`.
pub fn Day.finish_at(edit self, site: Size) {
  require site < @sites.size
  claim identical(self, Day { ..old self, finish: @finish })
  claim if succeeds { @finish?.site == site }

  // A site is only refused if the birder can't be there, within its hours, for the last minutes.
  claim succeeds
    == (has_time_for(@now, @roads, site, @sun.dusk)
      and any open in @sites[site].hours { is_open_until(@sites[site], open.start, @sun.dusk) })

  latest_start = @sun.dusk - shortest_stay
  open = @sites[site].hours.first_where(
    span => span.start <= latest_start and @sun.dusk <= span.end
  ) else fail Obstacle.closed_at_dusk
  drive = @first_drive_to(site) else fail Obstacle.no_drive
  if @start_time() + drive > latest_start { fail Obstacle.too_far(drive) }
  @finish = Finish { site, opens: open.start }
}

pub fn Day.start_time(self) -> Minutes {
  claim if @now is some(now) { result == now.time } else { result == 0 }

  @now?.time else 0
}

// A whole day has no such site, since it begins at its first stop.
pub fn Day.start_site(self) -> Size? { @now?.site }

// The drive that the plan begins with, if its first stop is at this site.
pub fn Day.first_drive_to(self, site: Size) -> Minutes? {
  if @now is some(now) { @roads.minutes(now.site, site) } else { 0 }
}

// The drive to the finish, if there is one, from a stop at this site.
pub fn Day.last_drive_from(self, site: Size) -> Minutes? {
  if @finish is some(finish) { @roads.minutes(site, finish.site) } else { 0 }
}
