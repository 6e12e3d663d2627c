// Checks the times and the sites that the options ask for.
import unicode
import ./clock
import ./day { Day, Now, shortest_stay }
import ./sites { Site }

// What the options ask of the day, as it was typed. `finish` is the value of --finish.
pub data Request { replan: Replan?, finish: Text? }

// The values of --now and --at.
pub data Replan { time: Text, site: Text }

pub data BadOption { message: Text }

// Has the day start and end as the options ask.
pub fn Request.apply_to(self, edit today: Day, all_sites: [Site]) {
  require today.finish is none
  claim if succeeds and @finish is some(name) {
    today.finish is some(finish) and today.sites[finish.site].key() == sites.key_of(name)
  }

  if @replan is some(replan) { today.start_from(replan.now_on(today, all_sites)) }
  if @finish is some(name) { set_finish(name, edit today, all_sites) }
}

fn Replan.now_on(self, today: Day, all_sites: [Site]) -> Now {
  claim if succeeds {
    result.time < today.sun.dusk
      and result.site < today.sites.size
      and today.sites[result.site].key() == sites.key_of(@site)
  }

  written = unicode.trim(@time)
  time = clock.parse(written) else fail @bad_time()
  if clock.has_bare_hour(written) { fail @bad_time() }
  if time >= today.sun.dusk {
    fail BadOption {
      message: "--now has to be before dusk, which is at {clock.format(today.sun.dusk)}",
    }
  }

  Now { time, site: site_named(@site, "--at", today, all_sites) }
}

fn Replan.bad_time(self) -> BadOption {
  BadOption { message: "--now should be a time such as 09:30, 21:30 or 9:30 PM, not \"{@time}\"" }
}

// Has the day end at the site that --finish names.
fn set_finish(name: Str, edit today: Day, all_sites: [Site]) {
  claim if succeeds {
    today.finish is some(finish) and today.sites[finish.site].key() == sites.key_of(name)
  }

  site = site_named(name, "--finish", today, all_sites)
  today.finish_at(site) catch obstacle {
    last_minutes = "the last {shortest_stay} minutes before dusk, at {clock.format(today.sun.dusk)}"
    reason = match obstacle {
      :closed_at_dusk => "which isn't open for {last_minutes}"
      :no_drive => "as there's no drive to it from where you are"
      :too_far(drive) => "as a drive of {drive} min wouldn't leave {last_minutes}"
    }

    fail BadOption { message: "--finish can't be {today.sites[site].name}, {reason}" }
  }
}

// The position among the day's sites of the one that an option names.
fn site_named(name: Str, option: Str, today: Day, all_sites: [Site]) -> Size {
  key = sites.key_of(name)
  if today.sites.find_where(site => site.key() == key) is some(site) { return site }

  closed = all_sites.first_where(site => site.key() == key)
    else fail BadOption { message: "{option} should be a site in sites.csv, not \"{name}\"" }
  reason = if closed.nesting.covers(today.date) { "to protect nesting birds" } else { "all day" }
  fail BadOption { message: "{option} can't be {closed.name}, which is closed {reason}" }
}
