// Checks the time and the site that a replan is asked for.
import unicode
import ./clock
import ./day { Day, Now }
import ./sites { Site }

// The values of --now and --at, as they were typed.
pub data Request { time: Text, site: Text }

pub data BadOption { message: Text }

pub fn Request.now_on(self, today: Day, all_sites: [Site]) -> Now {
  claim if succeeds {
    result.time < today.sun.dusk
      and result.site < today.sites.size
      and today.sites[result.site].key() == sites.key_of(@site)
  }

  written = unicode.trim(@time)
  time = clock.parse(written) else fail @bad_time()
  if clock.has_bare_hour(written) { fail @bad_time() }
  if time >= today.sun.dusk {
    fail BadOption {
      message: "--now has to be before dusk, which is at {clock.format(today.sun.dusk)}",
    }
  }

  key = sites.key_of(@site)
  if today.sites.find_where(site => site.key() == key) is some(site) { return Now { time, site } }

  closed = all_sites.first_where(site => site.key() == key)
    else fail BadOption { message: "--at should be a site in sites.csv, not \"{@site}\"" }
  reason = if closed.nesting.covers(today.date) { "to protect nesting birds" } else { "all day" }
  fail BadOption { message: "--at can't be {closed.name}, which is closed {reason}" }
}

fn Request.bad_time(self) -> BadOption {
  BadOption { message: "--now should be a time such as 09:30, 21:30 or 9:30 PM, not \"{@time}\"" }
}
