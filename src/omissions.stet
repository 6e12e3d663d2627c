// Says what the plan couldn't use, so that a slip in a file doesn't quietly cost a site or a bird.
import ./checklists { SkipReason }
import ./forecast { Forecast }
import ./inputs { Inputs }
import ./page { Page }
import ./progress { Progress }
import ./route { Stop }

// A lifetime's export has hundreds of these, so only the first few are named.
const most_examples = 8

data Omission { heading: Text, items: List<Text> }

pub fn write(given: Inputs, forecast: Forecast, stops: [Stop], edit page: Page) {
  all = site_omissions(given, forecast, stops) + checklist_omissions(given.history, given.progress)
  if all.all(omission => omission.items.is_empty()) { return }

  page.line()
  page.line("Left out")
  for omission in all {
    if omission.items.is_empty() { continue }
    page.line("  {omission.heading}:")
    page.list(4, omission.items)
  }
}

fn site_omissions(given: Inputs, forecast: Forecast, stops: [Stop]) -> List<Omission> {
  today = given.today
  var nesting = List<Text>(), closed = List<Text>()
  for site in given.all_sites {
    if site.nesting.covers(today.date) {
      nesting.push(site.name)
    } else if site.hours.is_empty() {
      closed.push(site.name)
    }
  }

  origin = today.start_site() else stops.first()?.site
  var untried = List<Text>(), cut_off = List<Text>()
  for i, site in today.sites {
    if forecast.outlooks[i].checklist_count == 0 {
      if today.finish?.site != i { untried.push(site.name) }
    } else if origin is some(from) and today.roads.minutes(from, i) is none {
      cut_off.push(site.name)
    }
  }

  [
    Omission { heading: "Closed to protect nesting birds", items: nesting },
    Omission { heading: "Closed all day", items: closed },
    Omission { heading: "No checklists for this time of year", items: untried },
    Omission { heading: "No drives that join them to this route", items: cut_off },
  ]
}

fn checklist_omissions(history: checklists.History, so_far: Progress) -> List<Omission> {
  skipped = SkipReason.all.filter_map(reason => {
    history.skipped_rows.get(reason).map(count => "{count} {reason.words}")
  })

  uncounted = history.uncounted_names.union(so_far.uncounted_names)
  [
    Omission { heading: "Rows of checklists.csv", items: skipped },
    Omission { heading: "Not in sites.csv", items: examples(history.unknown_sites) },
    Omission {
      heading: "Not counted as species",
      items: examples(uncounted, preferred: so_far.uncounted_names),
    },
  ]
}

// If there isn't room for all the names, those that are `preferred` get their places first.
fn examples(names: Set<Text>, preferred: Set<Text> = Set()) -> List<Text> {
  var shown = names.keys()
  if shown.size <= most_examples { return shown }
  ranked = shown.sorted_by(name => not preferred.has(name))
  shown.retain(name => ranked[..most_examples].has(name))
  shown.push("and {names.size - most_examples} more")
  shown
}

expect examples(Set.of(List.filled_by(10, i => "{i}"))).join(" ") == "0 1 2 3 4 5 6 7 and 2 more"

expect examples(Set.of(List.filled_by(10, i => "{i}")), Set.of(["9", "2"])).join(" ")
  == "0 1 2 3 4 5 6 9 and 2 more"
