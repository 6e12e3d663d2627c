// Prints the plan.
import time
import ./clock
import ./day { Day }
import ./forecast { Forecast }
import ./page { Page }
import ./plan { Plan }
import ./prospects { Bird }
import ./route { Stop }
import ./tally { Chance, certain }
import ./tides { TideTable }
import ./timeline { Entry }

const weekdays = ["Monday", "Tuesday", "Wednesday", "Thursday", "Friday", "Saturday", "Sunday"]

// What's said of a stop is indented to here.
const detail_indent = 13

pub data Itinerary {
  today: read Day,
  tide_table: read TideTable,
  forecast: read Forecast,
  plan: read Plan,
}

pub fn Itinerary.write(self, edit page: Page) {
  hanging = List.filled_by(@plan.stops.size, i => prospects.hanging_on(@forecast, @plan.stops, i))
  @write_heading(edit page)
  page.line()
  for entry in @plan.entries {
    page.line(
      "{times(entry.span)}  {"{entry.span.minutes()}".pad_start(4)} min  {@describe(entry)}"
    )
    if entry.activity is :watch(i) { @write_details(i, hanging[i], edit page) }
  }

  page.line()
  @write_minutes(edit page)
  page.line()
  @write_hanging(hanging, edit page)
}

fn Itinerary.write_heading(self, edit page: Page) {
  date = @today.date
  month = time.month_names[date.month - 1]
  page.line("Big day: {weekdays[date.weekday() - 1]} {date.day} {month} {date.year}")
  page.line("Sunrise {clock.format(@today.sun.sunrise)}, dusk {clock.format(@today.sun.dusk)}")
  turns = @tide_table.on(date).map(turn => "{turn.stage.name} {clock.format(turn.time)}")
  if not turns.is_empty() { page.line("Tides: {turns.join(", ")}") }

  if @today.now is some(now) {
    page.line(
      "Now: {clock.format(now.time)} at {@today.sites[now.site].name}, with {@forecast.found.size} species found"
    )
  }

  total = in_tenths(tally.expected_total(@plan.tallies))
  evidence = @forecast.outlooks.sum(outlook => Int(outlook.checklist_count))
  page.line(
    "Expected: {decimal(total)} species, judging by {evidence.with_noun("checklist", "checklists")}"
  )
  page.line()
  page.line("Each bird has the chance that this stop is where you first find it.")
  page.line("A * marks one that hangs on that visit.")
}

fn Itinerary.describe(self, entry: Entry) -> Text {
  match entry.activity {
    :watch(i) => "Stop {i + 1}: {@site_name(i)}"
    :wait => "Wait"
    :drive(i) => {
      names = @plan.passed[i].map(site => @today.sites[site].name)
      "Drive to {@site_name(i)}" + if names.is_empty() { "" } else { " via {names.join(", ")}" }
    }
  }
}

fn Itinerary.write_details(self, i: Size, hanging: [Bird], edit page: Page) {
  // The gain is the difference of rounded totals, so that the printed gains add up.
  before = @tenths_after(i)
  after = @tenths_after(i + 1)
  var facts: List<Text> = ["+{decimal(after - before)} species", "{decimal(after)} so far"]
  if @tide_at(@plan.stops[i]) is some(tide) { facts.push(tide) }
  page.list(detail_indent, facts)
  page.list(detail_indent, prospects.targets_at(@plan.tallies, i).map(bird => {
    mark = if hanging.any(other => other.species == bird.species) { "*" } else { "" }
    "{mark}{@with_chance(bird)}"
  }))
}

fn Itinerary.tenths_after(self, stop_count: Size) -> Int {
  var total = tally.expected_at_start(@plan.tallies)
  for i in 0..stop_count { total += tally.expected_at(@plan.tallies, i) }
  in_tenths(total)
}

// The tide at each end of the visit, and each high and low between them.
fn Itinerary.tide_at(self, stop: Stop) -> Text? {
  if @today.sites[stop.site].usual_tide is none { return none }
  var stages = List<tides.Stage>()
  for time in stop.watch.start..=stop.watch.end {
    stage = tides.nearest_stage(try @tide_table.phase(@today.date, time))
    if stage is :low | :high or time == stop.watch.start or time == stop.watch.end {
      stages.push(stage)
    }
  }

  stages.dedup()
  "tide {stages.map(stage => stage.name).join(" to ")}"
}

fn Itinerary.write_minutes(self, edit page: Page) {
  var watching = 0, driving = 0, waiting = 0
  for entry in @plan.entries {
    match entry.activity {
      :watch(_) => watching += entry.span.minutes()
      :drive(_) => driving += entry.span.minutes()
      :wait => waiting += entry.span.minutes()
    }
  }

  total = @today.sun.dusk - @today.start_time()
  start = if @today.now is some(now) { clock.format(now.time) } else { "midnight" }
  page.line(
    "Minutes: {watching} watching + {driving} driving + {waiting} waiting = {total}, {start} to dusk"
  )
}

fn Itinerary.write_hanging(self, hanging: [List<Bird>], edit page: Page) {
  if hanging.all(birds => birds.is_empty()) {
    return page.line("No species hangs on a single visit.")
  }

  page.line("Species that hang on a single visit, with their chance for the whole day")
  for i, birds in hanging {
    if birds.is_empty() { continue }
    page.line("  Stop {i + 1}: {@site_name(i)}, {times(@plan.stops[i].watch)}")
    page.list(4, birds.map(bird => @with_chance(bird)))
  }
}

// There's no list of real species, so a slip in today.csv would quietly count as another bird.
pub fn write_new_species(names: [Text], edit page: Page) {
  if names.is_empty() { return }
  page.line()
  page.line("New today (check the spelling)")
  page.list(2, names)
}

fn Itinerary.site_name(self, stop: Size) -> Str { @today.sites[@plan.stops[stop].site].name }

fn Itinerary.with_chance(self, bird: Bird) -> Text {
  "{@forecast.species[bird.species]} {percent(bird.chance)}"
}

// No bird is a sure thing, so this never rounds up to 100%.
fn percent(chance: Chance) -> Text {
  rounded = (chance * 100 + certain / 2) / certain
  if rounded == 100 { ">99%" } else { "{rounded}%" }
}

fn in_tenths(millionths: Int) -> Int { (millionths * 10 + certain / 2) / certain }

fn decimal(tenths: Int) -> Text { "{tenths / 10}.{tenths % 10}" }

fn times(span: clock.Span) -> Text { "{clock.format(span.start)}-{clock.format(span.end)}" }
