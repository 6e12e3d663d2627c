// bigday FOLDER --date DATE [--now TIME --at SITE] [--finish SITE]
import cli
import io
import system
import time
import ./checklists { Season }
import ./forecast { Forecast }
import ./inputs { Inputs }
import ./itinerary { Itinerary }
import ./omissions
import ./page { Page }
import ./plan { Plan }
import ./requests { Replan, Request }

// Plans one day's birding, from midnight to dusk, to find the most species. FOLDER has sites.csv,
// checklists.csv, drives.csv and sun.csv, and tides.csv if any site is tidal. A replan also reads
// today.csv, with your visits and birds so far.
data Options {
  folder: cli.File,
  date: time.Date,          // the big day, such as 2027-05-15
  season: SeasonDays = 21,  // use checklists within this many days of that date, in any year
  effort: Effort = 10,      // how long to search
  now: Text?,               // replan the rest of the day from this time, such as 09:30
  at: Text?,                // the site that you're at then
  finish: Text?,            // end the day with a stop at this site
} where (now is none) == (at is none), "a replan needs both --now and --at"

Options is cli.Cli {
  folder as "FOLDER",
  date as "--date DATE",
  season as "--season DAYS",
  now as "--now TIME",
  at as "--at SITE",
  finish as "--finish SITE"
}

type SeasonDays = Int where 0 <= it <= 366
type Effort = Int where 1 <= it <= 1000

fn Options.request(self) -> Request { Request { replan: @replan(), finish: @finish } }

fn Options.replan(self) -> Replan? { Replan { time: try @now, site: try @at } }

fn report(given: Inputs, effort: Effort) -> Text {
  forecast = Forecast(given.today, given.history, given.suns, given.tide_table, given.progress)
  plan = Plan(given.today, forecast, effort)
  var page = Page()
  Itinerary { today: given.today, tide_table: given.tide_table, forecast, plan }.write(edit page)
  itinerary.write_new_species(given.progress.new_species, edit page)
  omissions.write(given, forecast, plan.stops, edit page)
  page.text
}

fn main() -> u8 {
  options = cli.read<Options>("bigday") catch e { return cli.report(e) }
  season = Season { big_day: options.date, days: options.season }
  folder = options.folder.path()
  given = inputs.read_folder(folder, season, options.request()) catch e {
    return match e {
      inputs.BadInput(bad) => io.report(1, "bigday: {system.unquoted_line(bad.message)}")
      requests.BadOption(bad) => io.report(2, "bigday: {system.unquoted_line(bad.message)}")
      io.Error(reason) => io.report(2, "bigday: {reason}")
    }
  }

  text = report(given, options.effort)
  io.with_stdout(add => add(text)) catch e { return io.report(3, "bigday: output was lost: {e}") }
  0
}
