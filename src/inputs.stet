// Reads the birder's folder.
import io
import ./checklists { History, Season }
import ./day { Day }
import ./progress { Progress }
import ./requests { Request }
import ./roads
import ./sheet
import ./sites { Site }
import ./sun { SunTable }
import ./tides { TideTable }

pub data Inputs {
  today: Day,
  all_sites: List<Site>,
  suns: SunTable,
  tide_table: TideTable,
  history: History,
  progress: Progress,
}

// Something that's wrong in a file, or missing from it.
pub data BadInput { message: Text }

pub fn read_folder(folder: Path, season: Season, request: Request) -> Inputs {
  claim if succeeds and request.finish is some(name) {
    result.today.finish is some(end) and result.today.sites[end.site].key() == sites.key_of(name)
  }

  date = season.big_day
  suns = parse_file(folder, "sun.csv", text => sun.parse(text))
  todays_sun = suns.on(date) else fail BadInput { message: "sun.csv has no row for {date}" }
  all_sites = parse_file(folder, "sites.csv", text => sites.parse(text, todays_sun))
  drives = parse_file(folder, "drives.csv", text => roads.parse(text, all_sites))
  var today = Day(date, todays_sun, all_sites, drives)
  request.apply_to(edit today, all_sites)

  tide_table = parse_file(
    folder,
    "tides.csv",
    text => tides.parse(text),
  ) catch io.Error { reason: :missing, .. } {
    TideTable.empty()
  }

  if tide_table.on(date).is_empty()
      and today.sites.first_where(site => site.usual_tide is not none) is some(tidal) {
    fail BadInput { message: "{tidal.name} is tidal, so tides.csv needs the tides for {date}" }
  }

  history = parse_file(folder, "checklists.csv", text => checklists.parse(text, all_sites, season))
  so_far = read_progress(folder, today, all_sites, history)
  Inputs { today, all_sites, suns, tide_table, history, progress: so_far }
}

// Only a replan reads today.csv.
fn read_progress(folder: Path, today: Day, all_sites: [Site], history: History) -> Progress {
  now = today.now else return Progress {}
  parse_file(
    folder,
    "today.csv",
    text => progress.parse(text, all_sites, history, now.time),
  ) catch io.Error { reason: :missing, .. } {
    Progress {}
  }
}

fn parse_file<T: Owned>(folder: Path, name: Str, parse: fn(Str) -> T fails sheet.Mistake) -> T {
  text = io.read_text("{folder}/{name}")
  parse(text) catch mistake {
    fail BadInput { message: "{name}, line {mistake.line}: {mistake.message}" }
  }
}
