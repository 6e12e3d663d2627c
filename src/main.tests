// These tests run the real main on a simulated machine.
import server/scenarios { CommandResult, run_command, write_file }
import ./helpers { yearly }

// A birder's folder, as the rows of each file below its headings. A file that's none is missing.
pub data Folder {
  sites: Text,
  checklists: Text,
  drives: Text = "",
  suns: Text = "2027-05-15,05:40,20:35\n",
  tides: Text? = none,
  today: Text? = none,
}

// A folder with a little of everything. The island is closed on 15 May, but not on 30 April.
pub const coast = Folder {
  sites: """
    Marsh,00:00-09:00; 17:00-dusk,no,
    Tern Island,always,May 1 to Jul 31,
    Flats,sunrise-dusk,,low

    """,
  checklists: """
    Marsh,2026-05-10,03:00,20,Sora; Barred Owl
    Marsh,2026-05-10,06:00,40,Sora; Marsh Wren; Mallard
    Tern Island,2026-04-28,07:00,40,Least Tern; Piping Plover; Mallard; Willet
    Flats,2026-05-12,11:00 AM,60,Dunlin; Mallard; peep sp.

    """,
  drives: "Marsh,Tern Island,2\nTern Island,Flats,2\nMarsh,Flats,25\n",
  suns: "2027-05-15,05:45,20:35\n2027-04-30,06:00,20:15\n",
  tides: "2027-05-15,12:00,low\n2027-04-30,12:00,low\n",
}

// Runs main with these arguments, on a new machine that has just this folder, as `day`.
pub fn Folder.run(self, arguments: Str) -> CommandResult {
  var result = CommandResult {}
  scenarios.run(main, autostart: false, () => {
    write_file("day/sites.csv", "site,hours,nesting,tide\n{@sites}")
    write_file("day/checklists.csv", "site,date,time,minutes,species\n{@checklists}")
    write_file("day/drives.csv", "from,to,minutes\n{@drives}")
    write_file("day/sun.csv", "date,sunrise,dusk\n{@suns}")
    if @tides is some(rows) { write_file("day/tides.csv", "date,time,tide\n{rows}") }
    if @today is some(rows) {
      write_file("day/today.csv", "site,time,minutes,species\n{rows}")
    }

    result = run_command(arguments)
  })

  result
}

pub fn Folder.plan(self, options: Str = "", date: Str = "2027-05-15") -> CommandResult {
  @run("day --date {date} {options}")
}

// The whole output for the usual date and sun. `text` leaves out what's always the same: the first
// two lines, and the legend that follows the first paragraph.
pub fn printout(text: Str) -> CommandResult {
  (summary, some(rest)) = text.cut_text("\n\n") else panic("there's only a summary")
  stdout = """
    Big day: Saturday 15 May 2027
    Sunrise 05:40, dusk 20:35
    {summary}

    Each bird has the chance that this stop is where you first find it.
    A * marks one that hangs on that visit.

    {rest}

    """
  CommandResult { exit_code: 0, stdout }
}

pub fn refusal(exit_code: u8, message: Str) -> CommandResult {
  CommandResult { exit_code, stderr: "bigday: {message}\n" }
}

const sites_csv = """
  site,hours,nesting,tide
  Marsh,00:00-09:00; 17:00-dusk,no,
  Tern Island,always,May 1 to Jul 31,
  Flats,sunrise-dusk,,low
  """
const checklists_csv = """
  site,date,time,minutes,species
  Marsh,2026-05-10,03:00,20,Sora; Barred Owl
  Marsh,2026-05-10,06:00,40,Sora; Marsh Wren; Mallard
  Tern Island,2026-04-28,07:00,40,Least Tern; Piping Plover; Mallard; Willet
  Flats,2026-05-12,11:00 AM,60,Dunlin; Mallard; peep sp.
  """
const drives_csv = "from,to,minutes\nMarsh,Tern Island,2\nTern Island,Flats,2\nMarsh,Flats,25\n"
const sun_csv = "date,sunrise,dusk\n2027-05-15,05:45,20:35\n2027-04-30,06:00,20:15\n"
const tides_csv = "date,time,tide\n2027-05-15,12:00,low\n2027-04-30,12:00,low\n"

fn with_tool(scene: fn()) {
  scenarios.run(
    main,
    autostart: false,
    files: [
      ("in/sites.csv", sites_csv),
      ("in/checklists.csv", checklists_csv),
      ("in/drives.csv", drives_csv),
      ("in/sun.csv", sun_csv),
      ("in/tides.csv", tides_csv),
    ],
    scene,
  )
}

fn plan_for(date: Str) -> CommandResult { run_command("in --date {date} --effort 1") }

test "says what was left out, and why" with scenarios {
  with_tool(() => {
    write_file("in/sites.csv", sites_csv + "\nQuarry,closed\nBridge,always\nFar Pond,always\n")
    write_file(
      "in/checklists.csv",
      checklists_csv + """

        Far Pond,2026-05-10,07:00,20,Mallard
        Mrash,2026-05-10,07:00,20,Mallard
        Marsh,2026-01-10,07:00,20,Snow Goose
        """,
    )
    expect plan_for("2027-05-15").stdout.cut_text("Left out\n").1 == """
        Closed to protect nesting birds:
          Tern Island
        Closed all day:
          Quarry
        No checklists for this time of year:
          Bridge
        No drives that join them to this route:
          Far Pond
        Rows of checklists.csv:
          1 from another time of year, 1 at a site that isn't in sites.csv
        Not in sites.csv:
          Mrash
        Not counted as species:
          peep sp.

      """
  })
}

test "with no checklists, the day is empty and the reason is given" with scenarios {
  with_tool(() => {
    write_file("in/checklists.csv", "site,date,time,minutes,species\n")
    printed = plan_for("2027-05-15").stdout
    expect printed.contains("\n\n00:00-20:35  1235 min  Wait\n\n")
    expect printed.ends_with("No checklists for this time of year:\n    Marsh, Flats\n")
  })
}

test "the same files give the same plan" with scenarios {
  with_tool(() => { expect plan_for("2027-05-15") == plan_for("2027-05-15") })
}

test "--season chooses which checklists count" with scenarios {
  with_tool(() => {
    expect run_command("in --date 2027-05-15 --effort 1 --season 3").stdout
      .contains("by 1 checklist\n")
  })
}

test "a mistake in a file is reported, and nothing is planned" with scenarios {
  with_tool(() => {
    expect plan_for("2027-05-16") == refusal(1, "sun.csv has no row for 2027-05-16")
    write_file("in/tides.csv", "date,time,tide\n")
    expect plan_for("2027-05-15")
      == refusal(1, "Flats is tidal, so tides.csv needs the tides for 2027-05-15")
    write_file("in/drives.csv", drives_csv + "Marsh,Tern Isle,5\n")
    expect plan_for("2027-05-15")
      == refusal(1, "drives.csv, line 5: to should be a site in sites.csv, not \"Tern Isle\"")
  })
}

test "an inland day needs no tides.csv" with scenarios {
  with_tool(() => {
    write_file("inland/sites.csv", sites_csv.replace("low", ""))
    write_file("inland/checklists.csv", checklists_csv)
    write_file("inland/drives.csv", drives_csv)
    write_file("inland/sun.csv", sun_csv)
    expect run_command("inland --date 2027-05-15 --effort 1").stdout.contains("Dunlin")
  })
}

test "a wrong command line or a missing file exits with 2" with scenarios {
  with_tool(() => {
    expect run_command("out --date 2027-05-15")
      == refusal(2, "\"out/sun.csv\": no such file or folder")
    expect run_command(
      each("in", "in --date 2027-02-30", "in --date 2027-05-15 --effort 0")
    ).exit_code == 2
    expect run_command("--help").stdout.contains("usage")
  })
}

// Plans 15 May 2027 from these rows of each file. Sunrise is at 05:40, and dusk at 20:35.
fn plan_from(
  site_rows: Str,
  checklist_rows: Str,
  drive_rows: Str = "",
  sun_rows: Str = "",
  options: Str = "",
) -> CommandResult {
  write_file("day/sites.csv", "site,hours,nesting,tide\n{site_rows}")
  write_file("day/checklists.csv", "site,date,time,minutes,species\n{checklist_rows}")
  write_file("day/drives.csv", "from,to,minutes\n{drive_rows}")
  write_file("day/sun.csv", "date,sunrise,dusk\n{sun_rows}2027-05-15,05:40,20:35\n")
  run_command("day --date 2027-05-15 {options}")
}

fn success(stdout: Str) -> CommandResult { CommandResult { exit_code: 0, stdout } }

// Replans from a lake with dawn birds. Five hours away is a row of ponds, with evening birds.
fn replan_lake_and_ponds(pond_hours: [Text], pond_birds: [Text], lake_birds: Str) -> CommandResult {
  var site_rows = "Lake,always\n", drive_rows = "Lake,Pond 1,300\n"
  var checklist_rows = yearly(3, "Lake", "06:00", lake_birds)
  for i, hours in pond_hours {
    site_rows.add("Pond {i + 1},{hours}\n")
    if i > 0 { drive_rows.add("Pond {i},Pond {i + 1},5\n") }
    checklist_rows.add(yearly(3, "Pond {i + 1}", "17:00", pond_birds[i]))
  }

  plan_from(site_rows, checklist_rows, drive_rows, options: "--now 10:00 --at Lake")
}

test "a replan finds the ponds that are a long drive away, without being told to end there"
    with scenarios {
  (pond_count, birds_each, lake_count, least) = each((8, 1, 10, 10.8), (12, 2, 20, 23.7))
  with_tool(() => {
    printed = replan_lake_and_ponds(
      List.filled(pond_count, "always"),
      List.filled_by(pond_count, pond => helpers.birds_from(100 + birds_each * pond, birds_each)),
      helpers.birds_from(0, lake_count),
    ).stdout
    total = (printed.cut_text("Expected: ").1 else "").cut(' ').0.to_float() else panic("no total")
    expect total >= least
  })
}

test "a replan leaves the lake in time for ponds that each open for a few minutes" with scenarios {
  with_tool(() => {
    planned = replan_lake_and_ponds(
      [
        "17:35-17:40", "17:45-17:55", "18:00-18:10", "18:15-18:25", "18:30-18:40", "18:45-18:55",
        "19:00-19:10", "19:15-19:25",
      ],
      [
        "Sora", "Green Heron", "Killdeer", "Marsh Wren", "Wood Duck", "Least Bittern",
        "Virginia Rail", "Swamp Sparrow",
      ],
      "Common Loon; Osprey; Mallard; Gadwall; Bufflehead; Redhead; Canvasback; Black Tern; Bald Eagle; Purple Martin",
    )
    expect planned == success("""
      Big day: Saturday 15 May 2027
      Sunrise 05:40, dusk 20:35
      Now: 10:00 at Lake, with 0 species found
      Expected: 10.1 species, judging by 27 checklists

      Each bird has the chance that this stop is where you first find it.
      A * marks one that hangs on that visit.

      10:00-12:35   155 min  Stop 1: Lake
                   +6.1 species, 6.1 so far
                   *Common Loon 61%, *Osprey 61%, *Mallard 61%, *Gadwall 61%,
                   *Bufflehead 61%, *Redhead 61%, *Canvasback 61%, *Black Tern 61%,
                   *Bald Eagle 61%, *Purple Martin 61%
      12:35-17:35   300 min  Drive to Pond 1
      17:35-17:40     5 min  Stop 2: Pond 1
                   +0.5 species, 6.6 so far
                   *Sora 49%
      17:40-17:45     5 min  Drive to Pond 2
      17:45-17:55    10 min  Stop 3: Pond 2
                   +0.6 species, 7.2 so far
                   *Green Heron 64%
      17:55-18:00     5 min  Drive to Pond 3
      18:00-18:10    10 min  Stop 4: Pond 3
                   +0.6 species, 7.8 so far
                   *Killdeer 61%
      18:10-18:15     5 min  Drive to Pond 4
      18:15-18:25    10 min  Stop 5: Pond 4
                   +0.6 species, 8.4 so far
                   *Marsh Wren 57%
      18:25-18:30     5 min  Drive to Pond 5
      18:30-18:40    10 min  Stop 6: Pond 5
                   +0.5 species, 8.9 so far
                   *Wood Duck 52%
      18:40-18:45     5 min  Drive to Pond 6
      18:45-18:55    10 min  Stop 7: Pond 6
                   +0.5 species, 9.4 so far
                   *Least Bittern 46%
      18:55-19:00     5 min  Drive to Pond 7
      19:00-19:10    10 min  Stop 8: Pond 7
                   +0.4 species, 9.8 so far
                   *Virginia Rail 40%
      19:10-19:15     5 min  Drive to Pond 8
      19:15-19:25    10 min  Stop 9: Pond 8
                   +0.3 species, 10.1 so far
                   *Swamp Sparrow 32%
      19:25-20:35    70 min  Wait

      Minutes: 230 watching + 335 driving + 70 waiting = 635, 10:00 to dusk

      Species that hang on a single visit, with their chance for the whole day
        Stop 1: Lake, 10:00-12:35
          Common Loon 61%, Osprey 61%, Mallard 61%, Gadwall 61%, Bufflehead 61%,
          Redhead 61%, Canvasback 61%, Black Tern 61%, Bald Eagle 61%,
          Purple Martin 61%
        Stop 2: Pond 1, 17:35-17:40
          Sora 49%
        Stop 3: Pond 2, 17:45-17:55
          Green Heron 64%
        Stop 4: Pond 3, 18:00-18:10
          Killdeer 61%
        Stop 5: Pond 4, 18:15-18:25
          Marsh Wren 57%
        Stop 6: Pond 5, 18:30-18:40
          Wood Duck 52%
        Stop 7: Pond 6, 18:45-18:55
          Least Bittern 46%
        Stop 8: Pond 7, 19:00-19:10
          Virginia Rail 40%
        Stop 9: Pond 8, 19:15-19:25
          Swamp Sparrow 32%

      """)
  })
}
