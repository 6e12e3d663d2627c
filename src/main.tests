// These tests run the real main on a simulated machine.
import server/scenarios { CommandResult, run_command, write_file }

const sites_csv = """
  site,hours,nesting,tide
  Marsh,00:00-09:00; 17:00-dusk,no,
  Tern Island,always,May 1 to Jul 31,
  Flats,sunrise-dusk,,low
  """
const checklists_csv = """
  site,date,time,minutes,species
  Marsh,2026-05-10,03:00,20,Sora; Barred Owl
  Marsh,2026-05-10,06:00,40,Sora; Marsh Wren; Mallard
  Tern Island,2026-04-28,07:00,40,Least Tern; Piping Plover; Mallard; Willet
  Flats,2026-05-12,11:00 AM,60,Dunlin; Mallard; peep sp.
  """
const drives_csv = "from,to,minutes\nMarsh,Tern Island,2\nTern Island,Flats,2\nMarsh,Flats,25\n"
const sun_csv = "date,sunrise,dusk\n2027-05-15,05:45,20:35\n2027-04-30,06:00,20:15\n"
const tides_csv = "date,time,tide\n2027-05-15,12:00,low\n2027-04-30,12:00,low\n"

fn with_tool(scene: fn()) {
  scenarios.run(
    main,
    autostart: false,
    files: [
      ("in/sites.csv", sites_csv),
      ("in/checklists.csv", checklists_csv),
      ("in/drives.csv", drives_csv),
      ("in/sun.csv", sun_csv),
      ("in/tides.csv", tides_csv),
    ],
    scene,
  )
}

fn plan_for(date: Str) -> CommandResult { run_command("in --date {date} --effort 1") }

fn refusal(exit_code: u8, message: Str) -> CommandResult {
  CommandResult { exit_code, stderr: "bigday: {message}\n" }
}

test "the best site is used until the day that its nesting closure begins" with scenarios {
  with_tool(() => {
    expect plan_for("2027-04-30").stdout.contains(": Tern Island\n")

    closed = plan_for("2027-05-15")
    expect closed.exit_code == 0 and closed.stderr == ""
    expect closed.stdout.contains("25 min  Drive to Flats\n")
    (itinerary, _) = closed.stdout.cut_text("Left out")
    expect not itinerary.contains("Tern") and not itinerary.contains("Plover")
  })
}

test "says what was left out, and why" with scenarios {
  with_tool(() => {
    write_file("in/sites.csv", sites_csv + "\nQuarry,closed\nBridge,always\nFar Pond,always\n")
    write_file(
      "in/checklists.csv",
      checklists_csv + """

        Far Pond,2026-05-10,07:00,20,Mallard
        Mrash,2026-05-10,07:00,20,Mallard
        Marsh,2026-01-10,07:00,20,Snow Goose
        """,
    )
    expect plan_for("2027-05-15").stdout.cut_text("Left out\n").1 == """
        Closed to protect nesting birds:
          Tern Island
        Closed all day:
          Quarry
        No checklists for this time of year:
          Bridge
        No drives that join them to this route:
          Far Pond
        Rows of checklists.csv:
          1 from another time of year, 1 at a site that isn't in sites.csv
        Not in sites.csv:
          Mrash
        Not counted as species:
          peep sp.

      """
  })
}

test "with no checklists, the day is empty and the reason is given" with scenarios {
  with_tool(() => {
    write_file("in/checklists.csv", "site,date,time,minutes,species\n")
    printed = plan_for("2027-05-15").stdout
    expect printed.contains("\n\n00:00-20:35  1235 min  Wait\n\n")
    expect printed.ends_with("No checklists for this time of year:\n    Marsh, Flats\n")
  })
}

test "a site that opens at sunrise waits for the big day's own sunrise" with scenarios {
  with_tool(() => {
    write_file("in/sites.csv", "site,hours,nesting,tide\nFlats,sunrise-12:00,,low\n")
    write_file("in/drives.csv", "from,to,minutes\n")
    write_file(
      "in/checklists.csv",
      "site,date,time,minutes,species\nFlats,2026-05-12,06:00,60,Dunlin\n",
    )
    expect plan_for("2027-04-30").stdout.contains("06:00-12:00   360 min  Stop 1: Flats\n")

    printed = plan_for("2027-05-15").stdout
    expect printed.contains("05:45-12:00   375 min  Stop 1: Flats\n")
    expect printed.contains("tide high to low\n") and not printed.contains("Left out")
  })
}

test "the same files give the same plan" with scenarios {
  with_tool(() => { expect plan_for("2027-05-15") == plan_for("2027-05-15") })
}

test "--season chooses which checklists count" with scenarios {
  with_tool(() => {
    expect run_command("in --date 2027-05-15 --effort 1 --season 3").stdout
      .contains("by 1 checklist\n")
  })
}

test "a mistake in a file is reported, and nothing is planned" with scenarios {
  with_tool(() => {
    expect plan_for("2027-05-16") == refusal(1, "sun.csv has no row for 2027-05-16")
    write_file("in/tides.csv", "date,time,tide\n")
    expect plan_for("2027-05-15")
      == refusal(1, "Flats is tidal, so tides.csv needs the tides for 2027-05-15")
    write_file("in/drives.csv", drives_csv + "Marsh,Tern Isle,5\n")
    expect plan_for("2027-05-15")
      == refusal(1, "drives.csv, line 5: to should be a site in sites.csv, not \"Tern Isle\"")
  })
}

test "two birds never come to more than two species, however they're listed" with scenarios {
  with_tool(() => {
    listing = "site,date,time,minutes,species\nMarsh,2026-05-10,06:00,30,Sora; Mallard\n"
    write_file(
      "in/checklists.csv",
      listing + """
        Marsh,2026-05-11,06:00,30,"Sora, Mallard"
        Marsh,2026-05-12,06:00,30,"Mallard, Sora"
        """,
    )
    expect plan_for("2027-05-15") == refusal(
      1,
      "checklists.csv, line 3: species should be names with ; between them, and any count or remark in (parentheses) after the whole name, not \"Sora, Mallard\"",
    )

    write_file("in/checklists.csv", listing + "Marsh,2026-05-11,06:00,30,Mallard, Sora\n")
    expect plan_for("2027-05-15").stderr.contains("(put ; between species")

    write_file(
      "in/checklists.csv",
      listing + "Marsh,2026-05-11,06:00,30,Mallard (one; two); Sora\n",
    )
    expect plan_for("2027-05-15").stdout.contains("Expected: 1.9 species")
  })
}

test "an inland day needs no tides.csv" with scenarios {
  with_tool(() => {
    write_file("inland/sites.csv", sites_csv.replace("low", ""))
    write_file("inland/checklists.csv", checklists_csv)
    write_file("inland/drives.csv", drives_csv)
    write_file("inland/sun.csv", sun_csv)
    expect run_command("inland --date 2027-05-15 --effort 1").stdout.contains("Dunlin")
  })
}

test "a wrong command line or a missing file exits with 2" with scenarios {
  with_tool(() => {
    expect run_command("out --date 2027-05-15")
      == refusal(2, "\"out/sun.csv\": no such file or folder")
    expect run_command(
      each("in", "in --date 2027-02-30", "in --date 2027-05-15 --effort 0")
    ).exit_code == 2
    expect run_command("--help").stdout.contains("usage")
  })
}
