// Runs the real main on a simulated machine, for the tests in end_to_end/, which has a file for
// each topic.
import server/scenarios { CommandResult, run_command, write_file }

// A birder's folder, as the rows of each file below its headings. A file that's none is missing.
pub data Folder {
  sites: Text,
  checklists: Text,
  drives: Text = "",
  suns: Text = "2027-05-15,05:40,20:35\n",
  tides: Text? = none,
  today: Text? = none,
  checklist_headings: Text = "site,date,time,minutes,species",
}

// A folder with a little of everything. The island is closed on 15 May, but not on 30 April.
pub const coast = Folder {
  sites: """
    Marsh,00:00-09:00; 17:00-dusk,no,
    Tern Island,always,May 1 to Jul 31,
    Flats,sunrise-dusk,,low

    """,
  checklists: """
    Marsh,2026-05-10,03:00,20,Sora; Barred Owl
    Marsh,2026-05-10,06:00,40,Sora; Marsh Wren; Mallard
    Tern Island,2026-04-28,07:00,40,Least Tern; Piping Plover; Mallard; Willet
    Flats,2026-05-12,11:00 AM,60,Dunlin; Mallard; peep sp.

    """,
  drives: "Marsh,Tern Island,2\nTern Island,Flats,2\nMarsh,Flats,25\n",
  suns: "2027-05-15,05:45,20:35\n2027-04-30,06:00,20:15\n",
  tides: "2027-05-15,12:00,low\n2027-04-30,12:00,low\n",
}

// Runs main with these arguments, on a new machine that has just this folder, as `day`.
pub fn Folder.run(self, arguments: Str) -> CommandResult {
  var result = CommandResult {}
  scenarios.run(main, autostart: false, () => {
    write_file("day/sites.csv", "site,hours,nesting,tide\n{@sites}")
    write_file("day/checklists.csv", "{@checklist_headings}\n{@checklists}")
    write_file("day/drives.csv", "from,to,minutes\n{@drives}")
    write_file("day/sun.csv", "date,sunrise,dusk\n{@suns}")
    if @tides is some(rows) { write_file("day/tides.csv", "date,time,tide\n{rows}") }
    if @today is some(rows) {
      write_file("day/today.csv", "site,time,minutes,species\n{rows}")
    }

    result = run_command(arguments)
  })

  result
}

pub fn Folder.plan(self, options: Str = "", date: Str = "2027-05-15") -> CommandResult {
  @run("day --date {date} {options}")
}

// The whole output for the usual date and sun. `text` leaves out what's always the same: the first
// two lines, and the legend that follows the first paragraph.
pub fn printout(text: Str) -> CommandResult {
  (summary, some(rest)) = text.cut_text("\n\n") else panic("there's only a summary")
  stdout = """
    Big day: Saturday 15 May 2027
    Sunrise 05:40, dusk 20:35
    {summary}

    Each bird has the chance that this stop is where you first find it.
    A * marks one that hangs on that visit.

    {rest}

    """
  CommandResult { exit_code: 0, stdout }
}

pub fn refusal(exit_code: u8, message: Str) -> CommandResult {
  CommandResult { exit_code, stderr: "bigday: {message}\n" }
}
