// Planning the rest of the day with --now and --at.
import server/scenarios
import /src/main { Folder, printout, refusal }

test "a replan drives from where I am, round a nesting closure, to what I can reach"
    with scenarios {
  folder = Folder {
    sites: "Park,13:00-17:00\nSpit,always,Apr 1 to Aug 31\nFarm,always\nPoint,09:00-12:00\nIsland,always\n",
    checklists: "Point,2026-05-15,11:00,60,Common Loon\n"
      + "Island,2026-05-15,11:00,60,Razorbill; Atlantic Puffin; Arctic Tern\n",
    drives: "Park,Spit,5\nSpit,Point,5\nPark,Farm,20\nFarm,Point,25\n",
  }

  expect folder.plan("--now 10:15 --at park") == printout("""
    Now: 10:15 at Park, with 0 species found
    Expected: 0.7 species, judging by 2 checklists

    10:15-11:00    45 min  Drive to Point via Farm
    11:00-12:00    60 min  Stop 1: Point
                 +0.7 species, 0.7 so far
                 *Common Loon 66%
    12:00-20:35   515 min  Wait

    Minutes: 60 watching + 45 driving + 515 waiting = 620, 10:15 to dusk

    Species that hang on a single visit, with their chance for the whole day
      Stop 1: Point, 11:00-12:00
        Common Loon 66%

    Left out
      Closed to protect nesting birds:
        Spit
      No checklists for this time of year:
        Park, Farm
      No drives that join them to this route:
        Island
    """)
}

// No open site has a drive to the marsh.
pub const cut_off_marsh = Folder {
  sites: "Marsh,07:00-09:30\nSpit,always,Apr 1 to Aug 31\nQuarry,closed\nIsland,always\n",
  checklists: "Marsh,2026-05-15,08:00,60,Sora\nIsland,2026-05-15,11:00,60,Razorbill\n",
  drives: "Marsh,Spit,5\n",
}

test "a replan with no stop is one wait, and still says what I can't reach" with scenarios {
  time = each("20:34", "8:34PM", "'8:34 pm'", "' 20:34 '")
  printed = cut_off_marsh.plan("--at Marsh --now {time}").stdout
  expect printed.contains("\n\n20:34-20:35     1 min  Wait\n\n")
  expect printed.contains(" + 1 waiting = 1, 20:34 to dusk\n")
  expect printed.ends_with("  No drives that join them to this route:\n    Island\n")
  expect cut_off_marsh.plan("--at Marsh --now 00:00").stdout.contains(" = 1235, 00:00 to dusk\n")
}

test "a replan needs a plain time before dusk" with scenarios {
  expect cut_off_marsh.plan("--at Marsh --now {each("20:35", "24:00", "9:00pm")}")
    == refusal(2, "--now has to be before dusk, which is at 20:35")
  time = each("9:30", "0:05", "930", "sunrise")
  expect cut_off_marsh.plan("--at Marsh --now {time}")
    == refusal(2, "--now should be a time such as 09:30, 21:30 or 9:30 PM, not \"{time}\"")
}

test "a replan needs a site that I may be at" with scenarios {
  expect cut_off_marsh.plan("--now 09:30 --at Mrash")
    == refusal(2, "--at should be a site in sites.csv, not \"Mrash\"")
  expect cut_off_marsh.plan("--now 09:30 --at Spit")
    == refusal(2, "--at can't be Spit, which is closed to protect nesting birds")
  expect cut_off_marsh.plan("--now 09:30 --at quarry")
    == refusal(2, "--at can't be Quarry, which is closed all day")
}

test "--now and --at go together" with scenarios {
  refused = cut_off_marsh.plan(each("--now 09:30", "--at Marsh"))
  expect refused.exit_code == 2 and refused.stdout == ""
  expect refused.stderr.contains("a replan needs both --now and --at")
}
