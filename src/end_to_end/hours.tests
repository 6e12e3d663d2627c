// When a site is open, and when it's closed for nesting.
import server/scenarios
import /src/main { Folder, coast, printout, refusal }

test "the best site is used until the day that its nesting closure begins" with scenarios {
  expect coast.plan("--effort 1", date: "2027-04-30").stdout.contains(": Tern Island\n")

  closed = coast.plan("--effort 1")
  expect closed.exit_code == 0 and closed.stderr == ""
  expect closed.stdout.contains("25 min  Drive to Flats\n")
  (itinerary, _) = closed.stdout.cut_text("Left out")
  expect not itinerary.contains("Tern") and not itinerary.contains("Plover")
}

test "a site that opens at sunrise waits for the big day's own sunrise" with scenarios {
  folder = Folder {
    ..coast,
    sites: "Flats,sunrise-12:00,,low\n",
    checklists: "Flats,2026-05-12,06:00,60,Dunlin\n",
    drives: "",
  }

  expect folder.plan("--effort 1", date: "2027-04-30").stdout
    .contains("06:00-12:00   360 min  Stop 1: Flats\n")

  printed = folder.plan("--effort 1").stdout
  expect printed.contains("05:45-12:00   375 min  Stop 1: Flats\n")
  expect printed.contains("tide falling to low\n") and not printed.contains("Left out")
}

test "a park that's open until 8:00 isn't taken to shut at breakfast" with scenarios {
  hours = each("sunrise-8:00", "sunrise-5:00")
  folder = Folder { sites: "Marsh,{hours}\n", checklists: "Marsh,2026-05-15,18:00,30,Sora\n" }
  expect folder.plan() == refusal(
    1,
    "sites.csv, line 2: hours should be always, closed, or times within one day such as 00:00-02:00; sunrise-17:00; 19:00-dusk (for 6:00, write 06:00 or 6:00 PM), not \"{hours}\"",
  )
}

test "a park that's open until midnight is open by day" with scenarios {
  folder = Folder {
    sites: "Marsh,00:00-02:00; sunrise-12:00 AM,no,\nPond,18:00-00:00,no,\n",
    checklists: "Marsh,2026-05-15,08:00,30,Sora\n",
    drives: "Marsh,Pond,10\n",
  }

  expect folder.plan() == printout("""
    Expected: 0.9 species, judging by 1 checklist

    00:00-05:40   340 min  Wait
    05:40-20:35   895 min  Stop 1: Marsh
                 +0.9 species, 0.9 so far
                 *Sora 95%

    Minutes: 895 watching + 0 driving + 340 waiting = 1235, midnight to dusk

    Species that hang on a single visit, with their chance for the whole day
      Stop 1: Marsh, 05:40-20:35
        Sora 95%

    Left out
      No checklists for this time of year:
        Pond
    """)
}

test "a closure that ended yesterday is over, and each listed drive keeps its time" with scenarios {
  folder = Folder {
    sites: """
      Marsh,07:00-08:00,no,
      Bridge,21:00-22:00,no,
      Woods,08:40-09:40,Dec 1 to May 14,
      Pond,09:40-10:40,no,
      Spit,always,Dec 1 to May 15,
      """,
    checklists: """
      Marsh,2026-05-15,07:00,60,Sora
      Woods,2026-05-15,08:40,60,Veery
      Pond,2026-05-15,09:40,60,Osprey
      Spit,2026-05-15,12:00,60,Piping Plover
      """,
    drives: "Marsh,Woods,40\nMarsh,Bridge,5\nBridge,Woods,5\nWoods,Pond,0\nPond,Spit,5\n",
  }

  expect folder.plan() == printout("""
    Expected: 2.0 species, judging by 3 checklists

    00:00-07:00   420 min  Wait
    07:00-08:00    60 min  Stop 1: Marsh
                 +0.7 species, 0.7 so far
                 *Sora 66%
    08:00-08:40    40 min  Drive to Woods
    08:40-09:40    60 min  Stop 2: Woods
                 +0.6 species, 1.3 so far
                 *Veery 66%
    09:40-10:40    60 min  Stop 3: Pond
                 +0.7 species, 2.0 so far
                 *Osprey 66%
    10:40-20:35   595 min  Wait

    Minutes: 180 watching + 40 driving + 1015 waiting = 1235, midnight to dusk

    Species that hang on a single visit, with their chance for the whole day
      Stop 1: Marsh, 07:00-08:00
        Sora 66%
      Stop 2: Woods, 08:40-09:40
        Veery 66%
      Stop 3: Pond, 09:40-10:40
        Osprey 66%

    Left out
      Closed to protect nesting birds:
        Spit
      No checklists for this time of year:
        Bridge
    """)
}
