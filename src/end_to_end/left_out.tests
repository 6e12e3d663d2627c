// What a plan says that it couldn't use.
import server/scenarios
import /src/main { Folder, coast, printout }

test "says what was left out, and why" with scenarios {
  folder = Folder {
    ..coast,
    sites: coast.sites + "Quarry,closed\nBridge,always\nFar Pond,always\n",
    checklists: coast.checklists + """
      Far Pond,2026-05-10,07:00,20,Mallard
      Mrash,2026-05-10,07:00,20,Mallard
      Marsh,2026-01-10,07:00,20,Snow Goose
      """,
  }

  expect folder.plan("--effort 1").stdout.cut_text("Left out\n").1 == """
      Closed to protect nesting birds:
        Tern Island
      Closed all day:
        Quarry
      No checklists for this time of year:
        Bridge
      No drives that join them to this route:
        Far Pond
      Rows of checklists.csv:
        1 from another time of year, 1 at a site that isn't in sites.csv
      Not in sites.csv:
        Mrash
      Not counted as species:
        peep sp.

    """
}

test "with no checklists, the day is empty and the reason is given" with scenarios {
  printed = Folder { ..coast, checklists: "" }.plan("--effort 1").stdout
  expect printed.contains("\n\n00:00-20:35  1235 min  Wait\n\n")
  expect printed.ends_with("No checklists for this time of year:\n    Marsh, Flats\n")
}

test "the rows of an eBird export that are skipped are counted, by reason" with scenarios {
  folder = Folder {
    sites: "Marsh,07:00-08:00,no,\nQuarry,closed,no,\n",
    checklist_headings: "Submission ID,Common Name,Count,Location,Date,Time,Duration (Min),All Obs Reported",
    checklists: """
      S1,Sora,X,Marsh,2026-04-15,07:00 AM,60,1
      S1,Merlin,0,Marsh,2026-04-15,07:00 AM,60,1
      S1,Mallard,2,Marsh,2026-04-15,07:00 AM,60,1
      S2,Mallard,4,Marsh,2025-05-15,07:00 AM,60,1
      S3,Snow Goose,9,Marsh,2026-04-14,07:00 AM,60,1
      S4,Veery,1,Marsh,2027-05-16,07:00 AM,60,1
      S5,Blue Jay,1,"Back yard, Ohio",2026-05-15,07:00 AM,60,1
      S6,Osprey,1,Marsh,2026-05-14,07:00 AM,60,0
      S7,Killdeer,1,Marsh,2026-05-13,,,1
      """,
  }

  expect folder.plan("--season 30") == printout("""
    Expected: 1.2 species, judging by 2 checklists

    00:00-07:00   420 min  Wait
    07:00-08:00    60 min  Stop 1: Marsh
                 +1.2 species, 1.2 so far
                 *Mallard 80%, *Sora 40%
    08:00-20:35   755 min  Wait

    Minutes: 60 watching + 0 driving + 1175 waiting = 1235, midnight to dusk

    Species that hang on a single visit, with their chance for the whole day
      Stop 1: Marsh, 07:00-08:00
        Mallard 80%, Sora 40%

    Left out
      Closed all day:
        Quarry
      Rows of checklists.csv:
        1 dated after the big day, 1 from another time of year,
        1 at a site that isn't in sites.csv, 1 marked as incomplete,
        1 with no time or no minutes
      Not in sites.csv:
        Back yard, Ohio
      Not counted as species:
        Merlin (0)
    """)
}

test "today's uncounted entries get their places first, but are printed last" with scenarios {
  folder = Folder {
    sites: "Marsh,09:00-10:00,no,\n",
    checklists: "Marsh,2026-05-15,09:00,60,Mallard; gull sp.; tern sp.; peep sp.; duck sp.; hawk sp.; wren sp.; vireo sp.; swallow sp.\n",
    today: ",,,Sora (?); Merlin (0); Killdeer\n",
  }

  expect folder.plan("--now 09:00 --at Marsh") == printout("""
    Now: 09:00 at Marsh, with 1 species found
    Expected: 1.7 species, judging by 1 checklist

    09:00-10:00    60 min  Stop 1: Marsh
                 +0.7 species, 1.7 so far
                 *Mallard 66%
    10:00-20:35   635 min  Wait

    Minutes: 60 watching + 0 driving + 635 waiting = 695, 09:00 to dusk

    Species that hang on a single visit, with their chance for the whole day
      Stop 1: Marsh, 09:00-10:00
        Mallard 66%

    New today (check the spelling)
      Killdeer

    Left out
      Not counted as species:
        gull sp., tern sp., peep sp., duck sp., hawk sp., wren sp., Sora (?),
        Merlin (0), and 2 more
    """)
}
