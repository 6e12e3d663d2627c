// What a plan says that it couldn't use.
import server/scenarios
import /src/main { Folder, coast }

test "says what was left out, and why" with scenarios {
  folder = Folder {
    ..coast,
    sites: coast.sites + "Quarry,closed\nBridge,always\nFar Pond,always\n",
    checklists: coast.checklists + """
      Far Pond,2026-05-10,07:00,20,Mallard
      Mrash,2026-05-10,07:00,20,Mallard
      Marsh,2026-01-10,07:00,20,Snow Goose
      """,
  }

  expect folder.plan("--effort 1").stdout.cut_text("Left out\n").1 == """
      Closed to protect nesting birds:
        Tern Island
      Closed all day:
        Quarry
      No checklists for this time of year:
        Bridge
      No drives that join them to this route:
        Far Pond
      Rows of checklists.csv:
        1 from another time of year, 1 at a site that isn't in sites.csv
      Not in sites.csv:
        Mrash
      Not counted as species:
        peep sp.

    """
}

test "with no checklists, the day is empty and the reason is given" with scenarios {
  printed = Folder { ..coast, checklists: "" }.plan("--effort 1").stdout
  expect printed.contains("\n\n00:00-20:35  1235 min  Wait\n\n")
  expect printed.ends_with("No checklists for this time of year:\n    Marsh, Flats\n")
}
