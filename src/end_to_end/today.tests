// What a replan makes of the visits and the birds in today.csv.
import server/scenarios { CommandResult }
import /src/main { Folder, printout, refusal }

const woods_or_pond = Folder {
  sites: "Marsh,07:00-09:30\nWoods,10:00-10:45\nPond,10:00-10:45\n",
  checklists: "Marsh,2026-05-15,08:00,60,Sora\n"
    + "Woods,2026-05-15,10:00,45,Ovenbird; Wood Thrush; Veery\n"
    + "Pond,2026-05-15,10:00,45,Mallard; Osprey\n",
  drives: "Marsh,Woods,20\nMarsh,Pond,25\n",
}

fn replan_after(today: Str) -> CommandResult {
  Folder { ..woods_or_pond, today }.plan("--now 09:30 --at Marsh")
}

test "a mistake in today.csv is reported, and nothing is planned" with scenarios {
  expect replan_after("Marsh,08:00,91,Sora\n")
    == refusal(1, "today.csv, line 2: this visit ends after --now, which is 09:30")
  expect replan_after("Marsh,08:00,90,Soras\n") == refusal(
    1,
    "today.csv, line 2: \"Soras\" would count Sora twice (give each species one name, and put ; between them)",
  )
  expect replan_after("Marsh,08:00,90,Sora\nPond,07:30,31,\n")
    == refusal(1, "today.csv, line 3: this visit overlaps the one on line 2")
}

test "without --now, today.csv isn't read" with scenarios {
  whole_day = woods_or_pond.plan()
  today = each("Marsh,08:00,90,Ovenbird; Veery; Merlin; gull sp.\n", "Mrash,,,Soras\n")
  expect whole_day.exit_code == 0 and Folder { ..woods_or_pond, today }.plan() == whole_day
}

test "the birds that I've found count one each, and aren't worth a stop" with scenarios {
  today = "Marsh,08:00,90,Sora; Ovenbird (2 heard)\nMarsh,08:00,90,Veery\n"
  expect replan_after(today) == printout("""
    Now: 09:30 at Marsh, with 3 species found
    Expected: 4.3 species, judging by 3 checklists

    09:30-09:55    25 min  Drive to Pond
    09:55-10:00     5 min  Wait
    10:00-10:45    45 min  Stop 1: Pond
                 +1.3 species, 4.3 so far
                 *Mallard 66%, *Osprey 66%
    10:45-20:35   590 min  Wait

    Minutes: 45 watching + 25 driving + 595 waiting = 665, 09:30 to dusk

    Species that hang on a single visit, with their chance for the whole day
      Stop 1: Pond, 10:00-10:45
        Mallard 66%, Osprey 66%
    """)
}

test "a bird that's on no checklist counts once, and is named as new" with scenarios {
  folder = Folder {
    sites: "Marsh,07:00-15:00\n",
    checklists: "Marsh,2026-05-15,08:00,60,Sora; Red-winged Blackbird\n",
    today: ",,,Wild Turkey (3); sora; gull sp.\n"
      + "Marsh,08:00,60,Sora; Red winged Blackbird; Merlin; wild turkey\n",
  }

  expect folder.plan("--now '2:00 PM' --at Marsh") == printout("""
    Now: 14:00 at Marsh, with 4 species found
    Expected: 4.0 species, judging by 1 checklist

    14:00-20:35   395 min  Wait

    Minutes: 0 watching + 0 driving + 395 waiting = 395, 14:00 to dusk

    No species hangs on a single visit.

    New today (check the spelling)
      Wild Turkey, Merlin

    Left out
      Not counted as species:
        gull sp.
    """)
}

test "a long list hides no new bird, and none that I doubted today" with scenarios {
  folder = Folder {
    sites: "Marsh,always\n",
    checklists: "Marsh,2026-05-15,08:00,60,J?; K?; L?; M?; N?; O?; P?; Q?; R?\n",
    today: ",,,A; B; C; D; E; F; G; H; I; Sora (?)\n",
  }

  expect folder.plan("--now 09:30 --at Marsh").stdout
      .cut_text("No species hangs on a single visit.\n\n").1
    == """
      New today (check the spelling)
        A, B, C, D, E, F, G, H, I

      Left out
        Not counted as species:
          J?, K?, L?, M?, N?, O?, P?, Sora (?), and 2 more

      """
}

test "staying on for a bird that I've missed here is worth less" with scenarios {
  folder = Folder {
    sites: "Marsh,07:00-10:00\n",
    checklists: "Marsh,2026-05-15,08:00,60,Sora; Mallard\n",
    today: "Marsh,08:00,60,Mallard; Sora (?)\n",
  }

  expect folder.plan("--now 09:00 --at Marsh") == printout("""
    Now: 09:00 at Marsh, with 1 species found
    Expected: 1.3 species, judging by 1 checklist

    09:00-10:00    60 min  Stop 1: Marsh
                 +0.3 species, 1.3 so far
                 *Sora 33%
    10:00-20:35   635 min  Wait

    Minutes: 60 watching + 0 driving + 635 waiting = 695, 09:00 to dusk

    Species that hang on a single visit, with their chance for the whole day
      Stop 1: Marsh, 09:00-10:00
        Sora 33%

    Left out
      Not counted as species:
        Sora (?)
    """)
}

test "a miss this morning counts at that site this evening, and not elsewhere" with scenarios {
  folder = Folder {
    sites: "Marsh,07:00-08:00; 18:00-19:00\nPond,12:00-13:00\n",
    checklists: "Marsh,2026-05-15,07:00,60,Sora; Green Heron; Marsh Wren\n"
      + "Marsh,2025-05-15,18:00,60,Sora; Green Heron\n"
      + "Pond,2026-05-15,12:00,60,Green Heron; Osprey\n",
    drives: "Marsh,Pond,15\n",
    today: "Marsh,07:00,60,Marsh Wren\n",
  }

  expect folder.plan("--now '11:00 AM' --at Marsh") == printout("""
    Now: 11:00 at Marsh, with 1 species found
    Expected: 2.9 species, judging by 3 checklists

    11:00-11:15    15 min  Drive to Pond
    11:15-12:00    45 min  Wait
    12:00-13:00    60 min  Stop 1: Pond
                 +1.3 species, 2.3 so far
                 Green Heron 66%, *Osprey 66%
    13:00-13:15    15 min  Drive to Marsh
    13:15-18:00   285 min  Wait
    18:00-19:00    60 min  Stop 2: Marsh
                 +0.6 species, 2.9 so far
                 *Sora 40%, Green Heron 14%
    19:00-20:35    95 min  Wait

    Minutes: 120 watching + 30 driving + 425 waiting = 575, 11:00 to dusk

    Species that hang on a single visit, with their chance for the whole day
      Stop 1: Pond, 12:00-13:00
        Osprey 66%
      Stop 2: Marsh, 18:00-19:00
        Sora 40%
    """)
}
