// How the tide changes the chances, and what a stop says of it.
import server/scenarios
import /src/main { Folder, coast, printout }

test "the tide falls evenly to a low that comes tomorrow" with scenarios {
  folder = Folder {
    sites: "Flats,18:45-19:45,no,low\n",
    checklists: "Flats,2026-05-15,18:30,60,Dunlin\n",
    tides: "2027-05-15,00:30,low\n2027-05-15,13:00,high\n2027-05-16,01:20,low\n",
  }

  expect folder.plan() == printout("""
    Tides: low 00:30, high 13:00
    Expected: 0.2 species, judging by 1 checklist

    00:00-18:45  1125 min  Wait
    18:45-19:45    60 min  Stop 1: Flats
                 +0.2 species, 0.2 so far, tide falling
                 *Dunlin 19%
    19:45-20:35    50 min  Wait

    Minutes: 60 watching + 0 driving + 1175 waiting = 1235, midnight to dusk

    Species that hang on a single visit, with their chance for the whole day
      Stop 1: Flats, 18:45-19:45
        Dunlin 19%
    """)
}

test "a low that isn't listed comes no sooner than midnight" with scenarios {
  folder = Folder {
    sites: "Flats,18:30-19:30,no,low\n",
    checklists: "Flats,2026-05-15,18:30,60,Dunlin\n",
    tides: "2027-05-15,00:30,low\n2027-05-15,13:00,high\n",
  }

  expect folder.plan() == printout("""
    Tides: low 00:30, high 13:00
    Expected: 0.2 species, judging by 1 checklist

    00:00-18:30  1110 min  Wait
    18:30-19:30    60 min  Stop 1: Flats
                 +0.2 species, 0.2 so far, tide falling
                 *Dunlin 25%
    19:30-20:35    65 min  Wait

    Minutes: 60 watching + 0 driving + 1175 waiting = 1235, midnight to dusk

    Species that hang on a single visit, with their chance for the whole day
      Stop 1: Flats, 18:30-19:30
        Dunlin 25%
    """)
}

test "the tide rises evenly from a low that came yesterday" with scenarios {
  folder = Folder {
    sites: "Flats,05:00-07:00,no,low\n",
    checklists: "Flats,2026-05-15,05:30,60,Dunlin\n",
    tides: "2027-05-14,09:10,high\n2027-05-14,21:40,low\n2027-05-15,11:50,high\n2027-05-15,23:00,low\n",
  }

  expect folder.plan() == printout("""
    Tides: high 11:50, low 23:00
    Expected: 0.2 species, judging by 1 checklist

    00:00-05:00   300 min  Wait
    05:00-07:00   120 min  Stop 1: Flats
                 +0.2 species, 0.2 so far, tide rising
                 *Dunlin 16%
    07:00-20:35   815 min  Wait

    Minutes: 120 watching + 0 driving + 1115 waiting = 1235, midnight to dusk

    Species that hang on a single visit, with their chance for the whole day
      Stop 1: Flats, 05:00-07:00
        Dunlin 16%
    """)
}

test "an inland day needs no tides.csv" with scenarios {
  inland = Folder { ..coast, sites: coast.sites.replace("low", ""), tides: none }
  expect inland.plan("--effort 1").stdout.contains("Dunlin")
}

test "a list whose middle is past midnight has the next date's tide" with scenarios {
  folder = Folder {
    sites: "Flats,00:00-04:00,no,high\n",
    checklists: "Flats,2026-05-14,23:30,120,Clapper Rail\n",
    tides: """
      2026-05-14,18:10,high
      2026-05-15,00:30,low
      2026-05-15,06:45,high
      2027-05-14,19:45,high
      2027-05-15,02:00,low
      2027-05-15,08:15,high
      2027-05-15,14:25,low
      2027-05-15,20:40,high
      """,
  }

  expect folder.plan() == printout("""
    Tides: low 02:00, high 08:15, low 14:25, high 20:40
    Expected: 0.7 species, judging by 1 checklist

    00:00-04:00   240 min  Stop 1: Flats
                 +0.7 species, 0.7 so far, tide falling to low to rising
                 *Clapper Rail 74%
    04:00-20:35   995 min  Wait

    Minutes: 240 watching + 0 driving + 995 waiting = 1235, midnight to dusk

    Species that hang on a single visit, with their chance for the whole day
      Stop 1: Flats, 00:00-04:00
        Clapper Rail 74%
    """)
}
