// Ending the day at the site that --finish names.
import server/scenarios
import ./replan { cut_off_marsh }
import /src/main { Folder, printout, refusal }

test "the day ends in my garden, though it has no checklists" with scenarios {
  folder = Folder {
    sites: "Marsh,07:00-08:00\nGarden,always\n",
    checklists: "Marsh,2026-05-15,07:00,60,Sora; Marsh Wren\n",
    drives: "Marsh,Garden,20\n",
  }

  expect folder.plan("--finish garden") == printout("""
    Expected: 1.3 species, judging by 1 checklist

    00:00-07:00   420 min  Wait
    07:00-08:00    60 min  Stop 1: Marsh
                 +1.3 species, 1.3 so far
                 *Sora 66%, *Marsh Wren 66%
    08:00-08:20    20 min  Drive to Garden
    08:20-20:35   735 min  Stop 2: Garden
                 +0.0 species, 1.3 so far

    Minutes: 795 watching + 20 driving + 420 waiting = 1235, midnight to dusk

    Species that hang on a single visit, with their chance for the whole day
      Stop 1: Marsh, 07:00-08:00
        Sora 66%, Marsh Wren 66%
    """)
}

test "the last birds are cut short, to leave five minutes at the finish" with scenarios {
  folder = Folder {
    sites: "Point,19:30-dusk\nGarden,always\n",
    checklists: "Point,2026-05-15,19:30,60,Common Loon; Common Tern\n",
    drives: "Point,Garden,30\n",
  }

  expect folder.plan("--finish Garden") == printout("""
    Expected: 1.0 species, judging by 1 checklist

    00:00-19:30  1170 min  Wait
    19:30-20:00    30 min  Stop 1: Point
                 +1.0 species, 1.0 so far
                 *Common Loon 49%, *Common Tern 49%
    20:00-20:30    30 min  Drive to Garden
    20:30-20:35     5 min  Stop 2: Garden
                 +0.0 species, 1.0 so far

    Minutes: 35 watching + 30 driving + 1170 waiting = 1235, midnight to dusk

    Species that hang on a single visit, with their chance for the whole day
      Stop 1: Point, 19:30-20:00
        Common Loon 49%, Common Tern 49%
    """)
}

test "better sites are passed over if I couldn't get from them to the finish" with scenarios {
  folder = Folder {
    sites: "Cape,19:00-20:00\nPond,19:00-20:00\nIsland,19:00-20:00\nGarden,always\n",
    checklists: "Cape,2026-05-15,19:00,60,Common Loon; Common Tern; Willet\n"
      + "Pond,2026-05-15,19:00,60,Mallard; Osprey\n"
      + "Island,2026-05-15,19:00,60,Razorbill; Atlantic Puffin; Arctic Tern; Common Murre\n",
    drives: "Cape,Garden,100\nPond,Garden,10\n",
  }

  expect folder.plan("--finish Garden") == printout("""
    Expected: 1.3 species, judging by 3 checklists

    00:00-19:00  1140 min  Wait
    19:00-20:00    60 min  Stop 1: Pond
                 +1.3 species, 1.3 so far
                 *Mallard 66%, *Osprey 66%
    20:00-20:10    10 min  Drive to Garden
    20:10-20:35    25 min  Stop 2: Garden
                 +0.0 species, 1.3 so far

    Minutes: 85 watching + 10 driving + 1140 waiting = 1235, midnight to dusk

    Species that hang on a single visit, with their chance for the whole day
      Stop 1: Pond, 19:00-20:00
        Mallard 66%, Osprey 66%

    Left out
      No drives that join them to this route:
        Island
    """)
}

test "the finish's birds count as at any stop" with scenarios {
  folder = Folder {
    sites: "Woods,17:00-18:00\nMarsh,always\n",
    checklists: "Woods,2026-05-15,17:00,60,Ovenbird; Veery; Green Heron; Wood Thrush\n"
      + "Marsh,2026-05-15,19:00,60,Sora; Green Heron; Mallard\n",
    drives: "Woods,Marsh,20\n",
    today: ",,,Mallard\n",
  }

  expect folder.plan("--now 17:00 --at Woods --finish Marsh") == printout("""
    Now: 17:00 at Woods, with 1 species found
    Expected: 4.7 species, judging by 2 checklists

    17:00-18:00    60 min  Stop 1: Woods
                 +2.6 species, 3.6 so far
                 *Ovenbird 66%, *Veery 66%, Green Heron 66%, *Wood Thrush 66%
    18:00-18:20    20 min  Drive to Marsh
    18:20-20:35   135 min  Stop 2: Marsh
                 +1.1 species, 4.7 so far
                 *Sora 80%, Green Heron 27%

    Minutes: 195 watching + 20 driving + 0 waiting = 215, 17:00 to dusk

    Species that hang on a single visit, with their chance for the whole day
      Stop 1: Woods, 17:00-18:00
        Ovenbird 66%, Veery 66%, Wood Thrush 66%
      Stop 2: Marsh, 18:20-20:35
        Sora 80%
    """)
}

test "a replan stays at the finish, though there's nothing left to find" with scenarios {
  folder = Folder {
    sites: "Marsh,always\n",
    checklists: "Marsh,2026-05-15,08:00,60,Sora\n",
    today: "Marsh,08:00,60,Sora\n",
  }

  expect folder.plan("--now 14:00 --at Marsh --finish Marsh") == printout("""
    Now: 14:00 at Marsh, with 1 species found
    Expected: 1.0 species, judging by 1 checklist

    14:00-20:35   395 min  Stop 1: Marsh
                 +0.0 species, 1.0 so far

    Minutes: 395 watching + 0 driving + 0 waiting = 395, 14:00 to dusk

    No species hangs on a single visit.
    """)
}

// `garden` is what sites.csv says after the garden's name.
fn point_to_garden(garden: Str = "always") -> Folder {
  Folder {
    sites: "Point,always\nFarm,always\nGarden,{garden}\n",
    checklists: "Point,2026-05-15,19:30,60,Common Loon\n",
    drives: "Point,Farm,12\nFarm,Garden,8\n",
  }
}

test "a replan just has time for the finish, and a minute later it's refused" with scenarios {
  expect point_to_garden().plan("--now 20:10 --at Point --finish Garden") == printout("""
    Now: 20:10 at Point, with 0 species found
    Expected: 0.0 species, judging by 1 checklist

    20:10-20:30    20 min  Drive to Garden via Farm
    20:30-20:35     5 min  Stop 1: Garden
                 +0.0 species, 0.0 so far

    Minutes: 5 watching + 20 driving + 0 waiting = 25, 20:10 to dusk

    No species hangs on a single visit.

    Left out
      No checklists for this time of year:
        Farm
    """)
  expect point_to_garden().plan("--now 20:11 --at Point --finish Garden") == refusal(
    2,
    "--finish can't be Garden, as a drive of 20 min wouldn't leave the last 5 minutes before dusk, at 20:35",
  )
}

test "the finish has to be a site that I can drive to" with scenarios {
  expect point_to_garden().plan("--finish Home")
    == refusal(2, "--finish should be a site in sites.csv, not \"Home\"")
  expect cut_off_marsh.plan("--now 09:30 --at Marsh --finish island")
    == refusal(2, "--finish can't be Island, as there's no drive to it from where you are")
}

test "the day never ends at a site that's closed" with scenarios {
  options = each("--finish Garden", "--now 09:30 --at Point --finish Garden")
  expect point_to_garden("always,Apr 1 to Aug 31").plan(options)
    == refusal(2, "--finish can't be Garden, which is closed to protect nesting birds")
  expect point_to_garden("closed").plan(options)
    == refusal(2, "--finish can't be Garden, which is closed all day")
  expect point_to_garden(each("06:00-20:34", "20:31-dusk")).plan(options) == refusal(
    2,
    "--finish can't be Garden, which isn't open for the last 5 minutes before dusk, at 20:35",
  )
}

test "a whole day's only stop begins at midnight, or else when the finish opens" with scenarios {
  checklists = "Marsh,2026-05-15,08:00,60,Sora\n"
  expect Folder { sites: "Marsh,always\n", checklists }.plan("--finish Marsh").stdout
    .contains("\n\n00:00-20:35  1235 min  Stop 1: Marsh\n")
  expect Folder { sites: "Marsh,18:00-22:00\n", checklists }.plan("--finish Marsh").stdout
    .contains("\n\n00:00-18:00  1080 min  Wait\n18:00-20:35   155 min  Stop 1: Marsh\n")
}

test "an earlier visit to the finish is a stop of its own, and the last waits for the gate"
    with scenarios {
  folder = Folder {
    sites: "Marsh,07:00-08:00; 19:35-dusk,no,\nWoods,09:00-10:00,no,\n",
    checklists: "Marsh,2026-05-15,07:00,60,Sora\nWoods,2026-05-15,09:00,60,Veery\n",
    drives: "Marsh,Woods,20\nWoods,Marsh,35\n",
  }

  expect folder.plan("--finish Marsh") == printout("""
    Expected: 1.4 species, judging by 2 checklists

    00:00-07:00   420 min  Wait
    07:00-08:00    60 min  Stop 1: Marsh
                 +0.7 species, 0.7 so far
                 Sora 66%
    08:00-08:20    20 min  Drive to Woods
    08:20-09:00    40 min  Wait
    09:00-10:00    60 min  Stop 2: Woods
                 +0.6 species, 1.3 so far
                 *Veery 66%
    10:00-10:35    35 min  Drive to Marsh
    10:35-19:35   540 min  Wait
    19:35-20:35    60 min  Stop 3: Marsh
                 +0.1 species, 1.4 so far
                 Sora 3%

    Minutes: 180 watching + 55 driving + 1000 waiting = 1235, midnight to dusk

    Species that hang on a single visit, with their chance for the whole day
      Stop 2: Woods, 09:00-10:00
        Veery 66%
    """)
}

test "a finish that shuts a minute before dusk is refused" with scenarios {
  folder = Folder {
    sites: "Marsh,07:00-20:34,no,\n",
    checklists: "Marsh,2026-05-15,07:00,60,Sora\n",
  }

  expect folder.plan("--finish Marsh") == refusal(
    2,
    "--finish can't be Marsh, which isn't open for the last 5 minutes before dusk, at 20:35",
  )
}
