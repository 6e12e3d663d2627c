// Which checklists count for a visit, and for how much.
import server/scenarios
import /src/main { Folder, coast, printout }

test "an owl from a list that runs into first light isn't sought by day" with scenarios {
  folder = Folder {
    sites: "Marsh,always\nWoods,always\n",
    checklists: "Marsh,2026-05-15,04:15,45,Barred Owl\nWoods,2025-05-15,06:00,60,Ovenbird; Wood Thrush\n",
    drives: "Marsh,Woods,10\n",
  }

  expect folder.plan() == printout("""
    Expected: 2.5 species, judging by 2 checklists

    00:00-04:15   255 min  Wait
    04:15-05:00    45 min  Stop 1: Marsh
                 +0.7 species, 0.7 so far
                 *Barred Owl 67%
    05:00-05:10    10 min  Drive to Woods
    05:10-20:35   925 min  Stop 2: Woods
                 +1.8 species, 2.5 so far
                 *Ovenbird 90%, *Wood Thrush 90%

    Minutes: 970 watching + 10 driving + 255 waiting = 1235, midnight to dusk

    Species that hang on a single visit, with their chance for the whole day
      Stop 1: Marsh, 04:15-05:00
        Barred Owl 67%
      Stop 2: Woods, 05:10-20:35
        Ovenbird 90%, Wood Thrush 90%
    """)
}

test "a bird from a list that begins just before dusk is sought only then" with scenarios {
  folder = Folder {
    sites: "Marsh,always\n",
    checklists: "Marsh,2026-05-15,20:00,90,Eastern Whip-poor-will\n",
  }

  expect folder.plan() == printout("""
    Expected: 0.4 species, judging by 1 checklist

    00:00-20:00  1200 min  Wait
    20:00-20:35    35 min  Stop 1: Marsh
                 +0.4 species, 0.4 so far
                 *Eastern Whip-poor-will 44%

    Minutes: 35 watching + 0 driving + 1200 waiting = 1235, midnight to dusk

    Species that hang on a single visit, with their chance for the whole day
      Stop 1: Marsh, 20:00-20:35
        Eastern Whip-poor-will 44%
    """)
}

test "twilight lists are lined up by their own sunrises, and their misses count" with scenarios {
  folder = Folder {
    sites: "Marsh,always\n",
    checklists: "Marsh,2026-05-01,04:30,45,Sora\nMarsh,2025-05-15,04:15,45,\n",
    suns: "2026-05-01,05:55,20:20\n2027-05-15,05:40,20:35\n",
  }

  expect folder.plan() == printout("""
    Expected: 0.4 species, judging by 2 checklists

    00:00-04:15   255 min  Wait
    04:15-05:00    45 min  Stop 1: Marsh
                 +0.4 species, 0.4 so far
                 *Sora 40%
    05:00-20:35   935 min  Wait

    Minutes: 45 watching + 0 driving + 1190 waiting = 1235, midnight to dusk

    Species that hang on a single visit, with their chance for the whole day
      Stop 1: Marsh, 04:15-05:00
        Sora 40%
    """)
}

test "a list that's exactly half dark is a day list" with scenarios {
  folder = Folder { sites: "Marsh,always\n", checklists: "Marsh,2026-05-15,04:25,60,Marsh Wren\n" }

  expect folder.plan() == printout("""
    Expected: 0.9 species, judging by 1 checklist

    00:00-05:00   300 min  Wait
    05:00-20:35   935 min  Stop 1: Marsh
                 +0.9 species, 0.9 so far
                 *Marsh Wren 87%

    Minutes: 935 watching + 0 driving + 300 waiting = 1235, midnight to dusk

    Species that hang on a single visit, with their chance for the whole day
      Stop 1: Marsh, 05:00-20:35
        Marsh Wren 87%
    """)
}

test "a bird from one short dawn list is a long shot in the afternoon" with scenarios {
  folder = Folder {
    sites: "Woods,15:00-16:00,no,\n",
    checklists: "Woods,2026-05-01,06:00,5,Wood Thrush\n"
      + List.filled_by(9, i => "Woods,2026-05-{(i + 2).zero_pad(2)},06:00,60,Ovenbird\n").join(""),
  }

  expect folder.plan() == printout("""
    Expected: 0.3 species, judging by 10 checklists

    00:00-15:00   900 min  Wait
    15:00-16:00    60 min  Stop 1: Woods
                 +0.3 species, 0.3 so far
                 *Ovenbird 23%, *Wood Thrush 3%
    16:00-20:35   275 min  Wait

    Minutes: 60 watching + 0 driving + 1175 waiting = 1235, midnight to dusk

    Species that hang on a single visit, with their chance for the whole day
      Stop 1: Woods, 15:00-16:00
        Ovenbird 23%, Wood Thrush 3%
    """)
}

test "--season chooses which checklists count" with scenarios {
  expect coast.plan("--effort 1 --season 3").stdout.contains("by 1 checklist\n")
}
