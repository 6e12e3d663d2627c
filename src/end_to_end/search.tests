// How good a route the search finds. src/search.tests tries it on many more counties.
import server/scenarios { CommandResult }
import /src/helpers { County, Pond, birds_from, lake_and_ponds, open_ponds }
import /src/main { Folder, coast, printout }

test "the same files give the same plan" with scenarios {
  expect coast.plan("--effort 1") == coast.plan("--effort 1")
}

fn replan_from_lake(county: County) -> CommandResult {
  Folder { sites: county.sites, checklists: county.checklists, drives: county.drives }.plan(
    "--now 10:00 --at Lake"
  )
}

test "a replan finds the ponds that are a long drive away, without being told to end there"
    with scenarios {
  (pond_count, birds_each, lake_count, least) = each((8, 1, 10, 10.8), (12, 2, 20, 23.7))
  county = lake_and_ponds(birds_from(0, lake_count), open_ponds(pond_count, birds_each))
  printed = replan_from_lake(county).stdout
  total = (printed.cut_text("Expected: ").1 else "").cut(' ').0.to_float() else panic("no total")
  expect total >= least
}

test "a replan leaves the lake in time for ponds that each open for a few minutes" with scenarios {
  lake_birds = "Common Loon; Osprey; Mallard; Gadwall; Bufflehead; Redhead; Canvasback; Black Tern; Bald Eagle; Purple Martin"
  ponds = [
    Pond { hours: "17:35-17:40", birds: "Sora" },
    Pond { hours: "17:45-17:55", birds: "Green Heron" },
    Pond { hours: "18:00-18:10", birds: "Killdeer" },
    Pond { hours: "18:15-18:25", birds: "Marsh Wren" },
    Pond { hours: "18:30-18:40", birds: "Wood Duck" },
    Pond { hours: "18:45-18:55", birds: "Least Bittern" },
    Pond { hours: "19:00-19:10", birds: "Virginia Rail" },
    Pond { hours: "19:15-19:25", birds: "Swamp Sparrow" },
  ]
  expect replan_from_lake(lake_and_ponds(lake_birds, ponds)) == printout("""
    Now: 10:00 at Lake, with 0 species found
    Expected: 10.1 species, judging by 27 checklists

    10:00-12:35   155 min  Stop 1: Lake
                 +6.1 species, 6.1 so far
                 *Common Loon 61%, *Osprey 61%, *Mallard 61%, *Gadwall 61%,
                 *Bufflehead 61%, *Redhead 61%, *Canvasback 61%, *Black Tern 61%,
                 *Bald Eagle 61%, *Purple Martin 61%
    12:35-17:35   300 min  Drive to Pond 1
    17:35-17:40     5 min  Stop 2: Pond 1
                 +0.5 species, 6.6 so far
                 *Sora 49%
    17:40-17:45     5 min  Drive to Pond 2
    17:45-17:55    10 min  Stop 3: Pond 2
                 +0.6 species, 7.2 so far
                 *Green Heron 64%
    17:55-18:00     5 min  Drive to Pond 3
    18:00-18:10    10 min  Stop 4: Pond 3
                 +0.6 species, 7.8 so far
                 *Killdeer 61%
    18:10-18:15     5 min  Drive to Pond 4
    18:15-18:25    10 min  Stop 5: Pond 4
                 +0.6 species, 8.4 so far
                 *Marsh Wren 57%
    18:25-18:30     5 min  Drive to Pond 5
    18:30-18:40    10 min  Stop 6: Pond 5
                 +0.5 species, 8.9 so far
                 *Wood Duck 52%
    18:40-18:45     5 min  Drive to Pond 6
    18:45-18:55    10 min  Stop 7: Pond 6
                 +0.5 species, 9.4 so far
                 *Least Bittern 46%
    18:55-19:00     5 min  Drive to Pond 7
    19:00-19:10    10 min  Stop 8: Pond 7
                 +0.4 species, 9.8 so far
                 *Virginia Rail 40%
    19:10-19:15     5 min  Drive to Pond 8
    19:15-19:25    10 min  Stop 9: Pond 8
                 +0.3 species, 10.1 so far
                 *Swamp Sparrow 32%
    19:25-20:35    70 min  Wait

    Minutes: 230 watching + 335 driving + 70 waiting = 635, 10:00 to dusk

    Species that hang on a single visit, with their chance for the whole day
      Stop 1: Lake, 10:00-12:35
        Common Loon 61%, Osprey 61%, Mallard 61%, Gadwall 61%, Bufflehead 61%,
        Redhead 61%, Canvasback 61%, Black Tern 61%, Bald Eagle 61%,
        Purple Martin 61%
      Stop 2: Pond 1, 17:35-17:40
        Sora 49%
      Stop 3: Pond 2, 17:45-17:55
        Green Heron 64%
      Stop 4: Pond 3, 18:00-18:10
        Killdeer 61%
      Stop 5: Pond 4, 18:15-18:25
        Marsh Wren 57%
      Stop 6: Pond 5, 18:30-18:40
        Wood Duck 52%
      Stop 7: Pond 6, 18:45-18:55
        Least Bittern 46%
      Stop 8: Pond 7, 19:00-19:10
        Virginia Rail 40%
      Stop 9: Pond 8, 19:15-19:25
        Swamp Sparrow 32%
    """)
}
