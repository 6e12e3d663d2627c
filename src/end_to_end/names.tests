// Which entries count as species, and which are refused.
import server/scenarios { CommandResult }
import /src/main { Folder, coast, printout, refusal }

fn bad_species(cell: Str) -> CommandResult {
  refusal(
    1,
    "checklists.csv, line 3: species should be names with ; between them, and any count or remark in (parentheses) after the whole name, not \"{cell}\"",
  )
}

// Plans a day at the coast, from a list of two birds and these other rows.
fn plan_after_two_birds(rows: Str) -> CommandResult {
  checklists = "Marsh,2026-05-10,06:00,30,Sora; Mallard\n{rows}"
  Folder { ..coast, checklists }.plan("--effort 1")
}

test "two birds never come to more than two species, however they're listed" with scenarios {
  quoted = """
    Marsh,2026-05-11,06:00,30,"Sora, Mallard"
    Marsh,2026-05-12,06:00,30,"Mallard, Sora"
    """
  expect plan_after_two_birds(quoted) == bad_species("Sora, Mallard")
  expect plan_after_two_birds("Marsh,2026-05-11,06:00,30,Mallard, Sora\n").stderr
    .contains("(put ; between species")
  expect plan_after_two_birds("Marsh,2026-05-11,06:00,30,Mallard (one; two); Sora\n").stdout
    .contains("Expected: 1.9 species")
}

test "a bird that was heard isn't a second species" with scenarios {
  checklists = "Marsh,2026-05-15,08:00,30,Sora\nMarsh,2025-05-15,08:00,30,Sora heard\n"
  expect Folder { sites: "Marsh,always\n", checklists }.plan() == bad_species("Sora heard")
}

test "a bird with a ? or a count of 0 isn't promised, and is named as left out" with scenarios {
  folder = Folder {
    sites: "Marsh,sunrise-8:00 PM\n",
    checklists: "Marsh,2026-05-15,18:00,30,Sora (?); Merlin (0); Mallard (10); Osprey (0 seen 1 heard)\n",
  }

  expect folder.plan() == printout("""
    Expected: 1.9 species, judging by 1 checklist

    00:00-05:40   340 min  Wait
    05:40-20:00   860 min  Stop 1: Marsh
                 +1.9 species, 1.9 so far
                 *Mallard 95%, *Osprey 95%
    20:00-20:35    35 min  Wait

    Minutes: 860 watching + 0 driving + 375 waiting = 1235, midnight to dusk

    Species that hang on a single visit, with their chance for the whole day
      Stop 1: Marsh, 05:40-20:00
        Mallard 95%, Osprey 95%

    Left out
      Not counted as species:
        Sora (?), Merlin (0)
    """)
}

test "hybrids, domestic birds and a sp. aren't species, and are named as written" with scenarios {
  folder = Folder {
    sites: "Marsh,07:00-08:00,no,\n",
    checklists: "Marsh,2026-05-15,07:00,60,Mallard; Domestic Mallard; Mallard hybrid; Mallard×Gadwall; gull\u{a0}sp.; Fox Sparrow\n",
  }

  expect folder.plan() == printout("""
    Expected: 1.3 species, judging by 1 checklist

    00:00-07:00   420 min  Wait
    07:00-08:00    60 min  Stop 1: Marsh
                 +1.3 species, 1.3 so far
                 *Mallard 66%, *Fox Sparrow 66%
    08:00-20:35   755 min  Wait

    Minutes: 60 watching + 0 driving + 1175 waiting = 1235, midnight to dusk

    Species that hang on a single visit, with their chance for the whole day
      Stop 1: Marsh, 07:00-08:00
        Mallard 66%, Fox Sparrow 66%

    Left out
      Not counted as species:
        Domestic Mallard, Mallard hybrid, Mallard×Gadwall, gull\u{a0}sp.
    """)
}

test "hybrids, domestic birds and a sp. don't add to what I've found today" with scenarios {
  folder = Folder {
    sites: "Marsh,09:00-10:00,no,\n",
    checklists: "Marsh,2026-05-15,09:00,60,Sora; Mallard\n",
    today: ",,,Sora; tern sp.*; Mallard\u{a0}x\u{a0}Gadwall; DOMESTIC goose; Mallard-hybrid\n",
  }

  expect folder.plan("--now 09:00 --at Marsh") == printout("""
    Now: 09:00 at Marsh, with 1 species found
    Expected: 1.7 species, judging by 1 checklist

    09:00-10:00    60 min  Stop 1: Marsh
                 +0.7 species, 1.7 so far
                 *Mallard 66%
    10:00-20:35   635 min  Wait

    Minutes: 60 watching + 0 driving + 635 waiting = 695, 09:00 to dusk

    Species that hang on a single visit, with their chance for the whole day
      Stop 1: Marsh, 09:00-10:00
        Mallard 66%

    Left out
      Not counted as species:
        tern sp.*, Mallard\u{a0}x\u{a0}Gadwall, DOMESTIC goose, Mallard-hybrid
    """)
}

test "only the four kinds of remark rule a bird out, so gull (sp.) counts" with scenarios {
  folder = Folder {
    sites: "Marsh,07:00-08:00,no,\n",
    checklists: "Marsh,2026-05-15,07:00,60,\"gull (sp.); Mallard (x Gadwall); Fox Sp\u{ad}arrow; Sora (males (0); females (2)); Veery (heard) ( 0 ); Osprey (far off (or a gull?)); Wood Duck (with 2 domestic ducks); Gadwall x; tern\u{200b}sp\"\n",
  }

  expect folder.plan() == printout("""
    Expected: 2.6 species, judging by 1 checklist

    00:00-07:00   420 min  Wait
    07:00-08:00    60 min  Stop 1: Marsh
                 +2.6 species, 2.6 so far
                 *gull 66%, *Mallard 66%, *Fox Sp\u{ad}arrow 66%, *Sora 66%
    08:00-20:35   755 min  Wait

    Minutes: 60 watching + 0 driving + 1175 waiting = 1235, midnight to dusk

    Species that hang on a single visit, with their chance for the whole day
      Stop 1: Marsh, 07:00-08:00
        gull 66%, Mallard 66%, Fox Sp\u{ad}arrow 66%, Sora 66%

    Left out
      Not counted as species:
        Veery (heard) ( 0 ), Osprey (far off (or a gull?)),
        Wood Duck (with 2 domestic ducks), Gadwall x, tern\u{200b}sp
    """)
}

test "today.csv can't have the singular of a checklist's plural" with scenarios {
  folder = Folder {
    sites: "Marsh,always,no,\n",
    checklists: "Marsh,2026-05-15,07:00,60,Canada Geese\n",
    today: ",,,Canada Goose\n",
  }

  expect folder.plan("--now 09:00 --at Marsh") == refusal(
    1,
    "today.csv, line 2: \"Canada Geese\" in checklists.csv would count Canada Goose twice (give each species one name, and put ; between them)",
  )
}
