import ./checklists { Season }
import ./helpers { at, date, span }

const headings = "site,time,minutes,species\n"

const all_sites: List<Site> = [
  Site { name: "Marsh", hours: [span("07:00", "09:00")] },
  Site { name: "Spit", hours: [], nesting: :until_further_notice },
]

// Reads today.csv at 09:30, after a checklist with these birds and a skipped one with a Merlin.
fn progress_of(text: Str, listed: Str = "Sora; Mallard; Osprey (?)") -> Progress {
  history = checklists.parse(
    "site,date,time,minutes,species\nMarsh,2026-05-15,08:00,60,{listed}\nMarsh,2026-01-15,08:00,60,Merlin\n",
    all_sites,
    Season { big_day: date("2027-05-15"), days: 21 },
  )
  parse(text, all_sites, history, at("09:30"))
}

fn visit(site: Str, start: Str, end: Str) -> Visit {
  Visit { site: sites.key_of(site), watch: span(start, end) }
}

expect progress_of(headings) == Progress {}

test "rows that agree are one visit, in any order, at any site and hour" {
  progress = progress_of(
    headings + """
      Marsh,08:00,90,Sora
      Spit,07:59,1,
      ,,,Mallard
      MARSH,8:00 AM,90,sora (2)
      Marsh,0:00,10
      """
  )
  expect progress == Progress {
    visits: [
      visit("Marsh", "00:00", "00:10"),
      visit("Spit", "07:59", "08:00"),
      visit("Marsh", "08:00", "09:30"),
    ],
    found: Set.of([0, 1]),
  }
}

test "a bird is new unless a checklist that counts has found it" {
  progress = progress_of(headings + ",,,Wild Turkey (3); MALLARD; Osprey\n,,,Merlin; wild turkey\n")
  expect progress.new_species == ["Wild Turkey", "Osprey", "Merlin"]
  expect progress.found == Set.of([1, 2, 3, 4])
}

test "eBird's headings and counts are read as in a checklist" {
  progress = progress_of("""
    Common Name,Count,Location,Time,Duration (Min),Comments
    Sora,0,Marsh,06:15 AM,45,none today
    Mallard,X,Marsh,06:15 AM,45
    Veery (?); gull sp.,1
    """)
  expect progress == Progress {
    visits: [visit("Marsh", "06:15", "07:00")],
    found: Set.of([1]),
    uncounted_names: Set.of(["Sora (0)", "Veery (?)", "gull sp."]),
  }
}

test "a row that isn't a finished visit or birds along the road is refused" {
  row = each(
    "Marsh,,,Sora",
    ",08:00,,Sora",
    ",,30,Sora",
    "Marsh,08:00,,Sora",
    "Marsh,,30,Sora",
    ",08:00,30,Sora",
    "Mrash,08:00,30,Sora",
    "Marsh,dawn,30,Sora",
    "Marsh,08:00,0,Sora",
    "Marsh,08:00,-5,Sora",
    "Marsh,09:30,1,Sora",
    "Marsh,24:00,1440,Sora",
    ",,,Sora heard",
    ",,,Sora,Mallard",
  )
  expect progress_of("{headings},,,Sora\n{row}\n") fails sheet.Mistake { line: 3, .. }
}

type Start = Int where 0 <= it <= 12
type Length = Int where 1 <= it <= 4

test "visits are refused just when they share a minute" (rows: List<(Bool, Start, Length)>) {
  var text: Text = headings, visits = Set<Visit>(), minutes = List<Int>()
  for (is_at_marsh, start, length) in rows {
    site = if is_at_marsh { "Marsh" } else { "Spit" }
    text.add("{site},{clock.format(start)},{length},\n")
    if visits.add(visit(site, clock.format(start), clock.format(start + length))) {
      minutes.append(List.filled_by(length, i => start + i))
    }

    if Set.of(minutes).size < minutes.size {
      expect progress_of(text) fails sheet.Mistake { line, .. } and line == text.count("\n")
      return
    }
  }

  expect Set.of(progress_of(text).visits) == visits
}

test "a name can't count a bird again, whichever file has which" {
  (double, single) = each(("Soras", "Sora"), ("Sora and Veery", "Veery"))
  advice = "would count {single} twice (give each species one name, and put ; between them)"
  rows = headings + ",,,Mallard\n"
  expect progress_of(rows + ",,,{double}\n", listed: single) fails sheet.Mistake {
    line: 3,
    message,
  } and message == "\"{double}\" {advice}"

  expect progress_of(rows + ",,,{single}\n", listed: double) fails sheet.Mistake {
    line: 3,
    message,
  } and message == "\"{double}\" in checklists.csv {advice}"

  expect progress_of(rows + ",,,{double}\n,,,{single}\n", listed: "") fails sheet.Mistake {
    line: 3,
    ..,
  }
}
