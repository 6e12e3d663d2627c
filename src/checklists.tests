import ./helpers { date }

const headings = "site,date,time,minutes,species\n"

fn history_of(text: Str) -> History {
  parse(text, [Site { name: "Marsh", hours: [] }], Season { big_day: date("2027-05-15"), days: 21 })
}

test "rows of one outing make one checklist, which has each species once" {
  history = history_of(
    headings + """
      Marsh,2026-05-10,06:00,30,Sora; Mallard; gull sp.;
      Marsh,2026-05-11,06:00,30,
      marsh,2026-05-10,6:00,30,sora;Osprey
      """
  )
  expect history.species.names == ["Sora", "Mallard", "Osprey"]
  expect history.checklists.map(checklist => checklist.found.keys()) == [[0, 1, 2], []]
  expect history.uncounted_names.keys() == ["gull sp."]
}

test "reads eBird's export, and skips what says nothing about the big day" {
  history = history_of("""
    Submission ID,Common Name,Count,Location,Date,Time,Duration (Min),All Obs Reported,Comments
    S1,Sora,X,Marsh,2026-04-24,06:15 PM,45,1
    S2,Sora,1,Marsh,2026-04-23,06:15 PM,45,1
    S3,Sora,1,Marsh,2027-05-16,06:15 PM,45,1
    S4,Sora,1,"Back yard, Ohio",2026-05-15,06:15 PM,45,1
    S5,Sora,1,Marsh,2026-05-15,06:15 PM,45,0
    S6,Sora,1,Marsh,2026-05-15,,45,1
    S7,Sora,1,Marsh,2026-05-15,06:15 PM,0,1
    S8,Sora,1,Marsh,2026-05-15,06:15 PM
    """)
  expect history.checklists.map(checklist => checklist.outing)
    == [Outing { site: sites.key_of("Marsh"), date: date("2026-04-24"), start: 1095, minutes: 45 }]
  expect SkipReason.all.map(reason => history.skipped_rows.get(reason) else 0) == [1, 1, 1, 1, 3]
  expect history.unknown_sites.keys() == ["Back yard, Ohio"]
}

test "a cell that can't be read is refused" {
  row = each(
    "5/10/26,06:00,30,Sora",
    "2026-05-10,dawn,30,Sora",
    "2026-05-10,06:00,-5,Sora",
    "2026-05-10,06:00,30,Sora,Mallard",
  )
  expect history_of("{headings}Marsh,{row}\n") fails sheet.Mistake { line: 2, .. }
}

test "a name that would count another species again is refused, whichever comes first" {
  name = each("Sora and Mallard", "Mallard AND Sora")
  mistake = "\"{name}\" would count Sora twice (give each species one name, and put ; between them)"
  plain = "Marsh,2026-05-10,06:00,30,Jay; Sora\n"
  doubtful = "Marsh,2026-05-11,06:00,30,Jay; {name}\n"
  expect history_of(headings + plain + doubtful) fails sheet.Mistake { line: 3, message }
    and message == mistake
  expect history_of(headings + doubtful + plain) fails sheet.Mistake { line: 2, .. }
}

test "a real name may hold an \"and\", or another bird's name" {
  birds = "Black and white Warbler; Black-and-white Warbler (2); Jay; Siberian Jay"
  expect history_of("{headings}Marsh,2026-05-10,06:00,30,{birds}\n").species.names
    == ["Black and white Warbler", "Jay", "Siberian Jay"]
}

test "a checklist from the big day itself counts" {
  expect history_of("{headings}Marsh,2027-05-15,00:10,30,Sora\n").checklists.size == 1
}

test "words after a remark aren't dropped" {
  birds = each(
    "Yellow-rumped Warbler; Yellow-rumped (Myrtle) Warbler",
    "Northern (Yellow-shafted) Flicker; Northern (Baltimore) Oriole",
    "Sora (2) Mallard (3)",
    "Merlin (far off)?",
  )
  expect history_of("{headings}Marsh,2026-05-10,06:00,30,{birds}\n") fails sheet.Mistake {
    line: 2,
    ..,
  }
}

table Bird | one: Str                  | many: Str {
  flicker  | "Northern Flicker"        | "Northern Flickers"
  oriole   | "Northern Oriole"         | "Northern Orioles"
  warbler  | "Black-and-white Warbler" | "Black-and-white Warblers"
  ibis     | "Glossy Ibis"             | "Glossy Ibises"
  veery    | "Veery"                   | "Veeries"
  goose    | "Ross's Goose"            | "Ross's Geese"
  titmouse | "Tufted Titmouse"         | "Tufted Titmice"
}

table Remark  | words: Str               | is_in_parentheses: Bool {
  no_remark   | ""                       | true
  count       | "(2)"                    | true
  subspecies  | "(Yellow-shafted)"       | true
  several     | "(heard; then seen) (2)" | true
  bare_count  | "12"                     | false
  times       | "x 3"                    | false
  about       | "~40"                    | false
  wide_count  | "（２）"                 | false
  dashed      | "- heard -"              | false
  long_dashed | "– pair –"               | false
  labeled     | ": male:"                | false
  bracketed   | "[heard]"                | false
  heard       | "heard"                  | false
  seen        | "SEEN"                   | false
  heard_only  | "Heard-only"             | false
  not_seen    | "not seen."              | false
}

type WordNumber = Int where 0 <= it <= 2

// The remark goes after this many words of the bird's name, or else at its end.
data Sighting { bird: Bird, is_plural: Bool, remark: Remark, after: WordNumber }
type Sightings = List<Sighting> where it.size <= 3

fn Sighting.name(self) -> Text {
  if @is_plural { @bird.many } else { @bird.one }
}

fn Sighting.written(self) -> Text {
  var words = @name().words().list()
  if @remark != :no_remark { words.insert(min(@after, words.size), @remark.words) }
  words.join(" ")
}

fn Sighting.follows_readme(self) -> Bool {
  @remark == :no_remark or (@remark.is_in_parentheses and @after >= @name().words().count())
}

test "however birds are written, just those birds are counted, or else the file is refused" (
  sightings: Sightings,
) {
  cell = sightings.map(sighting => sighting.written()).join("; ")
  names = Set.of(sightings.map(sighting => sighting.name()))
  has_one_name_each = names.size == Set.of(sightings.map(sighting => sighting.bird)).size
  history = history_of("{headings}Marsh,2026-05-10,06:00,30,{cell}\n") catch _ {
    expect not (has_one_name_each and sightings.all(sighting => sighting.follows_readme()))
    return
  }

  expect Set.of(history.species.names) == names and has_one_name_each
}

test "a count or a remark outside parentheses doesn't make a new species, or lose one" {
  birds = each(
    "Sora 2; Sora 3",
    "Sora; Sora 2",
    "2 sora; Sora",
    "Sora; Sora x2",
    "Sora; Sora: 12",
    "Sora; Sora:2",
    "Sora; Sora-3",
    "Sora; 2",
    "Sora x 2",
    "Sora; Sora - heard",
    "Sora; Sora [heard]",
  )
  expect history_of("{headings}Marsh,2026-05-10,06:00,30,{birds}\n") fails sheet.Mistake {
    line: 2,
    ..,
  }
}

test "a plural isn't another species" {
  birds = each("Mallard; Mallards (4)", "Canada Geese; Canada Goose")
  expect history_of("{headings}Marsh,2026-05-10,06:00,30,{birds}\n") fails sheet.Mistake {
    line: 2,
    ..,
  }

  expect history_of("{headings}Marsh,2026-05-10,06:00,30,gull spp.\n").species.names.is_empty()
}

test "no bird counts twice for being written in the plural" {
  bird = each(Bird.all)
  cell = each("{bird.one}; {bird.many}", "{bird.many}; {bird.one}")
  expect history_of("{headings}Marsh,2026-05-10,06:00,30,{cell}\n") fails sheet.Mistake { .. }
}

test "a bird whose count is 0 in eBird's export wasn't found" {
  history = history_of("""
    Common Name,Count,Location,Date,Time,Duration (Min)
    Merlin,0,Marsh,2026-05-10,06:15 PM,45
    Sora,X,Marsh,2026-05-11,06:15 PM,45
    Mallard,10,Marsh,2026-05-11,06:15 PM,45
    Osprey,,Marsh,2026-05-11,06:15 PM,45
    """)
  expect history.species.names == ["Sora", "Mallard", "Osprey"]
  expect history.checklists.map(checklist => checklist.found.keys()) == [[], [0, 1, 2]]
  expect history.uncounted_names.keys() == ["Merlin (0)"]
}

table Aside      | words: Str                       | is_found: Bool {
  one            | "(1)"                            | true
  ten            | "(10)"                           | true
  heard          | " (0 seen 1 heard)"              | true
  by_sex         | " (males (0), females (2))"      | true
  blank          | " ()"                            | true
  query          | " (?)"                           | false
  queried_count  | "(2?)"                           | false
  queried_within | " (heard; far off (or a frog?))" | false
  zero           | " (0)"                           | false
  spaced_zero    | "(  0 )"                         | false
  pasted_zero    | " (\u{a0}0\u{200b})"             | false
}

type Asides = List<Aside> where it.size <= 3
data Entry { bird: Bird, asides: Asides }
type Entries = List<Entry> where it.size <= 4
type Lists = List<Entries> where it.size <= 3

fn Entry.written(self) -> Text { @bird.one + @asides.map(aside => aside.words).join("") }

fn Entry.is_found(self) -> Bool { @asides.all(aside => aside.is_found) }

test "a list has just the birds that were found, and the other entries are named" (lists: Lists) {
  var text: Text = headings
  for ago, entries in lists {
    cell = entries.map(entry => entry.written()).join("; ")
    text.add("Marsh,{2026 - ago}-05-10,06:00,30,\"{cell}\"\n")
  }

  history = history_of(text)
  expect history.checklists.size == lists.size
  for i, entries in lists {
    expect Set.of(history.checklists[i].found.map(number => history.species.names[number]))
      == Set.of(entries.filter(entry => entry.is_found()).map(entry => copy entry.bird.one))
  }

  unfound = lists.flat_map(entries => entries.filter(entry => not entry.is_found()))
  expect history.uncounted_names == Set.of(unfound.map(entry => entry.written()))
}
