# bigday

Plans one day's birding, from midnight to dusk, to find the most species. It estimates your chances
by site and hour from your past checklists, and then chooses the stops, their order and how long to
stay. Each stop is valued only for what the earlier ones probably missed.

    stet build -o tmp/bigday
    tmp/bigday example --date 2027-05-15

The itinerary has every drive, wait and visit, with the target birds at each stop. After it come the
species that hang on a single visit, and whatever was left out. Part of the example's, whose data is
made up:

    10:42-10:52    10 min  Drive to Sewage Works
    10:52-12:00    68 min  Stop 6: Sewage Works
                 +3.7 species, 31.1 so far
                 *Spotted Sandpiper 94%, *Bank Swallow 76%, *Ruddy Duck 76%,
                 Least Sandpiper 63%, *Solitary Sandpiper 52%
    12:00-12:25    25 min  Drive to Gull Flats
    12:25-14:22   117 min  Stop 7: Gull Flats
                 +6.3 species, 37.4 so far, tide low
                 Herring Gull 95%, *Black-bellied Plover 95%, *Dunlin 95%,
                 *Willet 85%, *Snowy Egret 81%, *Short-billed Dowitcher 69%,
                 *Red Knot 62%, Least Sandpiper 36%, Osprey 12%

- `--now TIME --at SITE` [replans the rest of the day](#replanning).
- `--finish SITE` [ends the day at that site](#choosing-where-the-day-ends).
- `--season DAYS` uses the checklists within that many days of the date, in any year (21 by default).
- `--effort N` sets how long to search (10 by default). That takes a second or two for 30 sites, and
  5 to 20 seconds for 150. The same files always give the same plan.

It exits with 1 for a mistake in a file, 2 for a wrong option or a file that it can't read, and 3 if
the output was lost.

## Your files

Copy `example/`, and fill it in. The files are CSV in UTF-8, and other columns are ignored. Dates are
written `2027-05-15`, and times `17:30` or `5:30 PM`, by the local clock.

| File | Columns | |
|-|-|-|
| sites.csv | `site` | A name, which the other files use too. |
| | `hours` | `always`, `closed`, or times such as `00:00-02:00; sunrise-17:00; 19:00-dusk`. A closing time such as `8:00` is refused, so write `08:00`, `20:00` or `8:00 PM`. With two digits it's by the 24-hour clock, so `sunrise-10:00` ends in the morning. A closing time of `12:00 AM` or `00:00` is `24:00`. Split hours that run past midnight, so for `22:00-02:00` write `00:00-02:00; 22:00-24:00`, and for `sunrise-02:00` write `00:00-02:00; sunrise-24:00`. |
| | `nesting` | `yes`, or dates such as `Apr 1 to Aug 31`, if it's closed to protect nesting birds. Otherwise `no` or empty. |
| | `tide` | If the tide matters there, the one that you usually go at: `low`, `rising`, `high` or `falling`. Otherwise empty. |
| checklists.csv | `site`, `date`, `time`, `minutes`, `species` | Put `;` between species, and not commas, or give each a row. A count or a remark goes in parentheses after the whole name, as in `Sora (2 heard)`. `Sora 2`, `Sora heard` and `Sora seen` are refused. Include the outings that found nothing. The headings of eBird's "My Data" export work too, and a 0 in its `count` column is read as `(0)`. |
| drives.csv | `from`, `to`, `minutes` | A drive goes both ways, unless you list the way back. Any that you leave out is the quickest chain of the others. |
| sun.csv | `date`, `sunrise`, `dusk` | It needs the big day. Rows for past dates line the checklists up better. |
| tides.csv | `date`, `time`, `tide` | Each `high` and `low`. It needs the big day if an open site is tidal. List the days on either side too ([why](#limits-that-could-surprise-you)). A past checklist whose date isn't here is taken to be at the site's usual tide. |

An entry doesn't count if its name has a `×`, the word `hybrid`, `domestic`, `sp` or `spp`, or a lone
`x` between words, in any capitals and beside any punctuation, space or invisible character. It's
named as written under "Not counted as species".

Four kinds of remark are understood: one with a `?` in it, one that's just `0`, and one that has
`hybrid` or `domestic` anywhere in it, even `Mallard (with 2 domestic ducks)`. An entry with any of
those is named under "Not counted as species", and its list is a miss for that bird, unless another
entry has it. Other remarks mean nothing, so `Sora (maybe)` and `Sora (0 seen)` count as found.

## Replanning

On the day, keep what has happened in the folder's today.csv:

    site,time,minutes,species
    Heron Marsh,03:30,110,Virginia Rail; Marsh Wren; Mallard; Sora (?)
    Warbler Woods,06:00,150,Wood Thrush; Ovenbird; Northern Parula; Blue Jay
    ,,,Wild Turkey (3); Killdeer

Then ask for the best plan from where you are. With that file in a copy of `example/`, here's part of
it:

    tmp/bigday my-day --date 2027-05-15 --now 09:30 --at "Airport Fields"

    Now: 09:30 at Airport Fields, with 9 species found
    Expected: 33.3 species, judging by 42 checklists
    ...
    09:30-10:15    45 min  Stop 1: Airport Fields
                 +3.7 species, 12.7 so far
                 *Savannah Sparrow 90%, *Bobolink 70%, *American Kestrel 70%,
                 *Eastern Meadowlark 62%, Red-winged Blackbird 49%, Barn Swallow 26%
    10:15-10:30    15 min  Drive to Mill Pond
    ...
    Minutes: 495 watching + 170 driving + 0 waiting = 665, 09:30 to dusk
    ...
    New today (check the spelling)
      Wild Turkey

- Give both options. The time has to be before dusk, and `9:30` is refused, so write `09:30` or
  `"9:30 AM"`. You may be at a site outside its hours, but not at one that's closed all day or for
  nesting. The route begins with the drive from there, and uses only the sites that you can reach.
- The columns, and any `count`, are read as in checklists.csv, and the rules for names hold across
  both files. With no today.csv, nothing has happened. Without `--now`, it isn't read.
- A row with a site, a time and minutes is a visit to any site in sites.csv, open or not. Rows that
  agree on those three are one visit, in any order. Leave all three empty for birds along the road.
  Any other mix is refused. So is a visit that takes 0 minutes, ends after now or overlaps another.
- A species that you've found counts as one in "Expected" and "so far", and is never a target again.
  If it's on no checklist, skipped rows aside, it's named under "New today".
- Today's visits aren't checklists, and change no estimate. They count as earlier visits that missed
  every other bird. If those at a site built up odds of s, the next there, with odds of f, has the
  chance f / (1 + s + f). Other sites are unaffected.

## Choosing where the day ends

`--finish SITE` ends a whole day's plan or a replan with a stop at that site. The earlier stops are
chosen to find the most species with that ending, and may include another visit there.

    tmp/bigday example --date 2027-05-15 --finish "Town Park"

    ...
    19:55-20:30    35 min  Drive to Town Park via Mill Pond
    20:30-20:35     5 min  Stop 10: Town Park
                 +0.0 species, 43.0 so far

- The last stop runs until dusk, and lasts at least 5 minutes. It begins when you get there, or at
  midnight if it's a whole day's only stop. If the site isn't yet open for the evening, you wait.
- Its birds count as at any stop, but it's made even if it adds nothing. So your own garden can be in
  sites.csv and drives.csv, with no checklists.
- It exits with 2 if the site isn't in sites.csv, is closed for nesting, or isn't open for the last 5
  minutes before dusk. So does a replan if there's no drive to it from where you are, or if that
  drive leaves less than 5 minutes. To gather outside a shut gate, list that spot as a site of its own.

## How chances are estimated

For each site and quarter hour, a checklist counts for more the closer it is in time from sunrise,
and in tide. Night and day are kept apart. If 4 of 10 like checklists had a Sora, a visit of their
length gets 4 chances in 10.5. Twice as long doubles the odds, which takes 38% to 55%. So a stay
that's much longer than a site's few checklists gets chances that may be too hopeful. A checklist
that missed a bird never raises its chance. Coming back to a site is like staying longer, while
different sites are taken as independent. Weather isn't known, so a poor day will be poor everywhere
at once.

At an hour with no list near, a site's birds get a small chance, if the light is the same. That's a
guess, and the lists share it in proportion to their minutes. So a Wood Thrush on one dawn list of 5
minutes, among nine of 60 that missed it, gets 9% for an hour at dawn and 3% for one in the afternoon.

Daylight runs from 45 minutes before sunrise until dusk, on a list's own date. A list that has some,
but more than half of its minutes in the dark, is a twilight list. It's lined up with the big day by
time from sunrise, going round past midnight. In each quarter hour that it overlaps, its finds and
misses count in full, though the tide still weighs them. In any other it counts for nothing. So only
a list that's wholly in the dark speaks for the whole night. One that's half daylight or more is a
day list, and even its owls are sought by day. To avoid both limits, split a list at first light or
at dusk.

## Limits that could surprise you

- The day begins at the first stop and ends at the last, so the drive from home isn't in it, and nor
  is the drive back unless home is your `--finish`. It has no breaks for meals or rest.
- A nesting closure closes the road through the site too. But a tide only changes the chances, so one
  that bars the way has to go in the site's hours.
- The tide moves evenly from each turn to the next, and from a date's last to the next date's first
  if one is high and the other low. Otherwise the missing turn before a date's first or after its
  last is a guess. It's about six hours away, or at that midnight if six hours would be within the
  date. So list the days on either side of the big day, and of any checklist's date in tides.csv.
- There's no list of real species, so a typing slip or an old name is another bird.
- A real name with the word "Heard" is refused too, so write `HeardIsland Shag`.
- A lucky sighting has no cap. A Ruff on a site's only checklist, of five minutes, gets 99% from a
  whole day there.
- A bare `5:30` in checklists.csv or today.csv is the morning.
- today.csv has no dates, so empty it before your next big day.
- An unquoted `Sora, Mallard` loses the Mallard if another column follows `species`.
- A long stop doesn't say when to look for each bird. One from a twilight list has its chance only in
  that list's quarter hours, even if the stop runs on through noon.

## What's proved, and what's tested

The proofs are about the plan, before it's printed. These are only tested, for every rule below:

- Reading your files and options, and handing what was read to the planner. That includes hours,
  closure dates, which rows make up a checklist, and which entries count as a bird found.
- That a hybrid, a domestic bird or a "sp." is left out, and that the tide turns only when your table
  says or at midnight.
- Whether two names mean the same site or the same bird. Two different names for one bird count as
  two.
- Everything that's printed, including the totals, and the exit codes.
- That good files and options are accepted, and that a run doesn't crash or hang.

| Proved | Only tested |
|-|-|
| A species adds at most one to the expected total, however many stops offer it. No species is listed twice, within or across checklists.csv and today.csv. | |
| A bird that you've found today adds exactly one. It's never a target again, and never hangs on a visit. | |
| Each stop adds its chance of a bird times the part that earlier stops missed. That chance comes from the site's estimates for the minutes of that visit, allowing for earlier visits there, including today's. | The estimates themselves, and adding them up over a visit. That a miss, on a checklist or today, never raises a bird's chance. |
| No bird is counted at a stop, made its target or said to hang on it, unless one of your checklists has it at that site. | Which of those birds get named or starred. That an entry with a `?` or a count of 0 is left out. |
| A bird that a site has only on twilight lists gets an estimate of zero in each quarter hour that none of them overlaps. | Which lists are twilight lists, and lining them up by sunrise. That each estimate is used for the right bird and time. That a twilight list changes no other chance outside its quarter hours. |
| Every visit is within the site's opening hours, lasts at least 5 minutes and ends by dusk. | That periods which touch or overlap are treated as one. |
| No stop is at a site that's closed for nesting, even on the closure's first or last day, and no drive passes through one. | |
| Each drive takes the time that you listed for it, or else for the way back. If you listed neither, it's the quickest chain of your drives that passes no site closed for nesting or all day. That includes a replan's first drive. | |
| The drives, waits and visits fill the time from midnight, or in a replan from now, to dusk, with no gap or overlap. No visit or drive is left out or shortened by a wait. | |
| With `--finish`, the last stop is at that site and runs until dusk. It begins when you get there, or when the site opens if that's later. The rules above hold for it too. Once the name has been found among the sites that open that day, it's refused only if the hours or a replan's drive rule out the last 5 minutes before dusk. | Finding the site by its name. That the stay at the end isn't split into two stops. |

The program has no map, so it trusts that a drive which you list passes through no nesting closure.

`test/audit.py` checks printed plans and replans against their files, for made-up counties of up to
150 sites and 20,000 checklists. It works out each printed chance, target and star again by
`test/model.py`, a plain version of the estimates. That shows that they follow the method above, but
nobody has yet compared them with a real big day. In the largest county, it also checks that a
replan from 09:30 takes no longer than the whole day's plan. In some small ones, it asks for every
site as the finish, and checks each ending and each refusal.

Finding a good route is only tested, since a plan with no stops, or none but the finish, would
satisfy the proofs. On small cases the search is tested against every route on a ten-minute grid,
with a finish and without. Where up to four groups of sites are a long drive apart, a whole day with
no finish is tested to come within 2% of the best group alone. With a lake and a distant row of
ponds, whole days and replans at the default effort are tested to come within 2% of the plain routes
along the row.

The search can still fall short. We tried about 450 made-up counties of up to 60 sites, with drives of
up to seven hours between their groups. Each plan was compared with the best that any other search
found, with other settings, a finish or, for some, more effort. The best route of all may be better
still. At the default effort, 11 of 1,141 plans fell more than 1% short, and these were the worst:

| County | Whole day | Replan | With `--finish` |
|-|-|-|-|
| A lake and a row of ponds | under 0.1% | 1.1% | 0.6% |
| Two to eight groups | 5.0% | **6.8%** (13.8 species against 14.8) | 4.8% |

On large cases, searches of different effort mostly end up within a percent or two of one another. A
higher `--effort` may help, and a lower one can miss over a tenth of the birds in such counties.
