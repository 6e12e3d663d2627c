# bigday

On a big day, a birder tries to find as many species as possible between midnight and dusk. This
command plans that day. You give it your past checklists, your driving times, the sunrise and the
tides. It estimates your chances by site and hour, and then chooses the stops, their order and how
long to stay. Each stop is valued only for what the earlier ones probably missed, and a site that's
closed to protect nesting birds is never used.

## Try the example

The folder `example/` has made-up data for ten sites. From the top of this project, build the program
and plan a day there:

    stet build -o tmp/bigday
    tmp/bigday example --date 2027-05-15

Here is part of what it prints:

    Big day: Saturday 15 May 2027
    Sunrise 05:40, dusk 20:35
    Tides: low 01:20, high 07:35, low 13:45, high 20:00
    Expected: 43.2 species, judging by 42 checklists
    ...
    10:42-10:52    10 min  Drive to Sewage Works
    10:52-12:00    68 min  Stop 6: Sewage Works
                 +3.7 species, 31.1 so far
                 *Spotted Sandpiper 94%, *Bank Swallow 76%, *Ruddy Duck 76%,
                 Least Sandpiper 63%, *Solitary Sandpiper 52%
    ...
    Left out
      Closed to protect nesting birds:
        Plover Spit

The itinerary has every drive, wait and visit. Under each stop are the species that it should add, and
its target birds. A percentage is the chance that this stop is where you first find that bird. A `*`
marks a bird that hangs on that visit, which means that you're unlikely to get it anywhere else on the
route. Those birds are listed again after the itinerary.

## Plan your own day

1. Copy the example, with `cp -r example my-day`.
2. Replace the rows of its files with your own. They're CSV files in UTF-8, and any extra columns are
   ignored. Write a date as `2027-05-15`, and a time as `17:30` or `5:30 PM`, by the local clock.
3. Run `tmp/bigday my-day --date 2027-05-15`, with the date of your big day.
4. Read "Left out" at the end, which says what the plan couldn't use, and why.

**sites.csv** lists the places that you might visit.

    site,hours,nesting,tide
    Heron Marsh,always,no,
    Sewage Works,08:00-12:00; 13:00-15:30,no,
    Plover Spit,always,Apr 1 to Aug 31,high

The hours are `always`, `closed`, or periods, which may use the words `sunrise` and `dusk`. If a site
is closed to protect nesting birds, put `yes` or the dates under `nesting`, and otherwise put `no` or
nothing. If the tide matters at a site, put the one that you usually go at under `tide`, which is
`low`, `rising`, `high` or `falling`.

**checklists.csv** has your past outings. Include those that found nothing.

    site,date,time,minutes,species
    Heron Marsh,2026-05-07,06:10,60,Marsh Wren; Mallard; Sora (2 heard)

Put `;` between species, and not commas, or else give each species a row. A count or a remark goes in
parentheses after the whole name. eBird's "My Data" export works too, if sites.csv uses its names for
your sites.

**drives.csv** has your driving times.

    from,to,minutes
    Heron Marsh,Sewage Works,25

A drive goes both ways, unless you list the way back. A drive that you leave out is taken to be the
quickest chain of the others.

**sun.csv** needs a row for the big day. Rows for past dates line the checklists up better.

    date,sunrise,dusk
    2027-05-15,05:40,20:35

**tides.csv** has each `high` and `low`, and is needed only if an open site is tidal. It then needs the
big day, and should have the days on either side too. A past checklist whose date isn't here is taken
to be at the site's usual tide.

    date,time,tide
    2027-05-15,01:20,low
    2027-05-15,07:35,high

Two options change how the plan is made:

- `--season DAYS` uses the checklists within that many days of the date, in any year. The default is 21.
- `--effort N` sets how long to search. At the default of 10, 30 sites take a second or two, and 150
  sites can take 30 seconds. The same files and options always give the same plan.

The program exits with 1 for a mistake in a file, with 2 for a wrong option or a file that it can't
read, and with 3 if its output was lost.

## Replan during the day

On the day, keep what has happened in your folder's today.csv. Then give `--now` and `--at` to get the
best plan from where you are. This works in a fresh copy of the example:

    cp -r example tmp/replan
    cat > tmp/replan/today.csv <<END
    site,time,minutes,species
    Heron Marsh,03:30,110,Virginia Rail; Marsh Wren; Mallard; Sora (?)
    Warbler Woods,06:00,150,Wood Thrush; Ovenbird; Northern Parula; Blue Jay
    ,,,Wild Turkey (3); Killdeer
    END
    tmp/bigday tmp/replan --date 2027-05-15 --now 09:30 --at "Airport Fields"

The last row has birds that were seen along the road. The birds that you've found count toward the
total, and aren't sought again:

    Now: 09:30 at Airport Fields, with 9 species found
    Expected: 33.3 species, judging by 42 checklists
    ...
    09:30-10:15    45 min  Stop 1: Airport Fields
                 +3.7 species, 12.7 so far
                 *Savannah Sparrow 90%, *Bobolink 70%, *American Kestrel 70%,
                 *Eastern Meadowlark 62%, Red-winged Blackbird 49%, Barn Swallow 26%
    10:15-10:30    15 min  Drive to Mill Pond
    ...
    New today (check the spelling)
      Wild Turkey

Delete today.csv before your next big day. It has no dates, so its birds would count again, and a file
of no bytes is refused.

## Choose where the day ends

`--finish SITE` ends a whole day's plan or a replan with a stop at that site:

    tmp/bigday example --date 2027-05-15 --finish "Town Park"

The earlier stops are chosen to find the most species with that ending:

    19:55-20:30    35 min  Drive to Town Park via Mill Pond
    20:30-20:35     5 min  Stop 10: Town Park
                 +0.0 species, 43.0 so far

The last stop is made even if it adds nothing, so you can put your own garden in sites.csv and
drives.csv, with no checklists.

## What's proved, and what's only tested

A proved rule holds for every input, while a tested one has held for the inputs that we tried. The
proofs are about the plan, after your files are read and before it's printed. These rules are proved:

- A species adds at most one to the expected total, however many stops offer it. No species is listed
  twice, within or across checklists.csv and today.csv.
- A bird that you've found today adds exactly one. It's never a target again, and never hangs on a
  visit.
- Each stop adds its chance of a bird times the part that earlier stops missed. That chance comes from
  the site's estimates for the minutes of that visit, allowing for earlier visits there, including
  today's.
- No bird is counted at a stop, made its target or said to hang on it, unless one of your checklists
  has it at that site.
- A bird that a site has only on [twilight lists](#how-chances-are-estimated) gets an estimate of zero
  in each quarter hour that none of them overlaps.
- Every visit is within the site's opening hours, lasts at least 5 minutes and ends by dusk.
- No stop is at a site that's closed for nesting, even on the closure's first or last day, and no drive
  passes through one. But the program has no map, so it trusts that a drive which you list doesn't.
- Each drive, including a replan's first, takes the time that you listed for it, or else for the way
  back. If you listed neither, it's the quickest chain of your drives that passes no site that's closed
  for nesting or all day.
- The drives, waits and visits fill the time from midnight, or in a replan from now, to dusk, with no
  gap or overlap. No visit or drive is left out or shortened by a wait.
- With `--finish`, the last stop is at that site and runs until dusk. It begins when you get there, or
  when the site opens if that's later, and the rules above hold for it too. Once the name has been found
  among the sites that open that day, it's refused only if the hours or a replan's drive rule out the
  last 5 minutes before dusk.

Everything else is only tested, including these jobs that the proved rules rely on:

- Reading your files and options is only tested, as is handing them to the planner. That covers hours,
  joining periods that touch or overlap, closure dates, and which rows make up a checklist.
- So is deciding which entries count as a bird found, and thus that a hybrid, a domestic bird, a "sp.",
  a `?` or a count of 0 is left out.
- So is deciding whether two names mean the same site or the same bird, and finding the finish by its
  name.
- The estimates are only tested, as is adding them up over a visit, and using each for the right bird
  and time. So is the rule that a miss, on a checklist or today, never raises a bird's chance, and the
  rule that the tide turns only when your table says or at midnight.
- It's only tested which lists are twilight lists, that they're lined up by sunrise, and that they
  change no other chance outside their quarter hours.
- All that's printed is only tested, including the totals, which birds are named or starred, and the
  exit codes. So is the rule that the stay at a finish isn't split into two stops.
- It's only tested that good files and options are accepted, and that a run doesn't crash or hang.
- [Finding a good route](#how-good-the-route-is) is only tested, since a plan with no stops, or none but
  the finish, would satisfy the proofs.

Nobody has yet compared the estimates with a real big day.

## The fine print

### Hours and drives

- A closing time such as `8:00` is refused, so write `08:00`, `20:00` or `8:00 PM`. With two digits it's
  by the 24-hour clock, so `sunrise-10:00` ends in the morning.
- A closing time of `12:00 AM` or `00:00` is `24:00`. Split hours that run past midnight. For
  `22:00-02:00` write `00:00-02:00; 22:00-24:00`, and for `sunrise-02:00` write
  `00:00-02:00; sunrise-24:00`.
- A chain of drives may pass a site outside its hours, but not one that's closed all day or for nesting.
  A listed drive keeps its time even if a chain is quicker.

### Which birds count

`Sora 2`, `Sora heard` and `Sora seen` are refused, since a count or a remark belongs in parentheses. A
0 in a `count` column, which eBird's export has, is read as the remark `(0)`.

An entry doesn't count if its name has a `×`, the word `hybrid`, `domestic`, `sp` or `spp`, or a lone
`x` between words, in any capitals and beside any punctuation, space or invisible character. It's
named as written under "Not counted as species".

Four kinds of remark are understood: one with a `?` in it, one that's just `0`, and one that has
`hybrid` or `domestic` anywhere in it, even `Mallard (with 2 domestic ducks)`. An entry with any of
those is named under "Not counted as species", and its list is a miss for that bird, unless another
entry has it. Other remarks mean nothing, so `Sora (maybe)` and `Sora (0 seen)` count as found.

### Replans

- Give both `--now` and `--at`. The time has to be before dusk, and `9:30` is refused, so write `09:30`
  or `"9:30 AM"`. You may be at a site outside its hours, but not at one that's closed all day or for
  nesting. The route begins with the drive from there, and uses only the sites that you can reach.
- The columns of today.csv, and any `count`, are read as in checklists.csv, and the rules for names hold
  across both files. With no today.csv, nothing has happened. Without `--now`, it isn't read.
- A row with a site, a time and minutes is a visit to any site in sites.csv, open or not. Rows that
  agree on those three are one visit, in any order. Leave all three empty for birds along the road.
  Any other mix is refused. So is a visit that takes 0 minutes, ends after now or overlaps another.
- A species that you've found counts as one in "Expected" and "so far". If it's on no checklist, skipped
  rows aside, it's named under "New today".
- Today's visits aren't checklists, and change no estimate. They count as earlier visits that missed
  every other bird. If those at a site built up odds of s, the next there, with odds of f, has the
  chance f / (1 + s + f). Other sites are unaffected.

### The finish

- The last stop runs until dusk, and lasts at least 5 minutes. It begins when you get there, or at
  midnight if it's a whole day's only stop. If the site isn't yet open for the evening, you wait.
- Its birds count as at any stop, and the earlier stops may include another visit there.
- The program exits with 2 if the site isn't in sites.csv, is closed for nesting, or isn't open for the
  last 5 minutes before dusk. So does a replan if there's no drive to it from where you are, or if that
  drive leaves less than 5 minutes. To gather outside a shut gate, list that spot as a site of its own.

### How chances are estimated

For each site and quarter hour, a checklist counts for more the closer it is in time from sunrise,
and in tide. Night and day are kept apart. If 4 of 10 like checklists had a Sora, a visit of their
length gets 4 chances in 10.5. Twice as long doubles the odds, which takes 38% to 55%. So a stay
that's much longer than a site's few checklists gets chances that may be too hopeful. A checklist
that missed a bird never raises its chance. Coming back to a site is like staying longer, while
different sites are taken as independent. Weather isn't known, so a poor day will be poor everywhere
at once.

At an hour with no list near, a site's birds get a small chance, if the light is the same. That's a
guess, and the lists share it in proportion to their minutes. So a Wood Thrush on one dawn list of 5
minutes, among nine of 60 that missed it, gets 9% for an hour at dawn and 3% for one in the afternoon.

Daylight runs from 45 minutes before sunrise until dusk, on a list's own date. A list that has some,
but more than half of its minutes in the dark, is a twilight list. It's lined up with the big day by
time from sunrise, going round past midnight. In each quarter hour that it overlaps, its finds and
misses count in full, though the tide still weighs them. In any other it counts for nothing. So only
a list that's wholly in the dark speaks for the whole night. One that's half daylight or more is a
day list, and even its owls are sought by day. To avoid both limits, split a list at first light or
at dusk.

### Limits that could surprise you

These are limits of the route:

- The day begins at the first stop and ends at the last, so the drive from home isn't in it, and nor
  is the drive back unless home is your `--finish`. It has no breaks for meals or rest.
- A nesting closure closes the road through the site too. But a tide only changes the chances, so one
  that bars the way has to go in the site's hours.
- A long stop doesn't say when to look for each bird. One from a twilight list has its chance only in
  that list's quarter hours, even if the stop runs on through noon.
- A site that opens twice in the day can get a long stop that finds nothing.
- A site that's never open when its birds are about isn't named under "Left out".
- A slow listed drive can rule out a finish that a chain of quicker drives would reach.
- If the finish has no drives, the plan is a whole day there.

These are limits of the chances:

- A lucky sighting has no cap. A Ruff on a site's only checklist, of five minutes, gets 99% from a
  whole day there.
- Many lists at one hour can outweigh the tide, so you may be sent at that hour and the wrong tide.
- A list that lasted many hours is undervalued, so its birds get too low a chance.
- After the clocks change, sun.csv needs rows for the dates of your lists from before the change.
  Otherwise those lists are lined up an hour out.
- The tide moves evenly from each turn to the next, and from a date's last to the next date's first
  if one is high and the other low. Otherwise the missing turn before a date's first or after its
  last is a guess. It's about six hours away, or at that midnight if six hours would be within the
  date. So list the days on either side of the big day, and of any checklist's date in tides.csv.

These are limits of how your files are read:

- There's no list of real species, so a typing slip or an old name is another bird.
- A hybrid, a domestic bird or a "sp." is known only by its name and by the four kinds of remark
  [above](#which-birds-count). So `gull (sp.)` and `Mallard (x Gadwall)` count, as "gull" and Mallard.
- A real name with the word "Heard" is refused, so write `HeardIsland Shag`.
- Only a plain `0` is a miss in `count`, or marks a list as incomplete in eBird's `All Obs Reported`.
  `0.0`, `00` and `FALSE` don't.
- A bare `5:30` in checklists.csv or today.csv is the morning.
- An unquoted `Sora, Mallard` loses the Mallard if another column follows `species`.
- A lone `"` as a ditto mark can swallow a checklist, with nothing under "Left out".
- A row of sites.csv that stops short of its `nesting` cell has no nesting closure.
- A closure that runs `to Feb 28` leaves February 29 open.

### How good the route is

On small cases the search is tested against every route on a ten-minute grid, with a finish and
without. Where up to four groups of sites are a long drive apart, a whole day with no finish is tested
to come within 2% of the best group alone. With a lake and a distant row of ponds, whole days and
replans at the default effort are tested to come within 2% of the plain routes along the row.

The search can still fall short. We tried about 450 made-up counties of up to 60 sites, with drives of
up to seven hours between their groups. Each plan was compared with the best that any other search
found, with other settings, a finish or, for some, more effort. The best route of all may be better
still. At the default effort, 11 of 1,141 plans fell more than 1% short, and these were the worst:

| County | Whole day | Replan | With `--finish` |
|-|-|-|-|
| A lake and a row of ponds | under 0.1% | 1.1% | 0.6% |
| Two to eight groups | 5.0% | **6.8%** (13.8 species against 14.8) | 4.8% |

On large cases, searches of different effort mostly end up within a percent or two of one another. A
higher `--effort` may help, and a lower one can miss over a tenth of the birds in such counties.

## Working on the program

`stet test` runs the quick tests. A change has to pass `stet prove --thorough`, and then
`stet test --thorough --scripts`. NOTES.md has the rules that must always hold, and the smaller ones
that this page leaves out.

The command is in `src/main.stet`. It reads the folder (`inputs`), estimates the chances (`forecast`),
searches for a route (`search`, `regions` and `moves`), and puts that route on the clock (`route`). Then
it makes the plan that the main claims are about (`plan`), and prints it (`itinerary`). A module's tests
are beside it, and those of the whole command are in `src/end_to_end/`, with a file for each topic.

`test/audit.py` checks printed plans and replans against their files, for made-up counties of up to
150 sites and 20,000 checklists. It works out each printed chance, target and star again by
`test/model.py`, a plain version of the estimates, which shows that they follow the method above. In the
largest county, it also checks that a replan from 09:30 takes no longer than the whole day's plan. In
some small ones, it asks for every site as the finish, and checks each ending and each refusal.
