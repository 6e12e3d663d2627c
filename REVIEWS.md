# Reviews

## 2027-01-09, at 4c8b56d

Every run has `--date 2027-05-15`, with sunrise at 05:40 and dusk at 20:35.

**Tried:** `--finish` at the edge of each rule (drive, hours, nesting, a replan), odd names of birds,
odd hours, lists of mixed lengths, and files that are doubled, cut short, empty or linked. About
1,400 made-up counties were planned with and without a finish, and at more effort. A 270 MB eBird
export took 1 s, and 150 sites a few minutes apart took 26 s. I saw no panic, no fault in a plan's
minutes, hours or ending, and three bugs.

### Bug 1. A dawn bird is likelier in the afternoon, when I've never been there

checklists.csv has ten lists at Woods, all from 06:00. One lasted 5 minutes and had a Wood Thrush.
The other nine lasted 60 minutes and had nothing.

    Woods,2026-05-01,06:00,5,Wood Thrush
    Woods,2026-05-02,06:00,60,
    (and the same for each day up to 2026-05-10)

| Woods' `hours` | Wood Thrush, as printed |
|-|-|
| `06:00-07:00` | 9% |
| `09:00-10:00` | 4% |
| `15:00-16:00` | **26%** |

The hour from 15:00 should get less than the hour in which the bird was found. README.md says that a
list counts for more the closer it is in time, and NOTES.md that an hour with no list near gets "a
small chance". If the nine misses last 120 minutes, it's 5% at 06:00 and still 26% at 15:00. With
the find on a 10-minute list, it's 9% and 15%. Lists of mixed lengths are ordinary, and these chances
choose the route and the targets.

### Bug 2. A replan can miss a fifth of the birds, and drives past them

This makes a lake with ten dawn birds, and five hours away, a row of eight ponds with one each:

    printf 'date,sunrise,dusk\n2027-05-15,05:40,20:35\n' > sun.csv
    printf 'site,hours,nesting,tide\nLake,always\n' > sites.csv
    printf 'from,to,minutes\nLake,Pond 1,300\n' > drives.csv
    echo site,date,time,minutes,species > checklists.csv
    for y in 2026 2025 2024; do echo "Lake,$y-05-15,06:00,30,A;B;C;D;E;F;G;H;I;J"; done >> checklists.csv
    i=0; for bird in K L M N O P Q R; do i=$((i+1))
      echo "Pond $i,always" >> sites.csv
      [ $i = 1 ] || echo "Pond $((i-1)),Pond $i,5" >> drives.csv
      for y in 2026 2025 2024; do echo "Pond $i,$y-05-15,17:00,30,$bird"; done >> checklists.csv
    done

`--now 10:00 --at Lake` expects **8.8** species. It drives through Pond 2 without stopping, never
goes to Ponds 6 to 8, and ends with 75 minutes at Pond 4 for its one bird. The same command with
`--finish "Pond 1"` expects **10.8**, and stops at all eight ponds. That route is allowed without
`--finish` too, so the right answer is at least 10.8. (`--effort 100` gives 10.9.) The spec asks for
the most species, and README.md allowed for "a percent or two", or 5%.

With twelve ponds of two birds each and twenty birds at the lake, it's 18.6 against 23.7. A made-up
county of 32 sites, where the long drive was only two hours, gave 12.9 against 16.0, and just 14.1
with `--effort 100`. The worst that I saw for a whole day was 32.9 against 35.6.

### Bug 3. Hybrids, domestic birds and "sp." can count as species

    Marsh,2026-05-15,07:00,30,Mallard; Domestic Mallard; Mallard hybrid; Mallard×Gadwall; gull sp.

The space in `gull sp.` is a no-break space (U+00A0), as in pasted text. With Marsh always open, the
plan expects **4.7** species, has all five as targets at 95%, and leaves nothing out. It should
expect 0.9, and name the last four under "Not counted as species". NOTES.md says that hybrids,
domestic birds and names with "sp." don't count, and that names ignore spaces, punctuation and
invisible characters. `gull sp.*`, and `Mallard x Gadwall` with no-break spaces, count too. In
today.csv, such entries add to "species found".

### For the owner to decide

These follow README.md or NOTES.md, or neither rules them out, but they could hurt.

- **Open until midnight.** `sunrise-12:00 AM` and `sunrise-00:00` are read as "Closed all day", as is
  `dusk-sunrise`. In `00:00-02:00; sunrise-12:00 AM`, the daytime is lost with no word at all.
  `06:00-12:00 AM` is refused. Should these be too?
- **Remarks.** In today.csv, `Sora (not seen)` counts as found, so it's never sought again, while
  `Mallard (with 2 domestic ducks)` doesn't count. On a checklist, `Sora (maybe)` is a sure find, and
  `gull (sp.)` is the species "gull".
- **Other words in a name.** `Mallard drake`, `possible Sora`, `no Sora` and `Sora or Virginia Rail`
  are each a species of their own. Only today.csv's get "check the spelling".
- **A short row in sites.csv** has no nesting closure. So if the file is cut off after `Spit,always`,
  I'm sent to the Spit.
- **Ditto marks.** In a file typed by hand, a lone `"` in a notes column on two rows running makes the
  second checklist vanish, with nothing under "Left out".
- **An empty today.csv.** README.md says to empty it before the next big day, but a file of no bytes
  then exits with 1: "there are no headings".
- **A finish that could be reached is refused.** At 19:45, with a listed drive home of 60 minutes and
  two of 5 by way of another open site, `--finish Home` exits with 2.
- **A finish with no drives.** If I forget my garden in drives.csv, a whole day's plan is 1,235
  minutes there, with exit code 0. "Left out" does name the sites that were cut off.
- **Limits that you've already accepted** are as README.md says. An owl on a half-dark list from 20:05
  gets 47% from 12:00 to 15:00. A Ruff on one 5-minute list gets 99%. A bare `1:30` in today.csv is the
  night. An unquoted `Sora, Mallard` before another column loses the Mallard.

## 2027-01-09, a second look, at 2072589

Runs have the date, sunrise and dusk above, unless they say otherwise. I didn't retry the three bugs
above, and no code has changed since.

**Tried:** tide tables of one to five turns a day, sites that open several times a day, lists of up
to 24 hours, the `count` column, encodings and line endings, odd options, a full disk, and big days
on January 1, on February 29 and just after the clocks change. 500 made-up counties had drives of 0
minutes and sunrise or dusk at midnight among them. Each was also replanned from 00:00, and planned
with every site always open, and no search fell more than 3% and 0.15 species short of another that
it could have matched. 400 sites with 60,000 checklists took 41 s, and the example's plan is the
same on one core as on four. I saw no panic or hang, and two more bugs.

### Bug 4. Where there's one high and one low a day, it invents a low tide and sends me to it

Much of the Gulf coast has such tides. This table is complete, and runs on into the next day:

    printf 'date,sunrise,dusk\n2027-05-15,05:40,20:35\n' > sun.csv
    printf 'site,hours,nesting,tide\nFlats,18:45-19:45,no,low\n' > sites.csv
    echo from,to,minutes > drives.csv
    printf 'site,date,time,minutes,species\nFlats,2026-05-15,18:30,60,Dunlin\n' > checklists.csv
    printf 'date,time,tide\n2027-05-15,00:30,low\n2027-05-15,13:00,high\n2027-05-16,01:20,low\n' > tides.csv

The stop from 18:45 to 19:45 is printed with **tide low** and Dunlin **65%**. It's halfway from the
13:00 high to the 01:20 low, six hours from either, so it should say "tide falling", with a much
lower chance. If that low is moved to 23:59 on the 15th, which is only 81 minutes sooner, the same
stop gets "tide falling" and 28%. README.md asks for each high and low, and NOTES.md says that a stop
shows the tide at each end. Nothing says that there have to be four a day, and there's no warning.

It happens in the morning too. With a low at 21:40 on the 14th, a high at 11:50 and a low at 23:00,
a stop from 05:00 to 08:30 is "tide low to rising", though it begins over seven hours after the low.
With the flats always open and a wood to choose from, both tables gave a route that's timed for the
low that isn't there, with shorebirds at about 80%.

### Bug 5. An eleven-hour stop that can find nothing

sites.csv has `Marsh,sunrise-17:00; 19:00-dusk,no,`, and the checklists are:

    Marsh,2026-05-15,22:00,30,Barred Owl
    Marsh,2026-05-14,20:00,90,Woodcock

The plan has **Stop 1 from 05:40 to 17:00**, with `+0.0 species` and no targets, and then Stop 2 from
19:00 for the Woodcock at 44%. Neither bird has any chance during Stop 1. It should wait until 19:00
and make one stop, as it does if the hours are just `19:00-dusk`, for the same 44%. NOTES.md says
that fewer stops win between routes that are all but equal. No bird is lost, but 680 minutes of rest
are printed as watching.

### For the owner to decide

- **Near high tide can beat low tide, for a low-tide bird.** Flats has 100 hour-long lists from 07:30,
  all at low tide and all with a Dunlin. On the example's day (high 07:35, low 13:45), an hour from
  09:00, "tide high to falling", gets 61%, and the hour around low water gets 23%. With ten lists
  it's 13% and 23%. So the more I've been at low tide, the further from it I'm sent. Should the tide
  outweigh the hour at a tidal site?
- **The `count` column.** Only a plain `0` is a miss. With `0.0`, `00`, `?` or `1?` there, the bird is
  a sure find, and gets 95% from a day's stay. So does `Sora (00)`. Does rule 9 cover these? Likewise
  only `0` in `All Obs Reported` marks a list as incomplete, and `FALSE` doesn't.
- **When the clocks change.** If sun.csv has only 2027-03-20, with sunrise at 07:00, a Cardinal heard
  from 05:45 to 06:10 on March 5, at first light by winter time, is taken for a night bird. It gets
  96% from midnight to 06:15, and then the plan stops watching.
- **A site that's never open for its birds** isn't under "Left out". With only a 03:00 owl list, and
  hours of `sunrise-dusk`, neither the site nor the owl is mentioned.
- **Last year's today.csv** counts in full, even if it has a `date` column that says 2026, as an eBird
  export does. And a replan doesn't say that it found no today.csv, so `Today.csv` may just give
  "0 species found".
- **Long lists are undervalued.** If 4 of 10 lists from 06:00 to 18:00 had a Sora, that very visit gets
  25%, and not README.md's 38%. A bird on an overnight list, from 16:00 for 18 hours, gets 21% from
  the whole day.
- **A closure from `Dec 1 to Feb 28`** leaves the site open on February 29.
