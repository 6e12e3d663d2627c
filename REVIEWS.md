# Reviews

## 2027-01-09, at 4c8b56d

Every run has `--date 2027-05-15`, with sunrise at 05:40 and dusk at 20:35.

**Tried:** `--finish` at the edge of each rule (drive, hours, nesting, a replan), odd names of birds,
odd hours, lists of mixed lengths, and files that are doubled, cut short, empty or linked. About
1,400 made-up counties were planned with and without a finish, and at more effort. A 270 MB eBird
export took 1 s, and 150 sites a few minutes apart took 26 s. I saw no panic, no fault in a plan's
minutes, hours or ending, and three bugs.

### Bug 1. A dawn bird is likelier in the afternoon, when I've never been there

checklists.csv has ten lists at Woods, all from 06:00. One lasted 5 minutes and had a Wood Thrush.
The other nine lasted 60 minutes and had nothing.

    Woods,2026-05-01,06:00,5,Wood Thrush
    Woods,2026-05-02,06:00,60,
    (and the same for each day up to 2026-05-10)

| Woods' `hours` | Wood Thrush, as printed |
|-|-|
| `06:00-07:00` | 9% |
| `09:00-10:00` | 4% |
| `15:00-16:00` | **26%** |

The hour from 15:00 should get less than the hour in which the bird was found. README.md says that a
list counts for more the closer it is in time, and NOTES.md that an hour with no list near gets "a
small chance". If the nine misses last 120 minutes, it's 5% at 06:00 and still 26% at 15:00. With
the find on a 10-minute list, it's 9% and 15%. Lists of mixed lengths are ordinary, and these chances
choose the route and the targets.

### Bug 2. A replan can miss a fifth of the birds, and drives past them

This makes a lake with ten dawn birds, and five hours away, a row of eight ponds with one each:

    printf 'date,sunrise,dusk\n2027-05-15,05:40,20:35\n' > sun.csv
    printf 'site,hours,nesting,tide\nLake,always\n' > sites.csv
    printf 'from,to,minutes\nLake,Pond 1,300\n' > drives.csv
    echo site,date,time,minutes,species > checklists.csv
    for y in 2026 2025 2024; do echo "Lake,$y-05-15,06:00,30,A;B;C;D;E;F;G;H;I;J"; done >> checklists.csv
    i=0; for bird in K L M N O P Q R; do i=$((i+1))
      echo "Pond $i,always" >> sites.csv
      [ $i = 1 ] || echo "Pond $((i-1)),Pond $i,5" >> drives.csv
      for y in 2026 2025 2024; do echo "Pond $i,$y-05-15,17:00,30,$bird"; done >> checklists.csv
    done

`--now 10:00 --at Lake` expects **8.8** species. It drives through Pond 2 without stopping, never
goes to Ponds 6 to 8, and ends with 75 minutes at Pond 4 for its one bird. The same command with
`--finish "Pond 1"` expects **10.8**, and stops at all eight ponds. That route is allowed without
`--finish` too, so the right answer is at least 10.8. (`--effort 100` gives 10.9.) The spec asks for
the most species, and README.md allowed for "a percent or two", or 5%.

With twelve ponds of two birds each and twenty birds at the lake, it's 18.6 against 23.7. A made-up
county of 32 sites, where the long drive was only two hours, gave 12.9 against 16.0, and just 14.1
with `--effort 100`. The worst that I saw for a whole day was 32.9 against 35.6.

### Bug 3. Hybrids, domestic birds and "sp." can count as species

    Marsh,2026-05-15,07:00,30,Mallard; Domestic Mallard; Mallard hybrid; Mallard×Gadwall; gull sp.

The space in `gull sp.` is a no-break space (U+00A0), as in pasted text. With Marsh always open, the
plan expects **4.7** species, has all five as targets at 95%, and leaves nothing out. It should
expect 0.9, and name the last four under "Not counted as species". NOTES.md says that hybrids,
domestic birds and names with "sp." don't count, and that names ignore spaces, punctuation and
invisible characters. `gull sp.*`, and `Mallard x Gadwall` with no-break spaces, count too. In
today.csv, such entries add to "species found".

### For the owner to decide

These follow README.md or NOTES.md, or neither rules them out, but they could hurt.

- **Open until midnight.** `sunrise-12:00 AM` and `sunrise-00:00` are read as "Closed all day", as is
  `dusk-sunrise`. In `00:00-02:00; sunrise-12:00 AM`, the daytime is lost with no word at all.
  `06:00-12:00 AM` is refused. Should these be too?
- **Remarks.** In today.csv, `Sora (not seen)` counts as found, so it's never sought again, while
  `Mallard (with 2 domestic ducks)` doesn't count. On a checklist, `Sora (maybe)` is a sure find, and
  `gull (sp.)` is the species "gull".
- **Other words in a name.** `Mallard drake`, `possible Sora`, `no Sora` and `Sora or Virginia Rail`
  are each a species of their own. Only today.csv's get "check the spelling".
- **A short row in sites.csv** has no nesting closure. So if the file is cut off after `Spit,always`,
  I'm sent to the Spit.
- **Ditto marks.** In a file typed by hand, a lone `"` in a notes column on two rows running makes the
  second checklist vanish, with nothing under "Left out".
- **An empty today.csv.** README.md says to empty it before the next big day, but a file of no bytes
  then exits with 1: "there are no headings".
- **A finish that could be reached is refused.** At 19:45, with a listed drive home of 60 minutes and
  two of 5 by way of another open site, `--finish Home` exits with 2.
- **A finish with no drives.** If I forget my garden in drives.csv, a whole day's plan is 1,235
  minutes there, with exit code 0. "Left out" does name the sites that were cut off.
- **Limits that you've already accepted** are as README.md says. An owl on a half-dark list from 20:05
  gets 47% from 12:00 to 15:00. A Ruff on one 5-minute list gets 99%. A bare `1:30` in today.csv is the
  night. An unquoted `Sora, Mallard` before another column loses the Mallard.
