# Notes

## Rules that must always hold
1. A species adds at most one to my expected total, however many stops offer it.
2. A stop gets credit only for what my earlier stops probably missed.
3. I'm never sent to a site that's closed to protect nesting birds, or routed through one.
4. Every visit falls within the site's opening hours.
5. The printed minutes exactly fill the time from midnight, or in a replan from now, to dusk.
6. Each drive, including a replan's first, gets the time that I said it takes, or else the sum of my
   times along a chain of drives.
7. I'm never promised a bird at a site where none of my checklists has it, or where they have it only
   with a "?" or a count of 0.
8. A list that was mostly in the dark, but not wholly, never gives me a chance of a bird outside the
   quarter hours that it covered.
9. A checklist that missed a bird never raises its chance.
10. A bird that I've found today counts exactly once, and is never a target again.
11. On a given route, time spent missing a bird today never raises its total chance.
12. A plan that's printed with `--finish` ends at dusk, with a stop at that site.
13. On a date in my tide table, the tide turns only when the table says, or at midnight.
14. A hybrid, a domestic bird or a "sp." never adds to my total. That goes by its name, and by the
    remarks that README.md lists.

## Other rules

### The route
- A site can be visited more than once, and an unbroken stay is one visit. But a replan's first stop
  is a visit of its own, even if I stay on where I am.
- A stop doesn't begin before its site first offers a bird, or end after it last does, though it may
  run through idle hours in between. In a replan that goes by the birds and the hours that are left.
  The only exception is the last stop of a plan with `--finish`.
- Between routes that are all but equal, fewer stops and less driving win.
- If no stop is worth making, the exit code is 0, and the itinerary is one long wait. With `--finish`,
  it has just the last stop.

### What's printed
- A target is a bird that the stop adds at least 10% to. Long shots of 1% or more make a short list
  up to three.
- A species hangs on a visit if skipping it would lose over four fifths of that species' chance.
  Those under 1% for the day aren't named.
- A tidal stop shows the tide at each end, and each high and low between them.
- A drive of 0 minutes has no line.
- "Not counted as species" and "Not in sites.csv" each name the first eight, and count the rest. In a
  replan, today's entries get their places before those of the checklists, but are printed after them.
- A bird that the checklists have only with a "?" or a count of 0 is "New today" when I find it.

### Light and tide
- On the big day, the end of the night is rounded to the nearest quarter hour.
- The lists that share the small chance at an hour with no list near are those that count then, which
  include a twilight list in its quarter hours.
- A past date that isn't in sun.csv uses the closest day of the year that is.
- One tide table serves every site. A checklist's tide is that at its middle. If its date is in
  tides.csv and its middle is past midnight, that's the next date's tide, or if that date isn't
  listed, the tide keeps its pace.

### Rows and hours
- In any file, a row is refused if it has something to the right of the last heading.
- Checklist rows with the same site, date, time and minutes are one checklist.
- Checklist rows are skipped, and counted under "Left out", if they're after the big day, out of
  season, at an unlisted site, untimed, or marked by eBird as incomplete.
- A visit in today.csv may begin as another ends, with no time for the drive. Of two that overlap, the
  one further down the file is refused.
- Hours are refused if they run backwards and don't end at midnight (22:00-02:00), or could begin in
  the morning or the afternoon (1:00-5:00 PM, 6:00-10:00 and 6:00-dusk). But backward hours with
  `sunrise` or `dusk` in them mean that the site doesn't open then.
- A dusk before noon is refused.
- Any time with no AM or PM that isn't refused is by the 24-hour clock.

### Names
- Sites' names ignore capitals, extra spaces, invisible characters and the style of an apostrophe or
  a dash.
- Species' names ignore capitals, spaces, punctuation, invisible characters and remarks.
- A name with "/" or "?" doesn't count, and nor do "-", "none", "nothing", "nil" and "no birds". An
  "x" that a space parts from the rest of a name makes it a hybrid even at either end.
- An invisible character may be within "hybrid", "domestic", "sp" or "spp", or be all that parts one
  of them or an "x" from the next word. But an "Sp" that runs on into small letters is no word.
- An entry is refused if it seems to be more than one bird's name and its remarks, even if it wouldn't
  have counted, as with "Mallard - hybrid". Inside parentheses, anything is just part of the remark,
  even a ";". Outside them, these are refused:
  - a comma, "&", "+", "|", a tab or a line break between words, or a parenthesis with no partner
  - a word or a "?" after a remark, as in "Yellow-rumped (Myrtle) Warbler"
  - a digit, or a ":", "=", bracket or spaced dash between words, as in "Sora 2" and "Sora - male"
  - the word "heard" or "seen", in any capitals and beside any punctuation
- A name is refused if it's the English plural of another listed species, or holds one with an "and",
  such as "Soras" or "Sora and Mallard". If a checklist has "Soras" and today.csv has "Sora", it's the
  line of today.csv that's refused.
