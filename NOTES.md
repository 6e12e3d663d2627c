# Notes

## Open questions
- Should `gull (sp.)` and `Mallard (x Gadwall)` count? Rule 14 suggests not, but the same ticket says
  that remarks are read as before. So they count, as "gull" and Mallard.

## Rules that must always hold
1. A species adds at most one to my expected total, however many stops offer it.
2. A stop gets credit only for what my earlier stops probably missed.
3. I'm never sent to a site that's closed to protect nesting birds, or routed through one.
4. Every visit falls within the site's opening hours.
5. The printed minutes fill the day from midnight to dusk exactly, and each drive gets the time that
   I said it takes, or else the sum of my times along a chain of drives. A replan's minutes fill the
   time from now to dusk exactly, and the drive from where I am takes its full time.
6. I'm never promised a bird at a site where none of my checklists has it.
7. A list that was mostly in the dark, but not wholly, never gives me a chance of a bird outside the
   quarter hours that it covered.
8. A checklist that missed a bird never raises its chance.
9. I'm never promised a bird at a site where my checklists have it only with a "?" or a count of 0.
10. A bird that I've found today counts exactly once, and is never a target again.
11. On a given route, time spent missing a bird today never raises its total chance.
12. A plan that's printed with `--finish` ends at dusk, with a stop at that site.
13. On a date in my tide table, the tide turns only when the table says, or at midnight.
14. A hybrid, a domestic bird or a "sp." never adds to my total.

## Other rules
- A visit lasts at least 5 minutes. A site can be visited more than once, and an unbroken stay is one
  visit. But a replan's first stop is a visit of its own, even if I stay on where I am.
- A stop doesn't begin before its site first offers a bird, or end after it last does. In a replan
  that goes by the birds and the hours that are left. It may run through idle hours in between.
- The last stop of a plan with `--finish` may begin or end when its site offers no bird, but an
  earlier visit to that site may not.
- Between routes that are all but equal, fewer stops and less driving win.
- A target is a bird that the stop adds at least 10% to. Long shots of 1% or more make a short list
  up to three.
- A species hangs on a visit if skipping it would lose over four fifths of that species' chance.
  Those under 1% for the day aren't named.
- On the big day, night ends 45 minutes before sunrise, to the nearest quarter hour.
- The lists that share the small chance at an hour with no list near are those that count then, which
  include a twilight list in its quarter hours.
- A past date that isn't in sun.csv uses the closest day of the year that is.
- One tide table serves every site. A tidal stop shows the tide at each end, and each high and low
  between them.
- A checklist's tide is that at its middle. If its date is in tides.csv and its middle is past
  midnight, that's the next date's tide, or if that date isn't listed, the tide keeps its pace.
- Checklist rows with the same site, date, time and minutes are one checklist.
- Rows are skipped, and counted under "Left out", if they're after the big day, out of season, at an
  unlisted site, untimed, or marked by eBird as incomplete.
- In any file, a row is refused if it has something to the right of the last heading.
- A species cell is refused if it has a comma, "&", "+", "|", a tab or a line break between words, or
  a parenthesis with no partner. Inside parentheses, those and ";" are just part of the remark.
- It's also refused if a word or a "?" follows a remark, as in "Yellow-rumped (Myrtle) Warbler".
- A name is refused if it has a digit, or if ":", "=", a bracket or a spaced dash is between its
  words, as in "Sora 2" and "Sora - male". So is one with the word "heard" or "seen" outside
  parentheses, in any capitals and beside any punctuation.
- A name is refused if it's the English plural of another listed species, or holds one with an
  "and", such as "Soras" or "Sora and Mallard".
- Species' names ignore capitals, spaces, punctuation, invisible characters and remarks. Names with
  "/" or "?" don't count, and nor do "-", "none", "nothing", "nil" and "no birds".
- An invisible character may be within "hybrid", "domestic", "sp" or "spp", or be all that parts one
  of them or an "x" from the next word. But an "Sp" that runs on into small letters is no word.
- An "x" that a space parts from the rest of a name makes it a hybrid even at either end.
- A name that's refused, such as "Mallard - hybrid", is refused even if it wouldn't have counted.
- "Not counted as species" and "Not in sites.csv" each name the first eight, and count the rest. In a
  replan, today's entries get their places before those of the checklists, but are printed after them.
- Sites' names ignore capitals, extra spaces, invisible characters and the style of an apostrophe or
  a dash.
- Hours that run backwards and don't end at midnight, such as 22:00-02:00, are refused. With `sunrise`
  or `dusk` in them, they mean that the site doesn't open then.
- Hours that could begin in the morning or the afternoon are refused, such as 1:00-5:00 PM,
  6:00-10:00 and 6:00-dusk. So is a dusk before noon. Any time with no AM or PM that isn't refused is
  by the 24-hour clock.
- A drive may pass a site outside its hours, but not one that's closed all day.
- A listed drive keeps its time even if a chain of others is quicker. One of 0 minutes has no line.
- If no stop is worth making, the exit code is 0, and the itinerary is one long wait. With `--finish`,
  it has just the last stop.
- A visit in today.csv may begin as another ends, with no time for the drive. Of two that overlap, the
  one further down the file is refused.
- If a checklist has "Soras" and today.csv has "Sora", it's the line of today.csv that's refused.
- A bird that the checklists have only with a "?" or a count of 0 is "New today" when I find it.
