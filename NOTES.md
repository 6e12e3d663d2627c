# Notes

## Open questions
- The spec doesn't say where the day starts or ends. The plan starts at its first stop and ends at
  its last, so the drives from home and back again aren't part of the day.
- Does a nesting closure also close the road past the site? We assume so, as it's the safer reading.

## Rules that must always hold
1. A species adds at most one to my expected total, however many stops offer it.
2. A stop gets credit only for what my earlier stops probably missed.
3. I'm never sent to a site that's closed to protect nesting birds, or routed through one.
4. Every visit falls within the site's opening hours.
5. The printed minutes fill the day from midnight to dusk exactly, and each drive gets the time that
   I said it takes.
6. I'm never promised a bird at a site where none of my checklists has it.
