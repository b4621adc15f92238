# Notes

## Open questions
- Does a steep hole stop only the card of its own day? Here any mistake in the file stops every
  card, so that it's found when the file is written, and not on the morning that the hole is cut.
- Is a hole on the center marker in a zone that starts at distance 0? Here it is, whatever its
  angle, because the marker is that zone's corner.
- Must a hole keep some distance from a zone? The spec gives no margin, so a hole that's 0.01
  outside an edge is accepted. To get a margin, draw the zone larger.
- Should a comment be allowed after the course's name? Here `course Heron Point  # summer` prints
  all of that on each card, so that a name can be "Pinehurst #2". Quoted names would allow both.
- Should editing a green keep its place in the rotation? Here days are counted from `start`, so
  adding or removing a hole can change any day's card, and repeat yesterday's position. The
  alternative is a start date for each green.

## Rules that must always hold
1. No card puts a hole inside one of its green's steep zones or on the edge of one, even where the
   zone wraps past north.
2. Every hole is checked and printed by its own green's reference.
3. A reference is never guessed. A green without one is an error.
4. The error for a steep hole names the green and the line.
5. A hole on safe ground is never refused as steep.
6. A card shows every green once, and each green moves on to its next position every day.
7. No line of the file is skipped or rounded without a word. What can't be read exactly is an error.

## Other rules
- Reading stops at the first line that can't be read. Once all of them can, every steep hole,
  missing reference and green without holes is listed at once.
- The error for a line that can't be read names its green, unless its first word is `green` or is
  unknown, since that could be a misspelled `green`.
- A hole that's in several zones gets one error, which names the first of them.
- A green without a reference is an error even if it has no zones. The error gives its `green` line.
- A zone whose two bearings are the same, or are `360 to 0`, is refused, since it could mean one
  direction or all of them. So is one that gives its farther distance first.
- A zone may have no depth, as in `steep 4.5 to 4.5`, and may overlap or repeat another.
- A number may be written as `.5`, `5.` or `4.500`, since none of those has to be rounded.
- In the course's name, a run of spaces or tabs is printed as one space.
- A green's number, its reference, and each line before the first green may be given only once.
- Within a green, only the order of the holes matters.
- Greens are printed in the file's order, and cards in the order that they were asked for, with a
  line to cut along between them. `--days` counts from each date. One bad date stops every card.
- A green may have a single hole or repeat a position, though its hole then doesn't move.
- The file is UTF-8, and its keywords are in lower case. A control character other than a tab, or a
  text direction mark, is refused even in a comment, where it could hide a zone.
- Today's date isn't guessed: with no date and an unknown time zone, the exit code is 2. A machine
  that has no time zone set at all counts as UTC.
