# Notes

## Open questions
None.

## Rules that must always hold
1. No card puts a hole, pinned or not, in or on the edge of one of its green's steep zones, or of a
   patch that's resting that day, even where the zone or patch wraps past north. That holds for the
   figures that are printed, with or without `--round`.
2. Every hole is checked and printed by its own green's reference. In every row, Compass is Reference
   plus Angle as they're printed, going round at 360.
3. A reference is never guessed. A green without one is an error on its `green` line, even if it has
   no zones, and isn't checked against its zones or patches, or for a free position.
4. The error for a steep hole names the green and the line, and a hole on safe ground never gets one.
5. An open day's card shows every green once. A green moves on to its next free position every day,
   unless the course is closed or the green has a pin. With two or more positions free, it never takes
   the one that it last used.
6. No line of the file is skipped or rounded without a word. What can't be read exactly is an error.
7. A date's card is the same whichever other dates are asked for, and an accepted dated line never
   changes a card before its own first date.
8. `--round` never changes which position a green takes on a date, or what's refused.
9. No file is accepted with a zone or patch that's more than half a ring, but not a whole one.
10. A card says that a green's hole is in the same spot as on the last open day exactly when it is.
11. Every pin is on its day's card, either as a `fixed` row or in a line that says it isn't used.

## Other rules
Reading the file:
- The file is UTF-8, and its keywords are in lower case. A control character other than a tab, or a
  text direction mark, is refused even in a comment, where it could hide a zone.
- A green's number, its reference, `course`, `start` and `units` may be given only once.
- A number may be written as `.5`, `5.` or `4.500`, since none of those has to be rounded.
- The words of the course's name end at a space or a tab, so `closed-loop` and `closed#2` are names.
  They're printed with one space between them.
- A zone or patch can't be read if it gives its farther distance first, or if its two bearings are
  the same or are `360 to 0`, which could mean one direction or all of them. Nor can one that's too
  wide, whose error swaps the bearings as they're written.
- A range of days can't be read if it ends before it begins.
- The error for a line that can't be read names its green, unless its first word is `green` or is
  unknown, since that could be a misspelled `green`.

Checking it:
- A zone may have no depth, as in `steep 4.5 to 4.5`, and may overlap or repeat another.
- A hole on the center marker is in every zone or patch that starts at distance 0, whatever its angle.
- A hole or pin that's in several zones gets one error, which names the first of them. A pin that's
  in no steep zone gets one for the first resting patch that it's in.
- Each pin after a green's first for a date is a mistake, even at the same place, and names the
  first. A pin that's a mistake still holds its green's rotation when free positions are looked for.
- A green with no free position gets one error, with the first such date. A green without holes isn't
  also reported for that.
- A range of days may begin before `start`, if it doesn't end before it. Those days don't count.

The cards:
- Within a green, only the order of the holes matters to the cards.
- A green may repeat a position. Each `hole` line counts as a position of its own, and a pin counts as
  none, even at the same place.
- A row's compass point is the nearest of the eight. Lines that name greens are in the file's order.
- Reference keeps its value but not its spelling, so `045` is printed as 45°, `350.50` as 350.5°, and
  `360` as 360°.
- With `--round`, a distance below 0.5 goes to 0, which is the center marker. Its angle is still
  printed.
- Today's date isn't guessed: with no date and an unknown time zone, the exit code is 2. A machine
  that has no time zone set at all counts as UTC.
