# Notes

## Open questions
None.

## Rules that must always hold
1. No card puts a hole, fixed or not, in or on the edge of one of its green's steep zones, or of a
   patch that's resting that day, even where the zone or patch wraps past north. That holds for the
   figures that are printed, with or without `--round`.
2. Every hole is checked and printed by its own green's reference.
3. A reference is never guessed. A green without one is an error.
4. The error for a steep hole names the green and the line.
5. A hole on safe ground is never refused as steep.
6. An open day's card shows every green once. A green moves on to its next free position every day,
   unless the course is closed or the green has a pin.
7. No line of the file is skipped or rounded without a word. What can't be read exactly is an error.
8. A date's card is the same whichever other dates are asked for, and an accepted dated line never
   changes a card before its own first date.
9. With two or more positions free, a green never takes the rotation position that it last used.
10. `--round` never changes which position a green takes on a date, or what's refused.
11. In every row, Compass is Reference plus Angle as they're printed, going round at 360.
12. No file is accepted with a zone or patch that's more than half a ring, but not a whole one.
13. A card says that a green's hole is in the same spot as on the last open day exactly when it is.
14. Every pin is on its day's card, either as a `fixed` row or in a line that says it isn't used.

## Other rules
- Any mistake in the file stops every card, whatever dates were asked for.
- Reading stops at the first line that can't be read, such as one whose range of days ends before
  it begins. Once all of them can, every other mistake is listed at once, in the order of the lines.
- The error for a line that can't be read names its green, unless its first word is `green` or is
  unknown, since that could be a misspelled `green`.
- A hole or pin that's in several zones gets one error, which names the first of them. A pin that's
  in no steep zone gets one for the first resting patch that it's in.
- Each pin after a green's first for a date is a mistake, even at the same place, and names the
  first. A pin that's a mistake still holds its green's rotation when free positions are looked for.
- A range of days may begin before `start`, if it doesn't end before it. Those days don't count.
- A green without a reference isn't checked against its zones or patches. Neither it nor a green
  without holes is also reported as having no free position.
- A hole on the center marker is in every zone or patch that starts at distance 0, whatever its angle.
- There's no margin: a hole that's 0.01 outside an edge is accepted, and may be rounded to there.
- A green without a reference is an error even if it has no zones. The error gives its `green` line.
- A zone whose two bearings are the same, or are `360 to 0`, is refused, since it could mean one
  direction or all of them. So is one that gives its farther distance first.
- A zone or patch that's too wide is a line that can't be read. Its error swaps the bearings as
  they're written.
- A zone may have no depth, as in `steep 4.5 to 4.5`, and may overlap or repeat another.
- A number may be written as `.5`, `5.` or `4.500`, since none of those has to be rounded.
- In the course's name, a run of spaces or tabs is printed as one space.
- A name's first word ends at a space or a tab, so `closed-loop` and `closed#2` are names.
- A green's number, its reference, `course`, `start` and `units` may be given only once.
- Within a green, only the order of the holes matters to the cards.
- Days are counted from `start` for every green, so adding or removing a hole can change any day's
  card, and repeat yesterday's position.
- Greens are printed in the file's order, and cards in the order that they were asked for, with a
  line to cut along between them. `--days` counts from each date. One bad date stops every card.
- A green may have a single hole or repeat a position, though its hole then doesn't move. Each `hole`
  line counts as a position of its own, and a pin counts as none, even at the same place.
- The file is UTF-8, and its keywords are in lower case. A control character other than a tab, or a
  text direction mark, is refused even in a comment, where it could hide a zone.
- Today's date isn't guessed: with no date and an unknown time zone, the exit code is 2. A machine
  that has no time zone set at all counts as UTC.
- `--round` leaves a row just as it is on the plain card if, with both figures rounded, its hole would
  break rule 1. Rounding only one of them isn't tried. Each such green gets a line under the legend.
- Files are checked, and free positions found, by the surveyed figures alone. So rounding never
  rescues a steep or resting hole, and two positions may round to the same figures on days running.
- A distance below 0.5 rounds to 0, which is the center marker. Its angle is still printed.
- On any card, Reference keeps its value but not its spelling, so `045` is printed as 45°, `350.50` as
  350.5°, and `360` as 360°.
