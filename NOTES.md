# Notes

## Open questions
- Does a steep hole stop only the card of its own day? Here any mistake in the file stops every
  card, so that it's found when the file is written, and not on the morning that the hole is cut.
- Is a hole on the center marker in a zone that starts at distance 0? Here it is, whatever its
  angle, because the marker is that zone's corner.
- Must a hole keep some distance from a zone? The spec gives no margin, so a hole that's 0.01
  outside an edge is accepted. To get a margin, draw the zone larger.

## Rules that must always hold
1. No card puts a hole inside one of its green's steep zones or on the edge of one, even where the
   zone wraps past north.
2. Every hole is checked and printed by its own green's reference.
3. A reference is never guessed. A green without one is an error.
4. The error for a steep hole names the green and the line.
5. A hole on safe ground is never refused as steep.
6. A card shows every green once, and each green moves on to its next position every day.
7. No line of the file is skipped or rounded without a word. What can't be read exactly is an error.
