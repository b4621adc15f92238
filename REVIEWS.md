# Reviews

## 2027-01-06, at 227ff15 (after `--round`)

No bug was found.

### What was tried, on the built program
- 6,000 random files against a separate model written for this review, for 40 days each, with and
  without `--round`. They mixed wrapping zones, edges and a hundredth to each side, halves, the center
  marker, closures, patches and pins. The cards of the 3,727 accepted files matched word for word, and
  1,025 of those had a row that couldn't be rounded. The rest gave the right lines, greens and exit code.
- Odd text: a byte-order mark, CR LF, Latin-1, a no-break space, a zone hidden in a comment behind six
  kinds of line break, names with `#` or emoji, `5,5`, `5.555`, `green 01`, and the largest distance.
- Odd files: empty, given twice over, cut short, a link, a pipe, a folder, and the program's own cards.
  Output that's full or closed.
- Bad dates and options, the years 1 and 9999, the largest `--days`, and twelve settings of TZ.
- Size: 18 greens with a pin every day and a patch and a closure every week take 1.3 s with ten years
  of lines, and 12 s with thirty (227,000 lines). The example's 2.9 million cards up to 9999 take 17 s.

### For the owner to decide
None of these breaks a written rule, but each could hurt a user. The worst is first, and every green
here has `reference 0`.
1. **Rounding can use up a hole's clearance without a warning.** With `steep 6.01 to 12 bearing 340
   to 20`, `hole 5.5 angle 0` is printed as 6 yd, a hundredth from the slope, for a crew that only
   paces. Should a paced hole need a margin?
2. **The riskiest rows are the ones that the crew can't pace.** With `steep 6 to 12 bearing 340 to
   20`, `hole 5.99 angle 0` stays 5.99 yd on a rounded card, which says "Don't round green 1". The crew
   has no tape, and isn't told which side is safe. This is the open question in NOTES.md.
3. **A file that's cut short can lose steep ground.** `hole 8 angle 100` is refused when the last line
   is `steep 6 to 12 bearing 340 to 120`. Without the file's last two bytes, the zone ends at 12, and
   the hole is printed. The grammar has no end mark, so what's left is a valid file.
4. **A hole can stay in one spot for two days without a warning.** `hole 5.6 angle 88` and `hole 6.4
   angle 92` both round to 6 yd at 90°. A `pin` at the place of the rotation's next hole does the same.
5. **Tidying the file changes cards that may be printed already.** With two holes and `start
   2027-01-01`, deleting an expired `closed 2027-01-02` moves 5 January from position 2 to 1. With no
   closure, adding a third hole on the evening of 3 January gives position 1 on both the 3rd and 4th.
