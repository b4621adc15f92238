# Reviews

## 2027-01-06, at 227ff15 (after `--round`)

No bug was found.

### What was tried, on the built program
- 6,000 random files against a separate model written for this review, for 40 days each, with and
  without `--round`. They mixed wrapping zones, edges and a hundredth to each side, halves, the center
  marker, closures, patches and pins. The cards of the 3,727 accepted files matched word for word, and
  1,025 of those had a row that couldn't be rounded. The rest gave the right lines, greens and exit code.
- Odd text: a byte-order mark, CR LF, Latin-1, a no-break space, a zone hidden in a comment behind six
  kinds of line break, names with `#` or emoji, `5,5`, `5.555`, `green 01`, and the largest distance.
- Odd files: empty, given twice over, cut short, a link, a pipe, a folder, and the program's own cards.
  Output that's full or closed.
- Bad dates and options, the years 1 and 9999, the largest `--days`, and twelve settings of TZ.
- Size: 18 greens with a pin every day and a patch and a closure every week take 1.3 s with ten years
  of lines, and 12 s with thirty (227,000 lines). The example's 2.9 million cards up to 9999 take 17 s.

### For the owner to decide
None of these breaks a written rule, but each could hurt a user. The worst is first, and every green
here has `reference 0`.
1. **Rounding can use up a hole's clearance without a warning.** With `steep 6.01 to 12 bearing 340
   to 20`, `hole 5.5 angle 0` is printed as 6 yd, a hundredth from the slope, for a crew that only
   paces. Should a paced hole need a margin?
2. **The riskiest rows are the ones that the crew can't pace.** With `steep 6 to 12 bearing 340 to
   20`, `hole 5.99 angle 0` stays 5.99 yd on a rounded card, which says "Don't round green 1". The crew
   has no tape, and isn't told which side is safe. This is the open question in NOTES.md.
3. **A file that's cut short can lose steep ground.** `hole 8 angle 100` is refused when the last line
   is `steep 6 to 12 bearing 340 to 120`. Without the file's last two bytes, the zone ends at 12, and
   the hole is printed. The grammar has no end mark, so what's left is a valid file.
4. **A hole can stay in one spot for two days without a warning.** `hole 5.6 angle 88` and `hole 6.4
   angle 92` both round to 6 yd at 90°. A `pin` at the place of the rotation's next hole does the same.
5. **Tidying the file changes cards that may be printed already.** With two holes and `start
   2027-01-01`, deleting an expired `closed 2027-01-02` moves 5 January from position 2 to 1. With no
   closure, adding a third hole on the evening of 3 January gives position 1 on both the 3rd and 4th.

## 2027-01-06, at 31fefda (where the first review didn't look)

No bug was found.

### What was tried, on the built program or the release that README.md describes
- Text that resembles the grammar: about fifty odd lines, such as `green #2`, `course closed DATE`, a
  list of dates, `on DATE` after `hole` or `steep`, `1e1` and `90°`. Also UTF-16, and CR alone.
- Errors: one file with eleven mistakes, of all eight kinds that the checks find. It named the right
  zone, patch and first pin, and `check`, `print` and `--round` gave the same text and exit code.
- Twenty forms of the arguments, such as repeated options and options among the dates, and fourteen
  file names, such as `help`, a date, and one that isn't UTF-8.
- A file that arrives slowly, one that's overwritten while its cards print, and a reader that stalls
  for 6 s on a non-blocking pipe. None of 5,000 cards or 100,000 errors was lost.
- Every card's title for 400 years, and today's date in 598 time zones, matched Python's. `TZ=localtime`,
  a link out of the zone folder, is refused with exit code 2.
- 18 greens, each with 365 holes and 300 nested patches, print ten years of rounded cards in 0.8 s,
  the same from both builds. 20,000 shuffled and repeated dates gave the same cards as that run.

### For the owner to decide
The first review's five cases are still open. These are new, with the worst first. Each exits with 0,
and has `start 2027-04-01` and `reference 0` unless it says otherwise.
1. **A zone whose bearings are swapped guards the wrong ground.** If a slope across north is written
   with the smaller number first, as `steep 6 to 12 bearing 20 to 340`, then `hole 8 angle 0` is printed,
   in the middle of the slope. Zones run clockwise, as README.md says, but swapped distances are refused
   and swapped bearings aren't. Should `check` point out a zone that's over half a ring, but not whole?
2. **A mistyped year is only caught if it's before `start`.** With `start 2026-04-01` and the holes
   `5 angle 10` and `7 angle 100`, write `avoid 4 to 6 bearing 0 to 20 on 2026-05-01 to 2026-05-20` when
   2027 was meant. The card for 2 May 2027 then cuts into the patch. The summary from `check` says
   nothing of dated lines, so it can't show the slip.
3. **`course closed 2027-04-01` closes nothing** in a file with no other `course` line. It's read as
   the name, so every card is titled "closed 2027-04-01", and that day's has holes. Likewise, all of
   `course Heron Point # gate code 4412` after the keyword goes on every card, as README.md warns.
4. **A pin on a closed day is dropped without a warning.** With `closed 2027-04-02` and `pin 3 angle 0
   on 2027-04-02`, the card only says that it's closed. The ticket for dated lines asked for this, but
   someone who closes the course to the public for a tournament gets no card with its pins.
5. **Reference keeps its value, but not its spelling.** With `--round`, `reference 045` is printed as
   45°, and `350.50` as 350.5°. NOTES.md says so, but the ticket says "as it's written in the file".
