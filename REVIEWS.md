# Reviews

## 2027-01-06, of a9f4c44

**No bug found.**

What was tried, on the built program:

- 2,000 random `--play` sessions of 1 to 64 slots, against a new model of README.md's rules with a
  minimax of its own. They mixed listed moves, `best`, hints, undos, resignations, forbidden moves and
  leaving early. All the printed text (but for its spacing) and every exit code agreed. Each saved
  broadcast was well-formed, named the loser, and was the one that its replay arguments give.
- A search of about 470 long lines for the slowest. It took 0.9 s and 63 MB.
- Empty, overlong and misspelled lines and moves, huge numbers, leftover moves, bad UTF-8, Unicode
  spaces, CRLF, closed input, a 20 MB line after 20,000 undos, and the report piped into `--play`.
- `--out` through links, to a FIFO, to standard output, to a folder, from two runs at once, and with
  the write cut short, which kept the old file.
- Frames in Chromium of a match lost from the start, a blundering one, and 64 sedans (159-159) through
  to its restart.
- The library from a new project: README.md's example, a line with no sedans, and one solver shared
  by 511 lines, which played the same matches as fresh ones.

For the owner to decide. None of these breaks README.md or NOTES.md:

1. **The solver's favorite can't resign, even when it's behind on welds.** In
   `echo resign | tmp/main --play cobalt`, Cobalt is 1-0 down and is told "Cobalt can't resign, since
   the solver would win the match for it". The ticket lets any team on turn resign. This person can
   only play on, or `quit` with no result or broadcast. It's the open question in NOTES.md.
2. **"Resume with:" leaves out `--out`.** Quit `--play both --out match.svg`, resume with the printed
   arguments and finish, and nothing is saved, with no warning. NOTES.md says that it's left out. The
   broadcast can still be made from "Replay with:".
3. **A bad `--out` is only found after the whole match.** `--play both --out nodir/x.svg` plays to the
   end, and then exits with 1. "Replay with:" is printed first, so the match can be recovered.
4. **Ctrl-C or a hangup during `--play` prints no "Resume with:".** The moves then have to be copied
   from the printed rows, leaving out any that were undone.

## 2027-01-06, of aa8d606

**No bug found.** The code is the same as in the review above, so this one looked elsewhere.

What was tried, on the built program:

- The commentary, against a new model that carries each ripple's origin along with it. Random matches
  on all 4,095 lines of up to 12 slots, and on 128 that begin with up to 63 gaps, gave 51,760 beats.
  Every remark, culprit, age, winner and named loser agreed.
- Chromium's own reading of the animation, at four moments of every beat of 40 random matches (1,135
  beats), on the first, second or third loop. The score, the sparks, the counts of weld marks, arrows
  and sedans, and the moment of the caption were right.
- Live playback (about 60 frames a second, also with 64 sedans), a wide window, a broadcast in an
  `<img>`, two in one page, and one with its animation stripped out. Only Chromium was tried.
- A guided search of about 24,000 long lines for the most positions. The worst had about 334,000, and
  took 0.8 s and 70 MB.
- "Certain after beat 3" on 64 sedans, which looks far too early. A separate search confirmed it.
- `--play` on a socket and a non-blocking pipe, stopped or resized in the middle of a line, with
  Ctrl-D, a byte-order mark and a minute's idleness, and with standard error closed or full.
- A slow, full or closed standard output, repeated and joined options, a missing option value, and
  `--out` with a 255-byte name, bad UTF-8, a private file and the file that the dialog is printed to.
- The library from a new project: 40 long lines on one solver, each played again from its own orders.

For the owner to decide. The four points above are still open too:

1. **Two broadcasts pasted into one HTML page share their arms.** Put the text of `--line SSSSSS 3-4`
   and then that of `--line SSSSSS 9-10` in a page. On the second one's first beat, the commentary
   says "Amber 9 bows to Cobalt 10." and the sparks are at arm 9, but arm 3 bows and arm 9 stays
   upright. It isn't counted as a bug, since README.md only offers a file to open in a browser, and a
   broadcast is right by itself or in an `<img>`. If pasting is meant to work, it breaks rule 8.
2. **A `Solver` that is shared between lines keeps growing.** Its comment says that it "serves any
   number of matches", but 40 different lines of 64 slots, with four gaps each, took 1.6 GB. Nothing
   tells a caller to make a new one for each line. The command only ever solves one.
3. **A long line with no gaps can run out of choices.** With 64 sedans and `best` on every turn, Amber
   has no bow to choose after beat 17 of 66, and `--play` asks Cobalt 23 times running for its only
   move, `10-9`. That follows the rules, but Cobalt is the favorite, so it can't resign to skip them.
4. **`--out match.ppm` writes SVG, with no warning.** SPEC.md allows either format, and README.md only
   offers SVG.
