# Reviews

## 2027-01-06, of a9f4c44

**No bug found.**

What was tried, on the built program:

- 2,000 random `--play` sessions of 1 to 64 slots, against a new model of README.md's rules with a
  minimax of its own. They mixed listed moves, `best`, hints, undos, resignations, forbidden moves and
  leaving early. All the printed text (but for its spacing) and every exit code agreed. Each saved
  broadcast was well-formed, named the loser, and was the one that its replay arguments give.
- A search of about 470 long lines for the slowest. It took 0.9 s and 63 MB.
- Empty, overlong and misspelled lines and moves, huge numbers, leftover moves, bad UTF-8, Unicode
  spaces, CRLF, closed input, a 20 MB line after 20,000 undos, and the report piped into `--play`.
- `--out` through links, to a FIFO, to standard output, to a folder, from two runs at once, and with
  the write cut short, which kept the old file.
- Frames in Chromium of a match lost from the start, a blundering one, and 64 sedans (159-159) through
  to its restart.
- The library from a new project: README.md's example, a line with no sedans, and one solver shared
  by 511 lines, which played the same matches as fresh ones.

For the owner to decide. None of these breaks README.md or NOTES.md:

1. **The solver's favorite can't resign, even when it's behind on welds.** In
   `echo resign | tmp/main --play cobalt`, Cobalt is 1-0 down and is told "Cobalt can't resign, since
   the solver would win the match for it". The ticket lets any team on turn resign. This person can
   only play on, or `quit` with no result or broadcast. It's the open question in NOTES.md.
2. **"Resume with:" leaves out `--out`.** Quit `--play both --out match.svg`, resume with the printed
   arguments and finish, and nothing is saved, with no warning. NOTES.md says that it's left out. The
   broadcast can still be made from "Replay with:".
3. **A bad `--out` is only found after the whole match.** `--play both --out nodir/x.svg` plays to the
   end, and then exits with 1. "Replay with:" is printed first, so the match can be recovered.
4. **Ctrl-C or a hangup during `--play` prints no "Resume with:".** The moves then have to be copied
   from the printed rows, leaving out any that were undone.
