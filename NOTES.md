# Notes

## Open questions about the spec
None.

## Rules that must always hold
1. Every owed bow happens, on the very next beat, and a ripple stops only at a locked arm or the
   line's end.
2. A bow over a sedan scores one weld for that arm's team, and nothing else scores.
3. A bow over a gap locks that arm for good, nothing else locks one, and a locked arm never bows.
4. Every match finishes, and until it does, the team on turn has something that it may do.
5. The solver's verdicts are exact, and it never plays a move that is worse than another.
6. The caption never names a team that could still win, and is never late in naming one that can't.
7. A move that the rules forbid is refused. If it was listed, nothing is printed or written.
8. The match is played on the given line, by the listed moves in order and then the typed ones that
   stand, and the picture and the report show that match and no other.
9. The position shown to a person offers exactly the legal moves, and every hint and mistake is exact.
10. An undone move, a hint or a refused line leaves no trace in the match.
11. The arguments after "Resume with:" and "Replay with:" reproduce exactly the position or the match
    that was played, and finishing a resumed match saves what was first asked for.
12. Once the program has said that a team resigns, that team loses the match.
13. Resigning changes no beat that was already played.
14. A match that is left unfinished, by `quit`, the end of input or a signal, creates and changes no
    file.
15. A broadcast shows its own match and no other, also in a page with other broadcasts or a copy of
    itself.
16. One solver stays under 250 MB on any number of lines, and forgets nothing of its latest line.

## Other rules that a user would notice
- A defeat is "certain" once no sequence of moves, by either team, lets that team win. Who wins under
  perfect play is the solver's verdict, which can change hands with each blunder.
- A turn is one beat, and doesn't wait for a ripple to finish. So several ripples travel at once, and
  may cross.
- The bow that locks an arm still counts as a bow, and its recipient owes one.
- A team with no bow to choose waits by itself, and uses up none of the listed moves.
- A move that is left over when the match ends is refused.
- Every move is read before any is played, so a misspelled one is reported ahead of an earlier one
  that the rules forbid.
- An arm may choose to bow to a locked neighbor, which starts no ripple. It may not choose to bow off
  the end of the line, though an owed bow can go there, and welds or locks like any other.
- A line needs at least one sedan. Everything behind its last slot is a gap.
- The solver plays for the best margin in welds, and then in arms standing, even when it has lost.
  Of equal moves it takes the one that faces the longest row of standing arms, so the same arguments
  always give the same match.
- A solver that moves to another line forgets the earlier ones if it holds over 100,000 positions. So
  taking turns between two long lines solves each again every time, unless each has its own solver.
- The caption appears as the torches land on the deciding beat, and stays. If the line allows only
  one winner, it is there from the first frame, and `--report` says "after beat 0".
- The camera cuts to the seats at the start, after the first lock, after the deciding beat and at the
  end, but never during a beat, and only once if two of those coincide. The broadcast then starts
  again.
- The score and the lamps change as the torches land. "Sedans left" includes a sedan until the
  line has carried it out of the first bay.
- Copies of one broadcast have the same bytes, and so share their still art. If a page hides the first
  copy with `display: none`, a browser leaves the gradients, patterns and arms' heads out of the others.

With `--play`:
- An `--out` that is a folder, or whose folder doesn't exist, exits with 1 before anything is printed
  or read, but after a bad line or move. A name that ends in `/` is always one of those. The check
  changes nothing, and other failures, such as a read-only folder, may come at the save.
- A person is asked whenever their team has a bow to choose, even if it has only one.
- A defeat is announced right after the row on which it becomes certain, even row 0, and again if
  that is undone and it becomes certain again.
- Blank lines are ignored, and so is white space of any kind at either end. Commands are lowercase.
- `undo` never takes back a listed move, so it can't go back past the point where a match was resumed.
  With `--play both` it takes back one team's move at a time.
- A mistake changes the verdict's favorite or its margin in welds. A move that only costs arms
  standing, or only makes a defeat certain, isn't one.
- `resign` is refused, like any other refused line, exactly when the team on turn can force a win,
  even on a tie-break. There is no forfeit. A team that is behind may resign before its defeat is
  certain.
- Resigning doesn't itself make a defeat certain. The notice, the closing lines and the caption go by
  the beats that the solver then plays, and the saved match doesn't mention the resignation.
- The printed arguments give the line as it was given, and every chosen bow, with `best` spelled out.
  "Replay with:" leaves out `--out` and `--report`.
- "Resume with:" has `--report` and then `--out FILE` between the team and the moves, each if it was
  given. A name that begins with a dash gets `./`, and one with anything but ASCII letters, digits,
  `.`, `_`, `-` and `/` goes in single quotes, with each `'` written as `'\''`.
- A name can't be printed exactly if it isn't UTF-8, or if the output is a terminal and the name has a
  control character or a mark that changes the direction of text. `--out` is then left out, and
  standard error says so.
- Input that can't be read counts as its end, after a reason on standard error. Input that follows
  the match's last move, `quit` or an accepted `resign` is left unread.
- A signal that comes while an answer is worked out or printed counts as coming just after it. If
  nobody is reading the output, the signal ends the program a second later, with no "Resume with:".
  A signal that was ignored at the start, as under `nohup`, stays ignored.
- If the match can't be printed, it stops there with exit code 1, and no file is written.
- On any line, an answer takes about a second at most.
