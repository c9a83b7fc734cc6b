# Notes

## Open questions about the spec
None.

## Rules that must always hold
1. Every owed bow happens, on the very next beat, and a ripple stops only at a locked arm or the
   line's end.
2. A bow over a sedan scores one weld for that arm's team, and nothing else scores.
3. A bow over a gap locks that arm for good, nothing else locks one, and a locked arm never bows.
4. Every match finishes, and until it does, the team on turn has something that it may do.
5. The solver's verdicts are exact, in hints and mistakes too, and it never plays a move that is worse
   than another.
6. The caption never names a team that could still win, and is never late in naming one that can't.
7. A person is offered exactly the legal moves, and any other move is refused. If it was listed,
   nothing is printed or written.
8. The match is played on the given line, by the listed moves in order and then the typed ones. An
   undone move, a hint or a refused line leaves no trace in it.
9. The picture and the report show that match and no other, also when the picture is in a page with
   other broadcasts or a copy of itself.
10. The arguments after "Resume with:" and "Replay with:" reproduce exactly the position or the match
    that was played, and finishing a resumed match saves what was first asked for.
11. Once the program has said that a team resigns, that team loses the match, and no beat that was
    already played changes.
12. A match that is left unfinished, by `quit`, the end of input or a signal, creates and changes no
    file.
13. One solver stays under 250 MB on any number of lines, and forgets nothing of its latest line.

## Other rules that a user would notice

The game and the solver:
- A defeat is "certain" once no sequence of moves, by either team, lets that team win. Who wins under
  perfect play is the solver's verdict, which can change hands with each blunder.
- A turn doesn't wait for a ripple to finish, so several ripples travel at once, and may cross.
- The bow that locks an arm still counts as a bow, and its recipient owes one.
- An arm may choose to bow to a locked neighbor, which starts no ripple. It may not choose to bow off
  the end of the line, though an owed bow can go there, and welds or locks like any other.
- Everything behind a line's last slot is a gap.
- The solver plays for the best result even when it has lost. Of equal moves it takes the one that
  faces the longest row of standing arms, so the same arguments always give the same match.
- Every listed move is read before any is played, so a misspelled one is reported ahead of an earlier
  one that the rules forbid.

The broadcast:
- The score and the lamps change as the torches land. So does the caption, which appears on the
  deciding beat and stays. If the line allows only one winner, the caption is there from the first
  frame, and `--report` says "after beat 0".
- "Sedans left" includes a sedan until the line has carried it out of the first bay.
- The camera cuts to the seats at the start, after the first lock, after the deciding beat and at the
  end, but never during a beat, and only once if two of those coincide. The broadcast then starts
  again.

Taking turns with `--play`:
- A person is asked whenever their team has a bow to choose, even if it has only one.
- Blank lines are ignored, and so is white space of any kind at either end. Commands are lowercase.
- Input that can't be read counts as its end, after a reason on standard error. Input that follows
  the match's last move, `quit` or an accepted `resign` is left unread.
- A defeat is announced right after the row on which it becomes certain, even row 0, and again if
  that is undone and it becomes certain again.
- `undo` never takes back a listed move, so it can't go back past the point where a match was resumed.
  With `--play both` it takes back one team's move at a time.
- A move that only costs arms standing, or only makes a defeat certain, isn't a mistake.
- There is no forfeit, so even a favorite on a tie-break can't resign. The other team may resign
  before its defeat is certain, and that doesn't make it so. The notice, the closing lines and the
  caption go by the beats that the solver then plays, and the saved match doesn't mention the
  resignation.
- On any line, an answer takes about a second at most.

Leaving and saving with `--play`:
- The printed arguments give the line as it was given, and every chosen bow, with `best` spelled out.
  "Resume with:" has `--report` and then `--out FILE` between the team and the moves, each if it was
  given. "Replay with:" has neither.
- A file's name gets `./` if it begins with a dash. One with anything but ASCII letters, digits, `.`,
  `_`, `-` and `/` goes in single quotes, with each `'` written as `'\''`.
- A name can't be printed exactly if it isn't UTF-8, or if the output is a terminal and the name has a
  control character or a mark that changes the direction of text. `--out` is then left out, and
  standard error says so.
- A signal that comes while an answer is worked out or printed counts as coming just after it. If
  nobody is reading the output, the signal ends the program a second later, with no "Resume with:".
  A signal that was ignored at the start, as under `nohup`, stays ignored.
- An `--out` that is a folder, or whose folder doesn't exist, exits with 1 before anything is printed
  or read, but after a bad line or move. A name that ends in `/` is always one of those. The check
  changes nothing, and other failures, such as a read-only folder, may come at the save.
- If the match can't be printed, it stops there with exit code 1, and no file is written.
