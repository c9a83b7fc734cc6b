# Notes

## Open questions about the spec
- **When is defeat "certain"?** Under perfect play it is certain before the first bow, and could
  change hands with each blunder. The caption takes the strict reading: a team is named once no
  sequence of moves, by either team, lets it win. The perfect-play verdict is in `--report`. In
  the default match Amber is named on beat 15 of 20. By perfect play it would be under the title.
- **Does a ripple finish before the next turn?** Here it doesn't. A turn is one beat, so several
  ripples travel at once, and may cross. Otherwise a turn would last until its one ripple stopped.
- **Does the bow that locks an arm still count as a bow?** Here it does, and its recipient owes one.
  A ripple stops only on reaching an arm that is locked, or the end of the line. Otherwise a ripple
  would end at its first gap, and could ruin only one arm.

## Rules that must always hold
1. Every owed bow happens, on the very next beat, and a ripple stops only at a locked arm or the
   line's end.
2. A bow over a sedan scores one weld for that arm's team, and nothing else scores.
3. A bow over a gap locks that arm for good, nothing else locks one, and a locked arm never bows.
4. Every match finishes, and until it does, the team on turn has something that it may do.
5. The solver's verdicts are exact, and it never plays a move that is worse than another.
6. The caption never names a team that could still win, and is never late in naming one that can't.
7. A move that the rules forbid is refused, and no broadcast is written.
8. The match is played on the given line, by the listed moves in order, and the picture and the
   report show that match and no other.

## Other rules that a user would notice
- A team with no bow to choose waits by itself, and uses up none of the listed moves.
- A move that is left over when the match ends is refused.
- Every move is read before any is played, so a misspelled one is reported ahead of an earlier one
  that the rules forbid.
- An arm may choose to bow to a locked neighbor, which starts no ripple. It may not choose to bow off
  the end of the line, though an owed bow can go there, and welds or locks like any other.
- A line needs at least one sedan. Everything behind its last slot is a gap.
- The solver plays for the best margin in welds, and then in arms standing, even when it has lost.
  Of equal moves it takes the one that faces the longest row of standing arms, so the same arguments
  always give the same match.
- The caption appears as the torches land on the deciding beat, and stays. If the line allows only
  one winner, it is there from the first frame, and `--report` says "after beat 0".
- The camera cuts to the seats at the start, after the first lock, after the deciding beat and at the
  end, but never during a beat, and only once if two of those coincide. The broadcast then starts
  again.
- The score and the lamps change as the torches land. "Sedans left" includes a sedan until the
  line has carried it out of the first bay.
