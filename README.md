# The Night Shift Bows Back

A duel of compulsory politeness between welding robots. This command plays a match, and writes it as
an animated SVG broadcast, to open in a browser. Build it with `stet build`, and then:

    tmp/main --out match.svg                      # the solver plays both teams
    tmp/main --out match.svg 3-4 8-7 best 10-9    # your moves, and the solver finishes
    tmp/main --line SSSS.SS.S --report            # your own line, as text with the solver's verdicts

`3-4` means that arm 3 bows to arm 4, and `best` leaves that turn to the solver. A line is up to 64
slots from its front, with `S` for a sedan and a period for a gap. The longest take about a second.
Without `--out`, the result is printed. A bad line or move exits with 2, and a failed write with 1.

## The game

       1     3     5     7     9        Amber
    <- [bay] [bay] [bay] [bay] [bay] <- the line
          2     4     6     8     10    Cobalt

- The line's first five slots start in the bays. Amber goes first, and each turn is one beat.
- On your turn, one of your arms that is standing and owes nothing must bow to a neighbor by number.
  Your arms that were bowed to on the last beat bow too, onward in the same direction. Then the line
  moves one bay to the left. If you have no arm free, only the owed bows happen.
- Each bow over a sedan is a weld. A bow over a gap locks the arm face down for good.
- An arm that is bowed to from both sides bows both ways, and can weld twice.
- Once the last sedan has left, nobody starts a bow. Those still owed are made over the empty line.
- More welds win, then more arms standing. If both are level, Amber loses for having started it.

## The library

src/duel/ has the rules and the solver, and does no input or output. From a module in src/:

    import ./duel/game { Game }
    import ./duel/hall { Bow, Line }
    import ./duel/solver { Solver }

    fn main() {
      var game = Game.new(Line.parse("SSSS.SS")), solver = Solver.new()
      game.play(:bow(Bow { station: 2, side: :right }))  // Stations count from 0, so this is 3-4.
      while solver.best_moves(game.position).first() is some(move) { game.play(move) }
      Console.print("{solver.verdict(game).favorite.title} wins")
    }

`Replay.play` records a whole match, and src/broadcast/ draws that record.

## What's proved

- Every owed bow happens on the next beat. A standing arm that is bowed to always owes a bow onward,
  and no other arm does.
- Each bow over a sedan scores one weld for its own team, and nothing else scores.
- Only a bow over a gap locks an arm, and it always does. A locked arm stays locked, and never bows.
- Every match finishes, exactly when no car is left and no bow is owed. Until then there is a legal
  move, and afterward the winner is the one that the rules above name.
- The solver's favorite can force a win, and its opponent can't. No legal move does better against
  perfect play than the one that the solver picks.
- The solver calls a team doomed exactly when no sequence of legal moves lets it win, and the beat
  that is picked for the caption is the first at which that's so.

## What's only tested

- Which bows a team may choose. The proofs take that rule as given. It and all the other rules are
  compared with a separate plain model over whole matches.
- The solver's winning margin in `--report`.
- Reading lines and moves, playing them in the order given, and writing nothing after a refusal.
- The picture. Tests read the SVG's keyframes to check the poses, the line, the sparks, the score,
  the camera, and the words and moment of the caption. It has only been viewed in Chromium.
