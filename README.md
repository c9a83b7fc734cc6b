# The Night Shift Bows Back

Two teams of welding robots, Amber and Cobalt, fight a duel of compulsory politeness along a line of
sedans. This command plays a match from your moves or with a solver that plays perfectly, and writes
it as an animated SVG broadcast. You can also read the match as text, or play it a turn at a time.

## Making a broadcast

Build the command, and let the solver play both teams:

    stet build
    tmp/main --out match.svg

Open match.svg in a browser, or paste it into a web page, with as many other broadcasts as you like.
Without `--out`, the result is printed.

You can choose the line and the first moves, and `--report` tells the match as text instead:

    $ tmp/main --line SSS.SS --report 1-2
    beat  bays   move          score    solver                 owed bows
       0                       0-0      Amber by 2
       1  SSS.S  Amber 1-2     1-0      Cobalt by 1
       2  SS.SS  Cobalt 10-9   1-2      Cobalt by 1            2-3
       3  S.SS.  Amber 1-2     2-2      Cobalt by 1            3-4 9-8 (arm 3 locks) (arm 9 locks)
       4  .SS..  Cobalt 6-7    2-4      Cobalt by 1            2-3 4-5 8-7 (arm 2 locks) (arm 8 locks)
       5  SS...  Amber 1-2     3-4      Cobalt by 1            5-6 7-6 7-8 (arm 5 locks) (arm 7 locks)
       6  S....  Cobalt 4-3    3-4      Cobalt by 1            6-5 6-7 (arm 4 locks) (arm 6 locks)

    Cobalt wins by 4 welds to 3.
    Amber's defeat was certain after beat 4.

Each row is one turn, or *beat*, and the score gives Amber's welds first. The solver column is the
*verdict* after that beat. It names the *favorite*, which wins if both teams play perfectly from
there, and its *margin*, which is how many welds it wins by. A margin of 0 is shown as "on a
tie-break". Here Amber could have won by 2, but its first move made Cobalt the favorite. After beat 4,
not even Cobalt's blunders could have saved it, so that is when the broadcast's caption names it.

A line has up to 64 slots, written from its front with `S` for a sedan and a period for a gap, and it
needs at least one sedan. The longest take about a second to solve.

The move `1-2` means that arm 1 bows to arm 2, and `best` leaves that turn to the solver, which plays
for welds and then for arms standing. The teams take the listed moves in turn, but a team with no bow
to choose waits, and uses none up. When the moves run out, the solver finishes the match.

A bad line, a forbidden move or a move that is left over exits with 2, and a failed write with 1. If
the reader of the printed result leaves early, as `head` does, the command may end quietly with 141.

## The game

       1     3     5     7     9        Amber
    <- [bay] [bay] [bay] [bay] [bay] <- the line
          2     4     6     8     10    Cobalt

- The line's first five slots start in the bays. Amber goes first, and each turn is one beat.
- On your turn, one of your arms that is standing and owes nothing must bow to a neighbor by number.
  Your arms that were bowed to on the last beat bow too, onward in the same direction. Then the line
  moves one bay to the left. If you have no arm free, only the owed bows happen.
- Each bow over a sedan is a weld. A bow over a gap locks the arm face down for good.
- An arm that is bowed to from both sides bows both ways, and can weld twice.
- Once the last sedan has left, nobody starts a bow. Those still owed are made over the empty line.
- More welds win, then more arms standing. If both are level, Amber loses for having started it.

## Playing it yourself

With `--play amber`, `--play cobalt` or `--play both`, you play those teams on standard input, after
any listed moves, and the solver plays any other. The report's rows are printed as they're played,
and when you have a bow to choose, so is the position. For example,
`tmp/main --line SSS.SS --play amber 5-6 2-1` stops here:

    Beat 3. Amber 1, Cobalt 1.
     1<   3    5    7>   9
    [S]  [.]  [S]  [S]  [.]
     2    4    6x   8    10
    Amber may bow: 3-2 3-4 5-4 5-6 9-8 9-10

`x` marks a locked arm, `<` a bow owed toward lower numbers, and `>` one toward higher. Slots still
to come follow the bays. Type one of these:

- A move, or `best`, plays the turn.
- `hint` gives the verdict after each allowed move, and marks the one that `best` would play.
- `undo` takes back your latest typed move, and every beat since. It can be repeated.
- `resign` concedes for the team on turn, and the solver plays out the match for both teams. It's
  refused while the solver's verdict favors that team, since the solver would go on to win for it.
- `quit`, or the end of input, prints the arguments to resume with, and exits with 3. They keep
  `--report` and `--out`, quoted for a shell. You're warned if the file's name can't be printed.
- Ctrl-C, or a terminate or hangup signal, prints a line break and those arguments, and the program
  ends by that signal. A half-typed line is ignored.

Anything else gets a reason on standard error, and changes nothing. The match ends with its result,
its *mistakes*, which are the moves that changed the favorite or the margin, and the arguments to
replay it. With `--out` it's then saved, as a broadcast or with `--report` as a report. If that name
is a folder, or its folder doesn't exist, you're told before play starts. The line is solved once,
before the first position, and each answer after that takes about a millisecond.

## The library

src/duel/ is a package with the rules and the solver, and the compiler allows it no input or output.
Add it to another project with `stet add PATH/src/duel night/duel`, and then:

    import night/duel { Bow, Game, Line, Solver }

    fn main() {
      var game = Game.new(Line.parse("SSSS.SS")), solver = Solver.new()
      game.play(:bow(Bow { station: 2, side: :right }))  // Stations count from 0, so this is 3-4.
      while solver.best_moves(game.position).first() is some(move) { game.play(move) }
      Console.print("{solver.verdict(game).favorite.title} wins")
    }

`Replay.play` records a whole match, and src/broadcast/ draws that record. `Replay.play_with` takes a
solver of yours, so that more matches on the same line cost next to nothing. A solver forgets earlier
lines as it needs the room, so one can play any number of them in under 250 MB.

## Limits

- Copies of one broadcast in a page share their still art. If the page hides the first copy with
  `display: none`, the later ones can lose their gradients, patterns and arms' heads.
- A solver that moves to another line forgets the earlier ones if it holds over 100,000 positions. So
  taking turns between two long lines solves each again every time, unless each has its own solver.
- When `--play` checks `--out`, a link to a folder above itself is refused as "access is denied". A
  dangling link into a missing folder passes that check, and is found only at the save.

## What's proved

The rules:

- A line is accepted exactly when it's up to 64 slots of `S` and periods, with at least one sedan,
  and the sedans are just where it says.
- A team may choose exactly the bows that are described above, and waits only if it has none.
- Every owed bow happens on the next beat. A standing arm that is bowed to always owes a bow onward,
  and no other arm does.
- Each bow over a sedan scores one weld for its own team, and nothing else scores.
- Only a bow over a gap locks an arm, and it always does. A locked arm stays locked, and never bows.
- Every match finishes, exactly when no car is left and no bow is owed. Until then there is a legal
  move, and afterward the winner is the one that the rules above name.

The solver:

- Its favorite can force a win, and the opponent can't. The favorite can force the margin that is
  given, and not one weld more.
- It calls a team doomed exactly when no sequence of legal moves lets it win.
- Its best moves are exactly those that no legal move beats against perfect play, by welds and then
  by arms standing. None of them gives away a win or a margin that could have been forced.
- Each of its three searches holds at most 100,000 positions besides those on the latest line that it
  had to work on, and forgets nothing while it stays on that line. How many megabytes that comes to is
  only tested.

The record of a match, which the picture and the report are made from:

- It starts from the given line, with no score, no lock and no debt. Each beat follows from the one
  before by a legal move, and the last one ends the match.
- The listed moves are played in order, one for each turn with a bow to choose. Every other choice
  is a best move of the solver's.
- A list of moves is refused exactly when one is forbidden on its turn or is left over at the end,
  and the refusal has the number of the first such move.
- The command accepts every other list that it can read, on any line that the rules accept. After a
  refusal, no file is written and `--play` doesn't start.
- A beat lists each bow that was made, once, and no other. Each recorded verdict is exact in its
  favorite, its margin and who is doomed.
- Each owed bow is traced back to the chosen bow that began its chain, and each bow between them was
  made.
- There is always a team to name in the caption, and it's the one that loses. It can't win from the
  beat that is picked for the caption, and before that beat either team could.

A match played in person. These rules are proved of the code that keeps the match and gives advice.
That `--play` hands it the right teams, moves and position, and obeys its answers, is only tested.

- Play stops for the person exactly when their team has a bow to choose and the listed moves are used
  up. The solver makes every other choice, with a best move.
- The person's move is refused exactly when the rules forbid it. Otherwise it's the next beat's move,
  and the earlier beats stay as they were.
- Taking a move back restores everything as it was before that move. A hint or a refused line
  changes nothing.
- Resigning is refused exactly when the team on turn can force a win. Otherwise the earlier beats stay
  as they were, best moves finish the match, and that team loses and is the one picked for the caption.
- There is one hint for each legal move, its verdict is exact, and the marked one is what `best`
  would play.
- The mistakes are exactly the beats that changed the favorite or the margin, in order, each with the
  solver's move and both exact verdicts. A wait or the solver's own move is never one of them.
- A match can be resumed or replayed. Listing the bows that were chosen, without any that were undone,
  plays the same beats and stops at the same turn. If the match is over, it gives the same record.

No proof covers the printed text or the picture. The proofs are about runs that don't panic or run out
of memory, and say nothing about how long the solver takes.

## What's only tested

- Reading a move such as `3-4`, the reason that a refusal gives, the exit codes, and that the record
  is what gets drawn or reported.
- That no file is written if the person leaves before the match ends, and the early check of `--out`.
- That a resumed match is saved as it was first asked for, under random names full of shell syntax.
- Signals. The output is compared with the model's at random positions, and test/signals.py sends real
  ones, also on a terminal and when the output is closed or stuck.
- The report. Each row is compared with the record, over blundering matches of up to 64 slots.
- The dialog of `--play`: that each typed line does what it says, and the text of the position, the
  hints, the notices of defeat and resignation, the mistakes and the arguments. All of its output is
  compared with a plain model, over random moves, hints, undos, resignations and forbidden moves on up
  to 64 slots, and the printed arguments are run again. test/dialog.py plays 64 slots through pipes and
  on a terminal, times the answers, and checks that nothing is read after a resignation.
- The picture. A small viewer in the tests works out what is on the screen at eight moments of each
  beat, for the solver's play and for blundering matches of up to 64 slots. The tests compare that
  with the record: each sedan's slot, each arm's pose and paint, the arm that each spark, warning and
  arrow is at, the weld marks, all of the score bar, the commentary, the caption and the camera.
- That the picture can be seen. The viewer doesn't paint, so test/paint.py has Chromium paint four
  moments of the default match, and looks for the title, sedans, arms, sparks, warning, arrows, score
  bar, seats and captions in the pixels. It is skipped where there is no Chromium. It wouldn't notice
  a small change inside a piece of art, and no other browser has been tried.
- That a broadcast plays in a page as it does alone. The viewer follows each of its references, and
  test/paint.py compares its pixels after another match, a hidden one and a copy of itself.
- That another project can add the library and play a match.
- The solver's memory. test/memory.py measures about 75 MB over dozens of 64-slot lines, and 165 MB
  for the worst case that was found, and times more matches on the latest line.

The rules are also compared with a separate plain model over whole matches, in case a claim misreads
them.

## What's checked at run time

A caller of the library that asks for the welds or the outcome of a forbidden move, or for the age of
a bow that wasn't made, gets a panic. `Game.play` refuses a forbidden move with its reason.

Each animation's keyframes are in order and end within the broadcast. Otherwise the command panics
before it writes anything.
