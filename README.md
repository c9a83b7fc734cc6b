# The Night Shift Bows Back

Two teams of welding robots, Amber and Cobalt, fight a duel of compulsory politeness along a line of
sedans. This command plays a match from your moves or with a solver that plays perfectly, and writes
it as an animated SVG broadcast. You can also read the match as text, or play it a turn at a time.

## Making a broadcast

Build the command, and let the solver play both teams:

    stet build
    tmp/main --out match.svg

Open match.svg in a browser, or paste it into a web page, with as many other broadcasts as you like.
Without `--out`, the result is printed.

You can choose the line and the first moves, and `--report` tells the match as text instead:

    $ tmp/main --line SSS.SS --report 1-2
    beat  bays   move          score    solver                 owed bows
       0                       0-0      Amber by 2
       1  SSS.S  Amber 1-2     1-0      Cobalt by 1
       2  SS.SS  Cobalt 10-9   1-2      Cobalt by 1            2-3
       3  S.SS.  Amber 1-2     2-2      Cobalt by 1            3-4 9-8 (arm 3 locks) (arm 9 locks)
       4  .SS..  Cobalt 6-7    2-4      Cobalt by 1            2-3 4-5 8-7 (arm 2 locks) (arm 8 locks)
       5  SS...  Amber 1-2     3-4      Cobalt by 1            5-6 7-6 7-8 (arm 5 locks) (arm 7 locks)
       6  S....  Cobalt 4-3    3-4      Cobalt by 1            6-5 6-7 (arm 4 locks) (arm 6 locks)

    Cobalt wins by 4 welds to 3.
    Amber's defeat was certain after beat 4.

Each row is one turn, or *beat*, and the score gives Amber's welds first. The solver column is the
*verdict* after that beat. It names the *favorite*, which wins if both teams play perfectly from
there, and its *margin*, which is how many welds it wins by. A margin of 0 is shown as "on a
tie-break". Here Amber could have won by 2, but its first move made Cobalt the favorite. After beat 4,
not even Cobalt's blunders could have saved it, so that is when the broadcast's caption names it.

A line has up to 64 slots, written from its front with `S` for a sedan and a period for a gap, and it
needs at least one sedan. The longest take about a second to solve.

The move `1-2` means that arm 1 bows to arm 2, and `best` leaves that turn to the solver, which plays
for welds and then for arms standing. The teams take the listed moves in turn, but a team with no bow
to choose waits, and uses none up. When the moves run out, the solver finishes the match.

A bad line, a forbidden move or a move that is left over exits with 2, and a failed write with 1. If
the reader of the printed result leaves early, as `head` does, the command may end quietly with 141.

## The game

       1     3     5     7     9        Amber
    <- [bay] [bay] [bay] [bay] [bay] <- the line
          2     4     6     8     10    Cobalt

- The line's first five slots start in the bays. Amber goes first, and each turn is one beat.
- On your turn, one of your arms that is standing and owes nothing must bow to a neighbor by number.
  Your arms that were bowed to on the last beat bow too, onward in the same direction. Then the line
  moves one bay to the left. If you have no arm free, only the owed bows happen.
- Each bow over a sedan is a weld. A bow over a gap locks the arm face down for good.
- An arm that is bowed to from both sides bows both ways, and can weld twice.
- Once the last sedan has left, nobody starts a bow. Those still owed are made over the empty line.
- More welds win, then more arms standing. If both are level, Amber loses for having started it.

## Playing it yourself

With `--play amber`, `--play cobalt` or `--play both`, you play those teams on standard input, after
any listed moves, and the solver plays any other. The report's rows are printed as they're played,
and when you have a bow to choose, so is the position. For example,
`tmp/main --line SSS.SS --play amber 5-6 2-1` stops here:

    Beat 3. Amber 1, Cobalt 1.
     1<   3    5    7>   9
    [S]  [.]  [S]  [S]  [.]
     2    4    6x   8    10
    Amber may bow: 3-2 3-4 5-4 5-6 9-8 9-10

`x` marks a locked arm, `<` a bow owed toward lower numbers, and `>` one toward higher. Slots still
to come follow the bays. Type one of these:

- A move, or `best`, plays the turn.
- `hint` gives the verdict after each allowed move, and marks the one that `best` would play.
- `undo` takes back your latest typed move, and every beat since. It can be repeated.
- `resign` concedes for the team on turn, and the solver plays out the match for both teams. It's
  refused while the solver's verdict favors that team, since the solver would go on to win for it.
- `quit`, or the end of input, prints the arguments to resume with, and exits with 3. They keep
  `--report` and `--out`, quoted for a shell. You're warned if the file's name can't be printed.
- Ctrl-C, or a terminate or hangup signal, prints a line break and those arguments, and the program
  ends by that signal. A half-typed line is ignored.

Anything else gets a reason on standard error, and changes nothing. The match ends with its result,
its *mistakes*, which are the moves that changed the favorite or the margin, and the arguments to
replay it. With `--out` it's then saved, as a broadcast or with `--report` as a report. If that name
is a folder, or its folder doesn't exist, you're told before play starts. The line is solved once,
before the first position, and each answer after that takes about a millisecond.

## The library

src/duel/ is a package with the rules and the solver, and the compiler allows it no input or output.
Add it to another project with `stet add PATH/src/duel night/duel`, and then:

    import night/duel { Bow, Game, Line, Solver }

    fn main() {
      var game = Game.new(Line.parse("SSSS.SS")), solver = Solver.new()
      game.play(:bow(Bow { station: 2, side: :right }))  // Stations count from 0, so this is 3-4.
      while solver.best_moves(game.position).first() is some(move) { game.play(move) }
      Console.print("{solver.verdict(game).favorite.title} wins")
    }

`Replay.play` records a whole match, and src/broadcast/ draws that record. `Replay.play_with` takes a
solver of yours, so that more matches on the same line cost next to nothing. A solver forgets earlier
lines as it needs the room, so one can play any number of them in under 250 MB.

## Limits

- Copies of one broadcast in a page share their still art. If the page hides the first copy with
  `display: none`, the later ones can lose their gradients, patterns and arms' heads.
- A solver that moves to another line forgets the earlier ones if it holds over 100,000 positions. So
  taking turns between two long lines solves each again every time, unless each has its own solver.
- When `--play` checks `--out`, a link to a folder above itself is refused as "access is denied". A
  dangling link into a missing folder passes that check, and is found only at the save.

## What's proved

`stet prove` proves these for every run that doesn't panic or run out of memory.

- **The rules.** A line is accepted exactly when it's valid, and is read as written. The legal moves,
  owed bows, welds, locks and winner are exactly as "The game" says, and every match finishes.
- **The solver.** The favorite can force a win and the margin given, and not one weld more. A defeat
  is called certain exactly when no sequence of legal moves avoids it. Best moves are exactly those
  that no move beats against perfect play. Each of the solver's three searches forgets nothing while it
  stays on a line, and holds at most 100,000 positions from other lines.
- **The record** that the picture and the report are made from. It's one legal match on the given
  line, by the listed moves and then best ones. Its verdicts and bows are exact, and each owed bow is
  traced to the chosen one that began it. It picks the loser for the caption, on just the beat when
  its defeat becomes certain.
- **Refusals.** Moves that can be read are refused exactly when one is forbidden or left over, by the
  number of the first such move. No file is then written, and `--play` doesn't start.
- **A match played in person.** It stops exactly when the person has a bow to choose that wasn't
  listed, and the solver's own moves are best ones. A typed move is played next if it's legal, and is
  otherwise refused. Undo restores everything, and a hint or a refused line changes nothing. Hints and
  mistakes are complete and exact. Listing the bows that weren't undone reproduces the position or
  the match.
- **Resigning.** It's refused exactly when the team can force a win. Otherwise the earlier beats stay,
  best moves finish the match, and that team loses.

The last two are proved of the code that keeps the match and gives advice. That `--play` hands it the
right teams, moves and position, and obeys its answers, is only tested.

## What's only tested

`stet test --scripts` runs these. No proof covers the printed text, the picture or the speed.

- **The command.** The tests in src/command/ have a file for each feature. They cover reading moves,
  reasons, exit codes, saving, resuming and signals. They also check that the record is what gets drawn
  or reported, and that leaving early writes no file.
- **The text.** Over random matches of up to 64 slots, the report is compared with the record, and all
  that `--play` prints with a plain model. Another model checks the rules, in case a claim misreads them.
- **The picture.** A small viewer compares the screen with the record at eight moments of each beat,
  and checks broadcasts that share a page. Chromium, if it's installed, paints a few moments to show
  that they can be seen. A small change to the art would be missed, and no other browser was tried.
- **The built program and the library.** The scripts in test/ try the longest line, real terminals,
  shells and signals, and a project that adds the library. One solver takes about 75 MB over dozens of
  long lines, and 165 MB in the worst case that was found.

Two things are checked on every call, and panic if they fail. A caller of the library can't ask for the
welds or outcome of a forbidden move, or the age of a bow that wasn't made, though `Game.play` refuses
such a move with its reason. And each animation's keyframes are in order and end within the broadcast.
