import ./duel/hall { Line }

fn replay_of(pattern: Str, words: [Str]) -> Replay {
  Replay.play(
    Line.parse(pattern),
    words.map(word => notation.parse_order(word) else panic("not a move")),
  )
}

test "a report has a row for each beat" {
  expect report(replay_of("SS", ["3-2", "4-3"])) == """
    beat  bays   move          score    solver                 owed bows
       0                       0-0      Cobalt on a tie-break
       1  SS...  Amber 3-2     1-0      Cobalt on a tie-break
       2  S....  Cobalt 4-3    1-1      Cobalt on a tie-break  2-1 (arm 4 locks)
       3  .....  Amber waits   1-1      Cobalt on a tie-break  1-wall 3-2 (arm 1 locks) (arm 3 locks)
       4  .....  Cobalt waits  1-1      Cobalt on a tie-break  2-1 (arm 2 locks)

    Level on welds and arms. Cobalt wins, since Amber started it.
    Amber's defeat was certain after beat 1.

    """
}

test "a result says what decided it" {
  expect result_text(replay_of("S", ["1-2"]).ending()) == "Amber wins by 1 weld to 0."
  expect result_text(replay_of("S", ["3-2"]).ending())
    == "Level on welds. Cobalt wins on arms standing, 4 to 3."
}
