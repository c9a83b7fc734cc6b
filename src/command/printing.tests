// What the command prints when nobody plays in person.
import duel/hall { Line }
import duel/replay { Replay }
import duel/samples { left, right }
import server/scenarios { CommandResult, run_command }
import /src/broadcast/broadcast { broadcast }
import /src/main { with_tool }
import /src/report { report }

test "what is printed is the match that the line and the moves make" with scenarios {
  // The solver would have opened with 5-6.
  replay = Replay.play(Line.parse("SSS.SS"), [:bow(left(6)), :best, :bow(right(0))])
  with_tool(() => {
    expect run_command("--line SSS.SS 7-6 best 1-2") == CommandResult { stdout: broadcast(replay) }
    expect run_command("--line SSS.SS --report 7-6 best 1-2")
      == CommandResult { stdout: report(replay) }
  })
}

// Whole transcripts

test "with no line or moves, the solver plays both teams on the default line" with scenarios {
  with_tool(() => {
    result = run_command("--report")
    expect result.exit_code == 0 and result.stderr == ""
    expect result.stdout == """
      beat  bays   move          score    solver                 owed bows
         0                       0-0      Cobalt by 2
         1  SSSSS  Amber 7-6     1-0      Cobalt by 2
         2  SSSS.  Cobalt 8-9    1-2      Cobalt by 2            6-5
         3  SSS.S  Amber 3-4     4-2      Cobalt by 2            5-4 9-10
         4  SS.SS  Cobalt 2-3    4-6      Cobalt by 2            4-3 4-5 10-wall
         5  S.SSS  Amber 7-6     6-6      Cobalt by 2            3-2 3-4 5-6 (arm 3 locks)
         6  .SSSS  Cobalt 10-9   6-10     Cobalt by 2            2-1 4-5 6-5 6-7 (arm 2 locks)
         7  SSSS.  Amber waits   10-10    Cobalt by 2            1-wall 5-4 5-6 7-8 9-8 (arm 9 locks)
         8  SSS.S  Cobalt 10-9   10-13    Cobalt by 2            4-3 6-7 8-7 8-9 (arm 8 locks)
         9  SS.SS  Amber 1-2     13-13    Cobalt by 2            7-6 7-8
        10  S.SSS  Cobalt 10-9   13-15    Cobalt by 2            6-5
        11  .SSSS  Amber 7-8     15-15    Cobalt by 2            5-4
        12  SSSSS  Cobalt 6-5    15-17    Cobalt by 2            4-3
        13  SSSSS  Amber 1-2     17-17    Cobalt by 2            5-4
        14  SSSSS  Cobalt 10-9   17-19    Cobalt by 2            4-3
        15  SSSS.  Amber 5-6     18-19    Cobalt by 2
        16  SSS.S  Cobalt 4-5    18-21    Cobalt by 2            6-7
        17  SS.S.  Amber 1-2     20-21    Cobalt by 2            5-6 7-8 (arm 5 locks)
        18  S.S..  Cobalt 4-3    20-22    Cobalt by 2            6-7 (arm 4 locks)
        19  .S...  Amber 1-2     20-22    Cobalt by 2            7-8 (arm 1 locks) (arm 7 locks)
        20  S....  Cobalt 6-5    20-22    Cobalt by 2            (arm 6 locks)

      Cobalt wins by 22 welds to 20.
      Amber's defeat was certain after beat 15.

      """
  })
}

test "-l gives the line, and best may come between listed moves" with scenarios {
  with_tool(() => {
    result = run_command("-l SSS.SS --report 7-6 best 1-2")
    expect result.exit_code == 0 and result.stderr == ""
    expect result.stdout == """
      beat  bays   move          score    solver                 owed bows
         0                       0-0      Amber by 2
         1  SSS.S  Amber 7-6     0-0      Cobalt on a tie-break  (arm 7 locks)
         2  SS.SS  Cobalt 2-3    0-1      Cobalt on a tie-break  6-5 (arm 6 locks)
         3  S.SS.  Amber 1-2     2-1      Cobalt on a tie-break  3-4 5-4 (arm 3 locks)
         4  .SS..  Cobalt 8-7    2-3      Cobalt on a tie-break  2-3 4-3 4-5 (arm 2 locks) (arm 8 locks)
         5  SS...  Amber 1-2     3-3      Cobalt on a tie-break  5-6 (arm 5 locks)
         6  S....  Cobalt 10-9   3-3      Cobalt on a tie-break  (arm 10 locks)
         7  .....  Amber waits   3-3      Cobalt on a tie-break  9-8 (arm 9 locks)

      Level on welds and arms. Cobalt wins, since Amber started it.
      Amber's defeat was certain after beat 6.

      """
  })
}

test "a match doesn't wait for the gaps behind the last sedan" with scenarios {
  with_tool(() => {
    result = run_command("--line S{".".repeat(63)} --report 3-2")
    expect result.exit_code == 0 and result.stderr == ""
    expect result.stdout == """
      beat  bays   move          score    solver                 owed bows
         0                       0-0      Amber by 1
         1  S....  Amber 3-2     0-0      Cobalt on a tie-break  (arm 3 locks)
         2  .....  Cobalt waits  0-0      Cobalt on a tie-break  2-1 (arm 2 locks)
         3  .....  Amber waits   0-0      Cobalt on a tie-break  1-wall (arm 1 locks)

      Level on welds. Cobalt wins on arms standing, 4 to 3.
      Amber's defeat was certain after beat 1.

      """
  })
}
