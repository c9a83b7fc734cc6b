// How a match played in person ends: the notice of defeat, the mistakes and "Replay with:".
import server/scenarios { read_file, run_command }
import /src/main { with_tool }

test "a finished match ends with its mistakes and the arguments to replay it" with scenarios {
  with_tool(() => {
    input = "hint\n1-2\nbest\nbest\n"
    result = run_command("--line SSS.SS --play amber", input)
    expect result.exit_code == 0
    expect result.stderr == ""
    expect result.stdout == """
      beat  bays   move          score    solver                 owed bows
         0                       0-0      Amber by 2

      Beat 1. Amber 0, Cobalt 0.
       1    3    5    7    9
      [S]  [S]  [S]  [.]  [S]  S
       2    4    6    8    10
      Amber may bow: 1-2 3-2 3-4 5-4 5-6 7-6 7-8 9-8 9-10
      1-2: Cobalt by 1
      3-2: Cobalt on a tie-break
      3-4: Cobalt on a tie-break
      5-4: Cobalt by 1
      5-6: Amber by 2 (best)
      7-6: Cobalt on a tie-break
      7-8: Cobalt by 2
      9-8: Amber on a tie-break
      9-10: Cobalt by 1
         1  SSS.S  Amber 1-2     1-0      Cobalt by 1
         2  SS.SS  Cobalt 10-9   1-2      Cobalt by 1            2-3

      Beat 3. Amber 1, Cobalt 2.
       1    3>   5    7    9<
      [S]  [.]  [S]  [S]  [.]
       2    4    6    8    10
      Amber may bow: 1-2 5-4 5-6 7-6 7-8
         3  S.SS.  Amber 1-2     2-2      Cobalt by 1            3-4 9-8 (arm 3 locks) (arm 9 locks)
         4  .SS..  Cobalt 6-7    2-4      Cobalt by 1            2-3 4-5 8-7 (arm 2 locks) (arm 8 locks)
      Amber's defeat is now certain.

      Beat 5. Amber 2, Cobalt 4.
       1    3x   5>   7<>  9x
      [S]  [S]  [.]  [.]  [.]
       2x   4    6    8x   10
      Amber may bow: 1-2
         5  SS...  Amber 1-2     3-4      Cobalt by 1            5-6 7-6 7-8 (arm 5 locks) (arm 7 locks)
         6  S....  Cobalt 4-3    3-4      Cobalt by 1            6-5 6-7 (arm 4 locks) (arm 6 locks)

      Cobalt wins by 4 welds to 3.
      Amber's defeat was certain after beat 4.
      Mistake on beat 1: 1-2 (Cobalt by 1). Best was 5-6 (Amber by 2).
      Replay with: --line SSS.SS 1-2 10-9 1-2 6-7 1-2 4-3

      """
  })
}

test "either team's mistakes are listed, whether listed or typed" with scenarios {
  with_tool(() => {
    input = "8-7\nbest\nbest\n"
    result = run_command("--line SSSS --play both --report --out match.txt 9-10", input)
    expect result.exit_code == 0
    expect result.stderr == ""
    expect result.stdout == """
      beat  bays   move          score    solver                 owed bows
         0                       0-0      Cobalt on a tie-break
         1  SSSS.  Amber 9-10    0-0      Cobalt by 1            (arm 9 locks)

      Beat 2. Amber 0, Cobalt 0.
       1    3    5    7    9x
      [S]  [S]  [S]  [.]  [.]
       2    4    6    8    10>
      Cobalt may bow: 2-1 2-3 4-3 4-5 6-5 6-7 8-7 8-9
         2  SSS..  Cobalt 8-7    0-0      Cobalt on a tie-break  10-wall (arm 8 locks) (arm 10 locks)

      Beat 3. Amber 0, Cobalt 0.
       1    3    5    7<   9x
      [S]  [S]  [.]  [.]  [.]
       2    4    6    8x   10x
      Amber may bow: 1-2 3-2 3-4 5-4 5-6
         3  SS...  Amber 1-2     1-0      Cobalt on a tie-break  7-6 (arm 7 locks)
      Amber's defeat is now certain.

      Beat 4. Amber 1, Cobalt 0.
       1    3    5    7x   9x
      [S]  [.]  [.]  [.]  [.]
       2>   4    6<   8x   10x
      Cobalt may bow: 4-3 4-5
         4  S....  Cobalt 4-3    1-1      Cobalt on a tie-break  2-3 6-5 (arm 4 locks) (arm 6 locks)
         5  .....  Amber waits   1-1      Cobalt on a tie-break  3-2 3-4 5-4 (arm 3 locks) (arm 5 locks)
         6  .....  Cobalt waits  1-1      Cobalt on a tie-break  2-1 (arm 2 locks)
         7  .....  Amber waits   1-1      Cobalt on a tie-break  1-wall (arm 1 locks)

      Level on welds and arms. Cobalt wins, since Amber started it.
      Amber's defeat was certain after beat 3.
      Mistake on beat 1: 9-10 (Cobalt by 1). Best was 1-2 (Cobalt on a tie-break).
      Mistake on beat 2: 8-7 (Cobalt on a tie-break). Best was 6-5 (Cobalt by 1).
      Replay with: --line SSSS 9-10 8-7 1-2 4-3

      """
    expect read_file("match.txt") == run_command("--line SSSS --report 9-10 8-7 1-2 4-3").stdout
  })
}

test "a defeat that is certain from the start is announced after row 0" with scenarios {
  with_tool(() => {
    input = "best\nbest\nbest\nbest\nbest\nbest\nbest\nbest\nbest\n"
    result = run_command("--line ...........S --play cobalt", input)
    expect result.exit_code == 0
    expect result.stderr == ""
    expect result.stdout == """
      beat  bays   move          score    solver                 owed bows
         0                       0-0      Cobalt on a tie-break
      Amber's defeat is now certain.
         1  .....  Amber 1-2     0-0      Cobalt on a tie-break  (arm 1 locks)

      Beat 2. Amber 0, Cobalt 0.
       1x   3    5    7    9
      [.]  [.]  [.]  [.]  [.]  .....S
       2>   4    6    8    10
      Cobalt may bow: 4-3 4-5 6-5 6-7 8-7 8-9 10-9
         2  .....  Cobalt 10-9   0-0      Cobalt on a tie-break  2-3 (arm 2 locks) (arm 10 locks)
         3  .....  Amber 5-6     0-0      Cobalt on a tie-break  3-4 9-8 (arm 3 locks) (arm 5 locks) (arm 9 locks)
         4  .....  Cobalt waits  0-0      Cobalt on a tie-break  4-5 6-7 8-7 (arm 4 locks) (arm 6 locks) (arm 8 locks)
         5  .....  Amber waits   0-0      Cobalt on a tie-break  7-6 7-8 (arm 7 locks)
         6  .....  Cobalt waits  0-0      Cobalt on a tie-break
         7  .....  Amber waits   0-0      Cobalt on a tie-break
         8  ....S  Cobalt waits  0-0      Cobalt on a tie-break
         9  ...S.  Amber waits   0-0      Cobalt on a tie-break
        10  ..S..  Cobalt waits  0-0      Cobalt on a tie-break
        11  .S...  Amber waits   0-0      Cobalt on a tie-break
        12  S....  Cobalt waits  0-0      Cobalt on a tie-break

      Level on welds and arms. Cobalt wins, since Amber started it.
      Amber's defeat was certain after beat 0.
      No mistakes.
      Replay with: --line ...........S 1-2 10-9 5-6

      """
  })
}
