// Taking back typed moves.
import server/scenarios { read_file, run_command }
import /src/main { with_tool }

test "with both teams played in person, undo takes back one move" with scenarios {
  with_tool(() => {
    input = "8-7\n3-2\nundo\n1-2\n"
    result = run_command("--line SSSSSSS.. --play both 3-4", input)
    expect result.exit_code == 3
    expect result.stderr == ""
    expect result.stdout == """
      beat  bays   move          score    solver                 owed bows
         0                       0-0      Amber by 1
         1  SSSSS  Amber 3-4     1-0      Cobalt on a tie-break

      Beat 2. Amber 1, Cobalt 0.
       1    3    5    7    9
      [S]  [S]  [S]  [S]  [S]  S
       2    4>   6    8    10
      Cobalt may bow: 2-1 2-3 6-5 6-7 8-7 8-9 10-9
         2  SSSSS  Cobalt 8-7    1-2      Cobalt on a tie-break  4-5

      Beat 3. Amber 1, Cobalt 2.
       1    3    5>   7<   9
      [S]  [S]  [S]  [S]  [S]
       2    4    6    8    10
      Amber may bow: 1-2 3-2 3-4 9-8 9-10
         3  SSSSS  Amber 3-2     4-2      Cobalt on a tie-break  5-6 7-6

      Beat 4. Amber 4, Cobalt 2.
       1    3    5    7    9
      [S]  [S]  [S]  [S]  [.]
       2<   4    6<>  8    10
      Cobalt may bow: 4-3 4-5 8-7 8-9 10-9

      Beat 3. Amber 1, Cobalt 2.
       1    3    5>   7<   9
      [S]  [S]  [S]  [S]  [S]
       2    4    6    8    10
      Amber may bow: 1-2 3-2 3-4 9-8 9-10
         3  SSSSS  Amber 1-2     4-2      Cobalt by 1            5-6 7-6
      Amber's defeat is now certain.

      Beat 4. Amber 4, Cobalt 2.
       1    3    5    7    9
      [S]  [S]  [S]  [S]  [.]
       2>   4    6<>  8    10
      Cobalt may bow: 4-3 4-5 8-7 8-9 10-9
      Resume with: --line SSSSSSS.. --play both 3-4 8-7 1-2

      """
  })
}

test "a resumed match can't be undone past its listed moves" with scenarios {
  with_tool(() => {
    input = "undo\n7-8\n2-3\nbow\n3-4\nundo\nundo\nhint\n"
    result = run_command("--line SSS.SS --play amber 5-6 2-1", input)
    expect result.exit_code == 3
    expect result.stderr
      == [
        "nightshift: there's no typed move to take back\n",
        "nightshift: that arm already owes a bow\n",
        "nightshift: that arm's team isn't on turn\n",
        "nightshift: expected best, or two neighbors from 1 to 10, as in 3-4, or hint, undo, resign or quit\n",
        "nightshift: there's no typed move to take back\n",
      ].join("")
    expect result.stdout == """
      beat  bays   move          score    solver                 owed bows
         0                       0-0      Amber by 2
         1  SSS.S  Amber 5-6     1-0      Amber by 2
         2  SS.SS  Cobalt 2-1    1-1      Amber by 2             6-7 (arm 6 locks)

      Beat 3. Amber 1, Cobalt 1.
       1<   3    5    7>   9
      [S]  [.]  [S]  [S]  [.]
       2    4    6x   8    10
      Amber may bow: 3-2 3-4 5-4 5-6 9-8 9-10
         3  S.SS.  Amber 3-4     3-1      Amber by 1             1-wall 7-8 (arm 3 locks)
         4  .SS..  Cobalt 10-9   3-2      Amber by 1             4-5 8-9 (arm 8 locks) (arm 10 locks)

      Beat 5. Amber 3, Cobalt 2.
       1    3x   5>   7    9<>
      [S]  [S]  [.]  [.]  [.]
       2    4    6x   8x   10x
      Amber may bow: 1-2 7-6 7-8

      Beat 3. Amber 1, Cobalt 1.
       1<   3    5    7>   9
      [S]  [.]  [S]  [S]  [.]
       2    4    6x   8    10
      Amber may bow: 3-2 3-4 5-4 5-6 9-8 9-10
      3-2: Amber by 2
      3-4: Amber by 1
      5-4: Amber by 2 (best)
      5-6: Amber by 2
      9-8: Amber by 1
      9-10: Amber by 1
      Resume with: --line SSS.SS --play amber 5-6 2-1

      """
  })
}

test "an undone defeat is announced again, and nothing after quit is played" with scenarios {
  with_tool(() => {
    input = "1-2\nbest\nundo\nundo\n1-2\n1-2\nundo\nundo\n5-6\nquit\n5-4\n"
    result = run_command("--line SSS.SS --play amber --out match.svg", input)
    expect result.exit_code == 3
    expect result.stderr == ""
    expect result.stdout == """
      beat  bays   move          score    solver                 owed bows
         0                       0-0      Amber by 2

      Beat 1. Amber 0, Cobalt 0.
       1    3    5    7    9
      [S]  [S]  [S]  [.]  [S]  S
       2    4    6    8    10
      Amber may bow: 1-2 3-2 3-4 5-4 5-6 7-6 7-8 9-8 9-10
         1  SSS.S  Amber 1-2     1-0      Cobalt by 1
         2  SS.SS  Cobalt 10-9   1-2      Cobalt by 1            2-3

      Beat 3. Amber 1, Cobalt 2.
       1    3>   5    7    9<
      [S]  [.]  [S]  [S]  [.]
       2    4    6    8    10
      Amber may bow: 1-2 5-4 5-6 7-6 7-8
         3  S.SS.  Amber 1-2     2-2      Cobalt by 1            3-4 9-8 (arm 3 locks) (arm 9 locks)
         4  .SS..  Cobalt 6-7    2-4      Cobalt by 1            2-3 4-5 8-7 (arm 2 locks) (arm 8 locks)
      Amber's defeat is now certain.

      Beat 5. Amber 2, Cobalt 4.
       1    3x   5>   7<>  9x
      [S]  [S]  [.]  [.]  [.]
       2x   4    6    8x   10
      Amber may bow: 1-2

      Beat 3. Amber 1, Cobalt 2.
       1    3>   5    7    9<
      [S]  [.]  [S]  [S]  [.]
       2    4    6    8    10
      Amber may bow: 1-2 5-4 5-6 7-6 7-8

      Beat 1. Amber 0, Cobalt 0.
       1    3    5    7    9
      [S]  [S]  [S]  [.]  [S]  S
       2    4    6    8    10
      Amber may bow: 1-2 3-2 3-4 5-4 5-6 7-6 7-8 9-8 9-10
         1  SSS.S  Amber 1-2     1-0      Cobalt by 1
         2  SS.SS  Cobalt 10-9   1-2      Cobalt by 1            2-3

      Beat 3. Amber 1, Cobalt 2.
       1    3>   5    7    9<
      [S]  [.]  [S]  [S]  [.]
       2    4    6    8    10
      Amber may bow: 1-2 5-4 5-6 7-6 7-8
         3  S.SS.  Amber 1-2     2-2      Cobalt by 1            3-4 9-8 (arm 3 locks) (arm 9 locks)
         4  .SS..  Cobalt 6-7    2-4      Cobalt by 1            2-3 4-5 8-7 (arm 2 locks) (arm 8 locks)
      Amber's defeat is now certain.

      Beat 5. Amber 2, Cobalt 4.
       1    3x   5>   7<>  9x
      [S]  [S]  [.]  [.]  [.]
       2x   4    6    8x   10
      Amber may bow: 1-2

      Beat 3. Amber 1, Cobalt 2.
       1    3>   5    7    9<
      [S]  [.]  [S]  [S]  [.]
       2    4    6    8    10
      Amber may bow: 1-2 5-4 5-6 7-6 7-8

      Beat 1. Amber 0, Cobalt 0.
       1    3    5    7    9
      [S]  [S]  [S]  [.]  [S]  S
       2    4    6    8    10
      Amber may bow: 1-2 3-2 3-4 5-4 5-6 7-6 7-8 9-8 9-10
         1  SSS.S  Amber 5-6     1-0      Amber by 2
         2  SS.SS  Cobalt 2-1    1-1      Amber by 2             6-7 (arm 6 locks)

      Beat 3. Amber 1, Cobalt 1.
       1<   3    5    7>   9
      [S]  [.]  [S]  [S]  [.]
       2    4    6x   8    10
      Amber may bow: 3-2 3-4 5-4 5-6 9-8 9-10
      Resume with: --line SSS.SS --play amber --out match.svg 5-6 2-1

      """
    expect read_file("match.svg") is none
  })
}
