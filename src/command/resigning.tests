// Who may resign, and how the match is then finished.
import server/scenarios { CommandResult, read_file, run_command }
import /src/main { with_tool }
import /src/matches { LineLength, random_pattern }
import /src/model { resign_at_random }
import /src/session { Players }

test "the favorite's resignation is refused, and play goes on" with scenarios {
  with_tool(() => {
    plain = run_command("--line SSS.SS --play both -o m", input: "1-2\n")
    expect run_command("--line SSS.SS --play both -o m", input: "resign\n1-2\nresign\n")
      == CommandResult {
        exit_code: 3,
        stdout: plain.stdout,
        stderr: "nightshift: Amber can't resign, since the solver would win the match for it\n"
          + "nightshift: Cobalt can't resign, since the solver would win the match for it\n",
      }

    expect read_file("m") is none
  })
}

test "a team that is only behind may resign, and its defeat is announced when certain"
    with scenarios {
  with_tool(() => {
    result = run_command("--line SSS.SS --play amber -o m", input: "1-2\nresign\n")
    expect result.exit_code == 0 and result.stderr == ""
    expect result.stdout.ends_with("""
      Amber may bow: 1-2 5-4 5-6 7-6 7-8
      Amber resigns.
         3  S.SS.  Amber 1-2     2-2      Cobalt by 1            3-4 9-8 (arm 3 locks) (arm 9 locks)
         4  .SS..  Cobalt 6-7    2-4      Cobalt by 1            2-3 4-5 8-7 (arm 2 locks) (arm 8 locks)
      Amber's defeat is now certain.
         5  SS...  Amber 1-2     3-4      Cobalt by 1            5-6 7-6 7-8 (arm 5 locks) (arm 7 locks)
         6  S....  Cobalt 4-3    3-4      Cobalt by 1            6-5 6-7 (arm 4 locks) (arm 6 locks)

      Cobalt wins by 4 welds to 3.
      Amber's defeat was certain after beat 4.
      Mistake on beat 1: 1-2 (Cobalt by 1). Best was 5-6 (Amber by 2).
      Replay with: --line SSS.SS 1-2 10-9 1-2 6-7 1-2 4-3

      """)
    expect read_file("m") is some(svg) and svg.contains(">Amber has lost.<")
  })
}

test "random resignations agree with a model, and whoever resigns loses" (
  length: LineLength,
  players: Players,
  seed: u32,
) with scenarios {
  set_time_limit(120s)
  model = resign_at_random(random_pattern(length, seed), players.name, seed)
  with_tool(() => {
    result = run_command("{model.arguments} -o m", model.input)
    expect result.exit_code == 0 and result.stdout == model.output
    expect result.stderr.count("\n") == model.refusals
    saved = read_file("m") else panic("the match wasn't saved")
    expect saved == run_command(model.last_arguments()).stdout
    if model.resigner is some(team) {
      expect result.stdout.contains("{team.opponent().title} wins")
      expect saved.contains(">{team.title} has lost.<")
    }
  })
}

// Whole transcripts

test "resign is lowercase and stands alone" with scenarios {
  with_tool(() => {
    input = "Resign\nresign now\nquit\n"
    result = run_command("--line ...........S --play amber", input)
    reason =
      "expected best, or two neighbors from 1 to 10, as in 3-4, or hint, undo, resign or quit"
    expect result.exit_code == 3
    expect result.stderr == "nightshift: {reason}\n".repeat(2)
    expect result.stdout == """
      beat  bays   move          score    solver                 owed bows
         0                       0-0      Cobalt on a tie-break
      Amber's defeat is now certain.

      Beat 1. Amber 0, Cobalt 0.
       1    3    5    7    9
      [.]  [.]  [.]  [.]  [.]  ......S
       2    4    6    8    10
      Amber may bow: 1-2 3-2 3-4 5-4 5-6 7-6 7-8 9-8 9-10
      Resume with: --line ...........S --play amber

      """
  })
}

test "a team may resign before the first beat" with scenarios {
  with_tool(() => {
    input = "resign\n"
    result = run_command("--line ...........S --play amber", input)
    expect result.exit_code == 0
    expect result.stderr == ""
    expect result.stdout == """
      beat  bays   move          score    solver                 owed bows
         0                       0-0      Cobalt on a tie-break
      Amber's defeat is now certain.

      Beat 1. Amber 0, Cobalt 0.
       1    3    5    7    9
      [.]  [.]  [.]  [.]  [.]  ......S
       2    4    6    8    10
      Amber may bow: 1-2 3-2 3-4 5-4 5-6 7-6 7-8 9-8 9-10
      Amber resigns.
         1  .....  Amber 1-2     0-0      Cobalt on a tie-break  (arm 1 locks)
         2  .....  Cobalt 10-9   0-0      Cobalt on a tie-break  2-3 (arm 2 locks) (arm 10 locks)
         3  .....  Amber 5-6     0-0      Cobalt on a tie-break  3-4 9-8 (arm 3 locks) (arm 5 locks) (arm 9 locks)
         4  .....  Cobalt waits  0-0      Cobalt on a tie-break  4-5 6-7 8-7 (arm 4 locks) (arm 6 locks) (arm 8 locks)
         5  .....  Amber waits   0-0      Cobalt on a tie-break  7-6 7-8 (arm 7 locks)
         6  .....  Cobalt waits  0-0      Cobalt on a tie-break
         7  .....  Amber waits   0-0      Cobalt on a tie-break
         8  ....S  Cobalt waits  0-0      Cobalt on a tie-break
         9  ...S.  Amber waits   0-0      Cobalt on a tie-break
        10  ..S..  Cobalt waits  0-0      Cobalt on a tie-break
        11  .S...  Amber waits   0-0      Cobalt on a tie-break
        12  S....  Cobalt waits  0-0      Cobalt on a tie-break

      Level on welds and arms. Cobalt wins, since Amber started it.
      Amber's defeat was certain after beat 0.
      No mistakes.
      Replay with: --line ...........S 1-2 10-9 5-6

      """
  })
}

test "a resigned match is played out by the solver, and saved as usual" with scenarios {
  with_tool(() => {
    input = "5-4\n5-6\nresign\n"
    result = run_command("--line SSSS.SS --play amber --out match.svg", input)
    expect result.exit_code == 0
    expect result.stderr == ""
    expect result.stdout == """
      beat  bays   move          score    solver                 owed bows
         0                       0-0      Amber by 1

      Beat 1. Amber 0, Cobalt 0.
       1    3    5    7    9
      [S]  [S]  [S]  [S]  [.]  SS
       2    4    6    8    10
      Amber may bow: 1-2 3-2 3-4 5-4 5-6 7-6 7-8 9-8 9-10
         1  SSSS.  Amber 5-4     1-0      Cobalt by 1
         2  SSS.S  Cobalt 6-7    1-2      Cobalt by 1            4-3

      Beat 3. Amber 1, Cobalt 2.
       1    3<   5    7>   9
      [S]  [S]  [.]  [S]  [S]
       2    4    6    8    10
      Amber may bow: 1-2 5-4 5-6 9-8 9-10
         3  SS.SS  Amber 5-6     3-2      Cobalt by 3            3-2 7-8 (arm 5 locks)
      Amber's defeat is now certain.
         4  S.SS.  Cobalt 10-9   3-5      Cobalt by 3            2-1 6-7 8-9 (arm 10 locks)

      Beat 5. Amber 3, Cobalt 5.
       1<   3    5x   7>   9<>
      [.]  [S]  [S]  [.]  [.]
       2    4    6    8    10x
      Amber may bow: 3-2 3-4
      Amber resigns.
         5  .SS..  Amber 3-2     4-5      Cobalt by 3            1-wall 7-8 9-8 9-10 (arm 1 locks) (arm 7 locks) (arm 9 locks)
         6  SS...  Cobalt 4-3    4-7      Cobalt by 3            2-1 8-7 8-9 (arm 8 locks)
         7  S....  Amber waits   4-7      Cobalt by 3            3-2 (arm 3 locks)
         8  .....  Cobalt waits  4-7      Cobalt by 3            2-1 (arm 2 locks)

      Cobalt wins by 7 welds to 4.
      Amber's defeat was certain after beat 3.
      Mistake on beat 1: 5-4 (Cobalt by 1). Best was 7-8 (Amber by 1).
      Mistake on beat 3: 5-6 (Cobalt by 3). Best was 9-10 (Cobalt by 1).
      Replay with: --line SSSS.SS 5-4 6-7 5-6 10-9 3-2 4-3

      """
    expect read_file("match.svg") == run_command("--line SSSS.SS 5-4 6-7 5-6 10-9 3-2 4-3").stdout
    expect read_file("match.svg") is some(svg) and svg.contains(">Amber has lost.<")
  })
}

test "resign may have white space around it, and nothing after it is played" with scenarios {
  with_tool(() => {
    input = "2-1\nundo\n2-1\n\n  resign \nundo\nquit\n"
    result = run_command("--line SSS.SSS.S --play cobalt", input)
    expect result.exit_code == 0
    expect result.stderr == ""
    expect result.stdout == """
      beat  bays   move          score    solver                 owed bows
         0                       0-0      Amber by 3
         1  SSS.S  Amber 5-6     1-0      Amber by 3

      Beat 2. Amber 1, Cobalt 0.
       1    3    5    7    9
      [S]  [S]  [.]  [S]  [S]  S.S
       2    4    6>   8    10
      Cobalt may bow: 2-1 2-3 4-3 4-5 8-7 8-9 10-9
         2  SS.SS  Cobalt 2-1    1-1      Amber by 4             6-7 (arm 6 locks)
         3  S.SSS  Amber 5-4     4-1      Amber by 4             1-wall 7-8
      Cobalt's defeat is now certain.

      Beat 4. Amber 4, Cobalt 1.
       1    3    5    7    9
      [.]  [S]  [S]  [S]  [.]  S
       2    4<   6x   8>   10
      Cobalt may bow: 2-1 2-3 10-9

      Beat 2. Amber 1, Cobalt 0.
       1    3    5    7    9
      [S]  [S]  [.]  [S]  [S]  S.S
       2    4    6>   8    10
      Cobalt may bow: 2-1 2-3 4-3 4-5 8-7 8-9 10-9
         2  SS.SS  Cobalt 2-1    1-1      Amber by 4             6-7 (arm 6 locks)
         3  S.SSS  Amber 5-4     4-1      Amber by 4             1-wall 7-8
      Cobalt's defeat is now certain.

      Beat 4. Amber 4, Cobalt 1.
       1    3    5    7    9
      [.]  [S]  [S]  [S]  [.]  S
       2    4<   6x   8>   10
      Cobalt may bow: 2-1 2-3 10-9
      Cobalt resigns.
         4  .SSS.  Cobalt 10-9   4-3      Amber by 4             4-3 8-9 (arm 10 locks)
         5  SSS.S  Amber 5-4     8-3      Amber by 4             3-2 9-8 9-10
         6  SS.S.  Cobalt waits  8-6      Amber by 4             2-1 4-3 8-7
         7  S.S..  Amber 5-4     10-6     Amber by 4             1-wall 3-2 7-6 (arm 3 locks) (arm 7 locks)
         8  .S...  Cobalt 8-9    10-7     Amber by 4             2-1 4-3 (arm 2 locks) (arm 8 locks)
         9  S....  Amber 5-4     11-7     Amber by 4             1-wall 9-10 (arm 5 locks) (arm 9 locks)
        10  .....  Cobalt waits  11-7     Amber by 4             4-3 (arm 4 locks)

      Amber wins by 11 welds to 7.
      Cobalt's defeat was certain after beat 3.
      Mistake on beat 2: 2-1 (Amber by 4). Best was 2-3 (Amber by 3).
      Replay with: --line SSS.SSS.S 5-6 2-1 5-4 10-9 5-4 5-4 8-9 5-4

      """
  })
}

test "with both teams played in person, the team on turn resigns" with scenarios {
  with_tool(() => {
    input = "5-4\nhint\nresign"
    result = run_command("--line SSSSS.SS --play both 7-8 4-5 3-2 4-3", input)
    expect result.exit_code == 0
    expect result.stderr == ""
    expect result.stdout == """
      beat  bays   move          score    solver                 owed bows
         0                       0-0      Amber on a tie-break
         1  SSSSS  Amber 7-8     1-0      Cobalt by 1
         2  SSSS.  Cobalt 4-5    1-2      Amber by 2             8-9
         3  SSS.S  Amber 3-2     4-2      Amber by 2             5-6 9-10
         4  SS.SS  Cobalt 4-3    4-5      Amber by 2             2-1 6-7 10-wall (arm 6 locks)
      Cobalt's defeat is now certain.

      Beat 5. Amber 4, Cobalt 5.
       1<   3<   5    7>   9
      [S]  [.]  [S]  [S]  [.]
       2    4    6x   8    10
      Amber may bow: 5-4 5-6 9-8 9-10
         5  S.SS.  Amber 5-4     7-5      Amber by 2             1-wall 3-2 7-8 (arm 3 locks)

      Beat 6. Amber 7, Cobalt 5.
       1    3x   5    7    9
      [.]  [S]  [S]  [.]  [.]
       2<   4<   6x   8>   10
      Cobalt may bow: 10-9
      10-9: Amber by 2 (best)
      Cobalt resigns.
         6  .SS..  Cobalt 10-9   7-6      Amber by 2             2-1 4-3 8-9 (arm 2 locks) (arm 8 locks) (arm 10 locks)
         7  SS...  Amber 5-4     8-6      Amber by 2             1-wall 9-8 9-10 (arm 5 locks) (arm 9 locks)
         8  S....  Cobalt waits  8-6      Amber by 2             4-3 (arm 4 locks)

      Amber wins by 8 welds to 6.
      Cobalt's defeat was certain after beat 4.
      Mistake on beat 1: 7-8 (Cobalt by 1). Best was 7-6 (Amber on a tie-break).
      Mistake on beat 2: 4-5 (Amber by 2). Best was 6-7 (Cobalt by 1).
      Replay with: --line SSSSS.SS 7-8 4-5 3-2 4-3 5-4 10-9 5-4

      """
  })
}

test "each team is refused while it's the favorite, and may resign once it isn't" with scenarios {
  with_tool(() => {
    input = "resign\n1-2\nresign\nbest\nresign\n"
    result = run_command("--line SSS.SS --play both", input)
    expect result.exit_code == 0
    expect result.stderr
      == "nightshift: Amber can't resign, since the solver would win the match for it\n"
        + "nightshift: Cobalt can't resign, since the solver would win the match for it\n"
    expect result.stdout == """
      beat  bays   move          score    solver                 owed bows
         0                       0-0      Amber by 2

      Beat 1. Amber 0, Cobalt 0.
       1    3    5    7    9
      [S]  [S]  [S]  [.]  [S]  S
       2    4    6    8    10
      Amber may bow: 1-2 3-2 3-4 5-4 5-6 7-6 7-8 9-8 9-10
         1  SSS.S  Amber 1-2     1-0      Cobalt by 1

      Beat 2. Amber 1, Cobalt 0.
       1    3    5    7    9
      [S]  [S]  [.]  [S]  [S]
       2>   4    6    8    10
      Cobalt may bow: 4-3 4-5 6-5 6-7 8-7 8-9 10-9
         2  SS.SS  Cobalt 10-9   1-2      Cobalt by 1            2-3

      Beat 3. Amber 1, Cobalt 2.
       1    3>   5    7    9<
      [S]  [.]  [S]  [S]  [.]
       2    4    6    8    10
      Amber may bow: 1-2 5-4 5-6 7-6 7-8
      Amber resigns.
         3  S.SS.  Amber 1-2     2-2      Cobalt by 1            3-4 9-8 (arm 3 locks) (arm 9 locks)
         4  .SS..  Cobalt 6-7    2-4      Cobalt by 1            2-3 4-5 8-7 (arm 2 locks) (arm 8 locks)
      Amber's defeat is now certain.
         5  SS...  Amber 1-2     3-4      Cobalt by 1            5-6 7-6 7-8 (arm 5 locks) (arm 7 locks)
         6  S....  Cobalt 4-3    3-4      Cobalt by 1            6-5 6-7 (arm 4 locks) (arm 6 locks)

      Cobalt wins by 4 welds to 3.
      Amber's defeat was certain after beat 4.
      Mistake on beat 1: 1-2 (Cobalt by 1). Best was 5-6 (Amber by 2).
      Replay with: --line SSS.SS 1-2 10-9 1-2 6-7 1-2 4-3

      """
  })
}
