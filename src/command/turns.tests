// Taking turns in person: when the position is shown, which lines are read, and hints.
import server/scenarios { CommandResult, becomes_true, read_file, run_command, start_command }
import /src/main { with_tool }
import /src/matches { LineLength, random_pattern }
import /src/model { play_at_random }
import /src/session { Players }

test "the position has appeared before each wait, and the end waits for nothing" with scenarios {
  has_terminal = each(false, true)
  with_tool(() => {
    tool = start_command("--line SS --play both", has_terminal: has_terminal)
    expect becomes_true(1s, () => tool.stdout().contains("Amber may bow: 1-2"))
    tool.type_text("3-2\n")
    expect becomes_true(1s, () => tool.stdout().contains("Cobalt may bow: 4-3"))
    tool.type_text("4-3\n")
    expect tool.wait_for_exit(1s) == 0
  })
}

test "white space is ignored, and any other line gets a reason and changes nothing" with scenarios {
  with_tool(() => {
    plain = run_command("--line SSS.SS --play amber", input: "5-6\n3-4\n").stdout
    expect run_command("--line SSS.SS --play amber", input: "\n \t\r\n\u{a0}5-6\u{b} \r\n\n3-4")
      == CommandResult { exit_code: 3, stdout: plain }

    input = concat(["5-6\n7-8\n2-3\n3-5\nBEST\n3-4 5-6\n", [0xff, 0], "\n3-4\n"])
    result = run_command("--line SSS.SS --play amber", input)
    expect result.exit_code == 3 and result.stdout == plain
    expect result.stderr
      == "nightshift: that arm already owes a bow\nnightshift: that arm's team isn't on turn\n"
        + "nightshift: expected best, or two neighbors from 1 to 10, as in 3-4, or hint, undo, resign or quit\n".repeat(
          4
        )
  })
}

test "a hint gives each move's verdict, and doesn't repeat the position" with scenarios {
  with_tool(() => {
    expect run_command("--line SSS.SS --play amber 5-6 2-1", input: "hint\n").stdout.ends_with("""
      Amber may bow: 3-2 3-4 5-4 5-6 9-8 9-10
      3-2: Amber by 2
      3-4: Amber by 1
      5-4: Amber by 2 (best)
      5-6: Amber by 2
      9-8: Amber by 1
      9-10: Amber by 1
      Resume with: --line SSS.SS --play amber 5-6 2-1

      """)
  })
}

test "random play agrees with a model, and its arguments reproduce it" (
  length: LineLength,
  players: Players,
  seed: u32,
) with scenarios {
  set_time_limit(120s)
  pattern = random_pattern(length, seed)
  model = play_at_random(pattern, players.name, seed % 61, seed, options: " --report --out m")
  with_tool(() => {
    result = run_command(model.arguments, model.input)
    expect result.stdout == model.output
    expect result.stderr.count("\n") == model.refusals
    expect result.exit_code == if model.is_over() { 0 } else { 3 }
    if model.is_over() {
      expect read_file("m") == run_command("--report {model.last_arguments()}").stdout
    } else {
      expect read_file("m") is none
      expect run_command(model.last_arguments()).stdout
        .ends_with("{model.position_text()}Resume with: {model.last_arguments()}\n")
    }
  })
}

// Whole transcripts

test "nothing is read after the match's last move" with scenarios {
  with_tool(() => {
    input = "\n  best \nundo\nquit\n"
    result = run_command("--line SSS --play cobalt", input)
    expect result.exit_code == 0
    expect result.stderr == ""
    expect result.stdout == """
      beat  bays   move          score    solver                 owed bows
         0                       0-0      Amber by 1
         1  SSS..  Amber 5-6     1-0      Amber by 1

      Beat 2. Amber 1, Cobalt 0.
       1    3    5    7    9
      [S]  [S]  [.]  [.]  [.]
       2    4    6>   8    10
      Cobalt may bow: 2-1 2-3 4-3 4-5 8-7 8-9 10-9
         2  SS...  Cobalt 4-3    1-1      Amber by 1             6-7 (arm 6 locks)
         3  S....  Amber 1-2     2-1      Amber by 1             3-2 7-8 (arm 3 locks) (arm 7 locks)
      Cobalt's defeat is now certain.
         4  .....  Cobalt waits  2-1      Amber by 1             2-1 2-3 8-9 (arm 2 locks) (arm 8 locks)
         5  .....  Amber waits   2-1      Amber by 1             1-wall 9-10 (arm 1 locks) (arm 9 locks)
         6  .....  Cobalt waits  2-1      Amber by 1             10-wall (arm 10 locks)

      Amber wins by 2 welds to 1.
      Cobalt's defeat was certain after beat 3.
      No mistakes.
      Replay with: --line SSS 5-6 4-3 1-2

      """
  })
}

test "nothing is read if the listed moves finish the match" with scenarios {
  with_tool(() => {
    result = run_command("--line SS --play amber 3-2 4-3", input: "undo\nquit\n")
    expect result.exit_code == 0 and result.stderr == ""
    expect result.stdout == """
      beat  bays   move          score    solver                 owed bows
         0                       0-0      Cobalt on a tie-break
         1  SS...  Amber 3-2     1-0      Cobalt on a tie-break
      Amber's defeat is now certain.
         2  S....  Cobalt 4-3    1-1      Cobalt on a tie-break  2-1 (arm 4 locks)
         3  .....  Amber waits   1-1      Cobalt on a tie-break  1-wall 3-2 (arm 1 locks) (arm 3 locks)
         4  .....  Cobalt waits  1-1      Cobalt on a tie-break  2-1 (arm 2 locks)

      Level on welds and arms. Cobalt wins, since Amber started it.
      Amber's defeat was certain after beat 1.
      No mistakes.
      Replay with: --line SS 3-2 4-3

      """
  })
}
