// Command lines that are refused, with exit code 2, before anything is printed or written.
import server/scenarios { read_file, run_command }
import /src/main { refusal, with_tool }

test "bad input is refused, and nothing is written" with scenarios {
  with_tool(() => {
    expect run_command("-o m --line SSxS")
      == refusal("--line: write S for a sedan and a period for a gap")
    expect run_command("-o m --line SSS 1-2 2-4")
      == refusal("move 2 (2-4): expected best, or two neighbors from 1 to 10, as in 3-4")
    expect run_command("-o m --line SSS 2-1")
      == refusal("move 1 (2-1): that arm's team isn't on turn")
    expect run_command("-o m --line SSS 1-2 2-1")
      == refusal("move 2 (2-1): that arm already owes a bow")
    expect run_command("-o m --line S 1-2 best") == refusal("move 2 (best): the match is over")
    expect read_file("m") is none
  })
}

test "a line of 65 slots is refused, even if it ends in gaps" with scenarios {
  with_tool(() => {
    expect run_command("--line S{".".repeat(64)} --report")
      == refusal("--line: a line has at most 64 slots")
  })
}

test "a misspelled move is reported ahead of an earlier one that is forbidden" with scenarios {
  with_tool(() => {
    expect run_command("--line SSS 2-3 3-5")
      == refusal("move 2 (3-5): expected best, or two neighbors from 1 to 10, as in 3-4")
  })
}

test "a move that is left over is refused, and no report is printed" with scenarios {
  with_tool(() => {
    expect run_command("--line S --report 1-2 best") == refusal("move 2 (best): the match is over")
  })
}

test "--play refuses bad arguments too, and prints nothing" with scenarios {
  with_tool(() => {
    expect run_command("--line SSS.SS --play amber 1-2 2-3", input: "best\n")
      == refusal("move 2 (2-3): that arm already owes a bow")
    expect run_command("--line S --play both 1-2 best")
      == refusal("move 2 (best): the match is over")
    expect run_command("--line ... --play both")
      == refusal("--line: a line needs at least one sedan")
    for players in ["teal", "Amber", "amb", "''", ""] {
      result = run_command("--play {players}")
      expect result.exit_code == 2 and result.stdout == ""
    }
  })
}

test "resign is refused among the listed moves" with scenarios {
  with_tool(() => {
    expect run_command("--line SSSS.SS --play amber resign")
      == refusal("move 1 (resign): expected best, or two neighbors from 1 to 10, as in 3-4")
  })
}
