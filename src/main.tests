// These tests run the real main on a simulated machine.
import duel/hall { Bow }
import server/scenarios { CommandResult, read_file, run_command }

fn with_tool(scene: fn()) { scenarios.run(main, autostart: false, scene) }

fn refusal(message: Str) -> CommandResult {
  CommandResult { exit_code: 2, stderr: "nightshift: {message}\n" }
}

test "bad input is refused, and nothing is written" with scenarios {
  with_tool(() => {
    expect run_command("-o m --line SSxS")
      == refusal("--line: write S for a sedan and a period for a gap")
    expect run_command("-o m --line SSS 1-2 2-4")
      == refusal("move 2 (2-4): expected best, or two neighbors from 1 to 10, as in 3-4")
    expect run_command("-o m --line SSS 2-1")
      == refusal("move 1 (2-1): that arm's team isn't on turn")
    expect run_command("-o m --line SSS 1-2 2-1")
      == refusal("move 2 (2-1): that arm already owes a bow")
    expect run_command("-o m --line S 1-2 best") == refusal("move 2 (best): the match is over")
    expect read_file("m") is none
  })
}

test "--out saves what would have been printed" with scenarios {
  with_tool(() => {
    expect run_command("--line SS.S --out m") == CommandResult {}
    expect read_file("m") == run_command("--line SS.S").stdout
    expect run_command("--line SS.S --out missing/m").exit_code == 1
  })
}

test "what is printed is the match that the line and the moves make" with scenarios {
  // The solver would have opened with 5-6.
  replay = Replay.play(Line.parse("SSS.SS"), [
    :bow(Bow { station: 6, side: :left }),
    :best,
    :bow(Bow { station: 0, side: :right }),
  ])
  with_tool(() => {
    expect run_command("--line SSS.SS 7-6 best 1-2") == CommandResult { stdout: broadcast(replay) }
    expect run_command("--line SSS.SS --report 7-6 best 1-2")
      == CommandResult { stdout: report(replay) }
  })
}
