// What the command prints when nobody plays in person.
import duel/hall { Bow, Line }
import duel/replay { Replay }
import server/scenarios { CommandResult, run_command }
import /src/broadcast/broadcast { broadcast }
import /src/main { with_tool }
import /src/report { report }

test "what is printed is the match that the line and the moves make" with scenarios {
  // The solver would have opened with 5-6.
  replay = Replay.play(Line.parse("SSS.SS"), [
    :bow(Bow { station: 6, side: :left }),
    :best,
    :bow(Bow { station: 0, side: :right }),
  ])
  with_tool(() => {
    expect run_command("--line SSS.SS 7-6 best 1-2") == CommandResult { stdout: broadcast(replay) }
    expect run_command("--line SSS.SS --report 7-6 best 1-2")
      == CommandResult { stdout: report(replay) }
  })
}
