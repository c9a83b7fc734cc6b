// What a person may type on their turn, and what each command does.
import duel/replay { Order }
import duel/solver { Solver }
import /src/advice { hints }
import /src/notation { expected_order, parse_order }
import /src/session { Session }
import ./replies

type Command = play(Order) | hint | undo | resign | quit

pub data Refused { reason: Text }

fn parse_command(line: Str) -> Command? {
  match line {
    "hint" => :hint
    "undo" => :undo
    "resign" => :resign
    "quit" => :quit
    else => :play(try parse_order(line))
  }
}

// Carries out a typed line. Returns what to print, or none if the person quits.
pub fn answer(edit session: Session, edit solver: Solver, line: Str) -> Text? fails Refused {
  // A hint or a refused line leaves no trace.
  claim if fails or line == "hint" { session == old session }

  // A resignation ends the match, and the team that was on turn loses it.
  claim if succeeds and line == "resign" {
    session.is_over() and session.replay.defeat().loser == (old session).game().position.turn
  }

  command = parse_command(line)
    else fail Refused { reason: "{expected_order}, or hint, undo, resign or quit" }

  since = session.played
  match command {
    :play(order) => {
      session.play(edit solver, order) catch refusal {
        fail Refused { reason: "{refusal.message}" }
      }

      replies.news(session, since)
    }
    :hint => replies.hint_lines(hints(edit solver, session.game()))
    :undo => {
      if not session.undo() {
        fail Refused { reason: "there's no typed move to take back" }
      }

      replies.news(session, since: session.played)
    }
    :resign => {
      team = session.game().position.turn
      if not session.resign() {
        fail Refused {
          reason: "{team.title} can't resign, since the solver would win the match for it",
        }
      }

      replies.resignation(team, session, since)
    }
    :quit => none
  }
}
