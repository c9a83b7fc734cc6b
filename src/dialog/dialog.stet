// Plays a match with a person, on standard input and output.
import duel/replay { Replay }
import duel/solver { Solver }
import /src/advice { hints, mistakes }
import /src/notation
import /src/session { Session }
import ./arguments { Given }
import ./console { say, warn }
import ./replies

// Returns the finished match, or none if the person left before its end. After a signal it returns
// none too, and that signal ends the program.
pub fn converse(take session: Session, edit solver: Solver, given: Given) -> Replay? {
  was_interrupted = console.catch_signals(() => {
    take_turns(edit session, edit solver)
    if not session.is_over() { say_how_to_resume(session, given) }
  })

  if was_interrupted or not session.is_over() { return none }
  all_mistakes = mistakes(edit solver, session.replay)
  say(replies.ending(session.replay, all_mistakes, arguments.to_replay(session, given)))
  session.replay
}

// Plays until the match is over or the person leaves.
fn take_turns(edit session: Session, edit solver: Solver) {
  say(replies.opening(session))
  while not session.is_over() {
    command = console.read_line() else return
    if command == "quit" { return }
    reply = answer(edit session, edit solver, command) catch e {
      warn(e.reason)
      continue
    }

    say(reply)
  }
}

fn say_how_to_resume(session: Session, given: Given) {
  resumption = arguments.to_resume(session, given)
  say(replies.parting(resumption.arguments, is_after_signal: console.is_interrupted()))
  if resumption.is_out_left_out {
    warn("--out is left out, since its name can't be printed exactly")
  }
}

type Refused { reason: Text }

// Carries out a command, and returns what to print.
fn answer(edit session: Session, edit solver: Solver, command: Str) -> Text fails Refused {
  // A hint or a refused line leaves no trace.
  claim if fails or command == "hint" { session == old session }

  // A resignation ends the match, and the team that was on turn loses it.
  claim if succeeds and command == "resign" {
    session.is_over() and session.replay.defeat().loser == (old session).game().position.turn
  }

  if command == "hint" {
    return replies.hint_lines(hints(edit solver, session.game()))
  }

  if command == "undo" {
    if not session.undo() {
      fail Refused { reason: "there's no typed move to take back" }
    }

    return replies.news(session, since: session.played)
  }

  since = session.played
  if command == "resign" {
    team = session.game().position.turn
    if not session.resign() {
      fail Refused {
        reason: "{team.title} can't resign, since the solver would win the match for it",
      }
    }

    return replies.resignation(team, session, since)
  }

  order = notation.parse_order(command)
    else fail Refused { reason: "{notation.expected_order}, or hint, undo, resign or quit" }

  session.play(edit solver, order) catch refusal { fail Refused { reason: "{refusal.message}" } }
  replies.news(session, since)
}
