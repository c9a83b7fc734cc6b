// Plays a match with a person, on standard input and output.
import duel/replay { Replay }
import duel/solver { Solver }
import /src/advice { mistakes }
import /src/session { Session }
import ./arguments { Given }
import ./commands { answer }
import ./console { say, warn }
import ./replies

// Returns the finished match, or none if the person left before its end. After a signal it returns
// none too, and that signal ends the program.
pub fn converse(take session: Session, edit solver: Solver, given: Given) -> Replay? {
  was_interrupted = console.catch_signals(() => {
    take_turns(edit session, edit solver)
    if not session.is_over() { say_how_to_resume(session, given) }
  })

  if was_interrupted or not session.is_over() { return none }
  all_mistakes = mistakes(edit solver, session.replay)
  say(replies.ending(session.replay, all_mistakes, arguments.to_replay(session, given)))
  session.replay
}

// Plays until the match is over or the person leaves.
fn take_turns(edit session: Session, edit solver: Solver) {
  say(replies.opening(session))
  while not session.is_over() {
    line = console.read_line() else return
    reply = answer(edit session, edit solver, line) catch e {
      warn(e.reason)
      continue
    }

    say(reply else return)
  }
}

fn say_how_to_resume(session: Session, given: Given) {
  resumption = arguments.to_resume(session, given)
  say(replies.parting(resumption.arguments, is_after_signal: console.is_interrupted()))
  if resumption.is_out_left_out {
    warn("--out is left out, since its name can't be printed exactly")
  }
}
