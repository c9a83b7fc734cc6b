// Plays a match with a person, on standard input and output.
import io
import sockets
import system
import tasks
import unicode
import duel/replay { Replay }
import duel/solver { Solver }
import /src/advice { hints, mistakes }
import /src/notation
import /src/session { Session }
import ./arguments { Given }
import ./replies

// How long a signal waits for output that nobody is reading, before it ends the program anyway.
const signal_grace = 1s

// Returns the finished match, or none if the person left before its end. After a signal it returns
// none too, and that signal ends the program.
pub fn converse(take session: Session, edit solver: Solver, given: Given) -> Replay? {
  (_, received) = sockets.until_signal([:int, :term, :hup], signal_grace, () => {
    take_turns(edit session, edit solver)
    if not session.is_over() { say_how_to_resume(session, given) }
  })

  if received is some(signal) {
    Signals.exit_with_signal(signal)
    return none
  }

  if not session.is_over() { return none }
  all_mistakes = mistakes(edit solver, session.replay)
  say(replies.ending(session.replay, all_mistakes, arguments.to_replay(session, given)))
  session.replay
}

// Plays until the match is over or the person leaves.
fn take_turns(edit session: Session, edit solver: Solver) {
  say(replies.opening(session))
  while not session.is_over() {
    command = read_command() else return
    if command == "quit" { return }
    reply = answer(edit session, edit solver, command) catch e {
      io.print_error("nightshift: {e.reason}")
      continue
    }

    say(reply)
  }
}

fn say_how_to_resume(session: Session, given: Given) {
  resumption = arguments.to_resume(session, given)
  say(replies.parting(resumption.arguments, is_after_signal: tasks.is_canceled()))
  if resumption.is_out_left_out {
    io.print_error("nightshift: --out is left out, since its name can't be printed exactly")
  }
}

// Prints even after a signal. It isn't buffered, so all of it has appeared before a wait for input.
fn say(text: Str) { as_cleanup(() => io.write_stdout(text)) }

// Returns the next line that isn't blank, or none at the end of input or after a signal. It doesn't
// read ahead, so whatever follows the match is left for the next program.
fn read_command() -> Text? {
  loop {
    line = io.read_stdin_line(system.no_limit) catch e {
      // The person still gets the arguments to resume with.
      if e.reason != :canceled { io.print_error("nightshift: {e}") }
      return none
    }

    text = (try line).utf8_lossy()
    if not unicode.trim(text).is_empty() { return unicode.trim(text) }
  }
}

type Refused { reason: Text }

// Carries out a command, and returns what to print.
fn answer(edit session: Session, edit solver: Solver, command: Str) -> Text fails Refused {
  // A hint or a refused line leaves no trace.
  claim if fails or command == "hint" { session == old session }

  // A resignation ends the match, and the team that was on turn loses it.
  claim if succeeds and command == "resign" {
    session.is_over() and session.replay.defeat().loser == (old session).game().position.turn
  }

  if command == "hint" {
    return replies.hint_lines(hints(edit solver, session.game()))
  }

  if command == "undo" {
    if not session.undo() {
      fail Refused { reason: "there's no typed move to take back" }
    }

    return replies.news(session, since: session.played)
  }

  since = session.played
  if command == "resign" {
    team = session.game().position.turn
    if not session.resign() {
      fail Refused {
        reason: "{team.title} can't resign, since the solver would win the match for it",
      }
    }

    return replies.resignation(team, session, since)
  }

  order = notation.parse_order(command)
    else fail Refused { reason: "{notation.expected_order}, or hint, undo, resign or quit" }

  session.play(edit solver, order) catch refusal { fail Refused { reason: "{refusal.message}" } }
  replies.news(session, since)
}
