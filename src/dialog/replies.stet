// The words that a person reads on standard output as they play.
import duel/hall { Team }
import duel/replay { Beat, Replay }
import /src/advice { Hint, Mistake }
import /src/board { board }
import /src/notation { move_text }
import /src/report { beat_row, closing_lines, opening_rows, verdict_text }
import /src/session { Session }

// Everything up to the person's first turn.
pub fn opening(session: Session) -> Text {
  opening_rows(session.replay) + announcement(session.replay, 0) + news(session, since: 0)
}

// The rows of the beats after the first `since`, and then the position, if there's a turn to play.
pub fn news(session: Session, since: Int) -> Text {
  var text = ""
  for index in since..session.played {
    text.add(beat_row(index + 1, session.replay.beats[index]))
    text.add(announcement(session.replay, index + 1))
  }

  if not session.is_over() { text.add("\n{board(session.game(), session.played + 1)}") }
  text
}

// What follows the report's row with this number.
fn announcement(replay: Replay, row: Int) -> Text {
  defeat = replay.defeat()
  if defeat.beats_played == row { "{defeat.loser.title}'s defeat is now certain.\n" } else { "" }
}

pub fn resignation(team: Team, session: Session, since: Int) -> Text {
  "{team.title} resigns.\n{news(session, since)}"
}

pub fn hint_lines(hints: [Hint]) -> Text {
  var text = ""
  for hint in hints {
    mark = if hint.is_pick { " (best)" } else { "" }
    text.add("{move_text(hint.beat.move)}: {verdict_text(hint.beat.verdict)}{mark}\n")
  }

  text
}

// What follows the last row of a finished match.
pub fn ending(replay: Replay, mistakes: [Mistake], arguments: Str) -> Text {
  "{closing_lines(replay)}{mistake_lines(mistakes)}Replay with: {arguments}\n"
}

fn mistake_lines(mistakes: [Mistake]) -> Text {
  if mistakes.is_empty() { return "No mistakes.\n" }
  var text = ""
  for mistake in mistakes {
    text.add("Mistake on beat {mistake.number}: {judged(mistake.played)}. ")
    text.add("Best was {judged(mistake.best)}.\n")
  }

  text
}

fn judged(beat: Beat) -> Text { "{move_text(beat.move)} ({verdict_text(beat.verdict)})" }

// A signal may leave the cursor after a half-typed line, or a ^C, so a line break comes first.
pub fn parting(arguments: Str, is_after_signal: Bool) -> Text {
  line_break = if is_after_signal { "\n" } else { "" }
  "{line_break}Resume with: {arguments}\n"
}
