// A match as plain text, with the solver's verdict after each beat.
import duel/game { Game }
import duel/hall { bay_count }
import duel/replay { Beat, Replay }
import duel/solver { Verdict }
import ./notation { bow_text, move_text }

pub fn report(replay: Replay) -> Text {
  var text = opening_rows(replay)
  for index, beat in replay.beats { text.add(beat_row(index + 1, beat)) }
  text + closing_lines(replay)
}

// The heading and row 0.
pub fn opening_rows(replay: Replay) -> Text {
  row("beat", "bays", "move", "score", "solver", "owed bows")
    + row("0", "", "", "0-0", verdict_text(replay.opening_verdict), "")
}

// A blank line, the result, and when it became certain.
pub fn closing_lines(replay: Replay) -> Text {
  defeat = replay.defeat()
  var text = "\n{result_text(replay.ending())}\n"
  text.add("{defeat.loser.title}'s defeat was certain after beat {defeat.beats_played}.\n")
  text
}

// Says who won a finished match, and why.
pub fn result_text(game: Game) -> Text {
  winner = game.winner() else panic("the match isn't over")
  loser = winner.opponent()
  (won, lost) = (game.welds(winner), game.welds(loser))
  (kept, left) = (game.position.standing(winner), game.position.standing(loser))
  if won != lost {
    return "{winner.title} wins by {won.with_noun("weld", "welds")} to {lost}."
  }

  if kept != left {
    return "Level on welds. {winner.title} wins on arms standing, {kept} to {left}."
  }

  "Level on welds and arms. {winner.title} wins, since {loser.title} started it."
}

pub fn beat_row(number: Int, beat: Beat) -> Text {
  bays = List.filled_by(bay_count, bay => if beat.before.line.has_sedan(bay) { "S" } else { "." })
  owed = beat.bows().filter(bow => beat.move != :bow(bow)).map(bow => bow_text(bow))
  var remarks = owed.join(" ")
  for station in 0..hall.arm_count {
    if beat.locks(station) { remarks.add(" (arm {station + 1} locks)") }
  }

  row(
    "{number}",
    bays.join(""),
    "{beat.before.turn.title} {move_text(beat.move)}",
    "{beat.after.amber_welds}-{beat.after.cobalt_welds}",
    verdict_text(beat.verdict),
    remarks.trim(),
  )
}

pub fn verdict_text(verdict: Verdict) -> Text {
  margin = if verdict.margin == 0 { "on a tie-break" } else { "by {verdict.margin}" }
  "{verdict.favorite.title} {margin}"
}

fn row(beat: Str, bays: Str, move: Str, score: Str, verdict: Str, remarks: Str) -> Text {
  columns = [
    beat.pad_start(4),
    bays.pad_end(5),
    move.pad_end(12),
    score.pad_end(7),
    verdict.pad_end(21),
    remarks,
  ]
  "{columns.join("  ").trim_end()}\n"
}
