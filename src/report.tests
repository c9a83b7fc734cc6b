import duel/hall { Team }
import ./matches { LineLength, blundering, replay_of }

test "a report has a row for each beat" {
  expect report(replay_of("SS", "3-2 4-3")) == """
    beat  bays   move          score    solver                 owed bows
       0                       0-0      Cobalt on a tie-break
       1  SS...  Amber 3-2     1-0      Cobalt on a tie-break
       2  S....  Cobalt 4-3    1-1      Cobalt on a tie-break  2-1 (arm 4 locks)
       3  .....  Amber waits   1-1      Cobalt on a tie-break  1-wall 3-2 (arm 1 locks) (arm 3 locks)
       4  .....  Cobalt waits  1-1      Cobalt on a tie-break  2-1 (arm 2 locks)

    Level on welds and arms. Cobalt wins, since Amber started it.
    Amber's defeat was certain after beat 1.

    """
}

test "a result says what decided it" {
  expect result_text(replay_of("S", "1-2").ending()) == "Amber wins by 1 weld to 0."
  expect result_text(replay_of("S", "3-2").ending())
    == "Level on welds. Cobalt wins on arms standing, 4 to 3."
}

fn words_in(line: Str) -> List<Text> { line.words().map(word => "{word}") }

fn verdict_words(verdict: Verdict) -> Text {
  if verdict.margin == 0 { return "{verdict.favorite.title} on a tie-break" }
  "{verdict.favorite.title} by {verdict.margin}"
}

// Tells a beat from the positions on either side of it, with arms numbered from 1.
fn beat_words(beat: Beat) -> Text {
  var words = ""
  for bay in 0..5 {
    words.add(if (beat.before.line.sedans >> bay) % 2 == 1 { "S" } else { "." })
  }

  words.add(" {beat.before.turn.title} ")
  words.add(match beat.move {
    :bow(bow) => "{bow.station + 1}-{if bow.side == :left { bow.station } else { bow.station + 2 }}"
    :wait => "waits"
  })

  words.add(" {beat.after.amber_welds}-{beat.after.cobalt_welds} {verdict_words(beat.verdict)}")
  for station, arm in beat.before.arms {
    if arm.owes_left {
      words.add(if station == 0 { " 1-wall" } else { " {station + 1}-{station}" })
    }

    if arm.owes_right {
      words.add(if station == 9 { " 10-wall" } else { " {station + 1}-{station + 2}" })
    }
  }

  for station, arm in beat.after.position.arms {
    if arm.is_locked and not beat.before.arms[station].is_locked {
      words.add(" (arm {station + 1} locks)")
    }
  }

  words
}

fn result_words(game: Game, winner: Team) -> Text {
  loser = winner.opponent()
  welds = game.welds(winner)
  if welds > game.welds(loser) {
    return "{winner.title} wins by {welds} {if welds == 1 { "weld" } else { "welds" }} to {game.welds(loser)}."
  }

  arms = [winner, loser].map(team => game.position.standing(team))
  if arms[0] == arms[1] {
    return "Level on welds and arms. Cobalt wins, since Amber started it."
  }

  "Level on welds. {winner.title} wins on arms standing, {arms[0]} to {arms[1]}."
}

test "each row of a report tells its own beat and verdict" (length: LineLength, seed: u32) {
  set_time_limit(120s)
  replay = blundering(length, seed)
  text = report(replay)
  lines = text.lines()
  expect lines.size == replay.beats.size + 5
  expect words_in(lines[1]) == words_in("0 0-0 {verdict_words(replay.opening_verdict)}")
  for index, beat in replay.beats {
    expect words_in(lines[index + 2]) == words_in("{index + 1} {beat_words(beat)}")
  }

  winner = replay.ending().winner() else panic("the match is over")
  expect lines[lines.size - 2] == result_words(replay.ending(), winner)
  expect lines[lines.size - 1]
    == "{winner.opponent().title}'s defeat was certain after beat {replay.defeat().beats_played}."
}
