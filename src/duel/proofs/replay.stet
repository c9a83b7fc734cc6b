// Why the team that is named goes on to lose, and why a ripple leads back to a nod.
part of replay

// A team that can still win after some beat could have won after each earlier one.
proof fn doom_is_final(replay: Replay, end: Int) {
  require 0 <= end <= replay.beats.size
  claim every team: Team {
    every later in 0..=end {
      every earlier in 0..=later {
        if has_hope(team, replay.game_after(later)) { has_hope(team, replay.game_after(earlier)) }
      }
    }
  }

  if end > 0 {
    doom_is_final(replay, end - 1)
    beat = replay.beats[end - 1]
    hope_goes_back(replay.game_after(end - 1), beat.move, beat.after)
  }
}

proof fn hope_goes_back(earlier: Game, move: Move, later: Game) {
  require later.follows(earlier, move)
  claim every team: Team {
    if has_hope(team, later) { has_hope(team, earlier) }
  }
}

// A bow that wasn't chosen answers one from the neighbor behind it, on the beat before.
proof fn debt_has_a_cause(replay: Replay, beat: Int, bow: Bow) {
  require replay.has_bow(beat, bow.station, bow.side) and replay.beats[beat].move != :bow(bow)
  claim replay.has_bow(beat - 1, bow.station - bow.side.step, bow.side)
}
