// A match in progress: a position and its score.

pub module

import ./hall { Line, Team }
import ./position { Move, Position, Refusal }

pub type Game {
  pub readonly position: Position,
  pub readonly amber_welds: Int,
  pub readonly cobalt_welds: Int,
}

pub fn Game.new(line: Line) -> Game {
  claim result.position == Position.opening(line)
  claim result.amber_welds == 0 and result.cobalt_welds == 0

  Game { position: Position.opening(line), amber_welds: 0, cobalt_welds: 0 }
}

pub fn Game.welds(self, team: Team) -> Int {
  match team {
    :amber => @amber_welds
    :cobalt => @cobalt_welds
  }
}

// How many welds Amber is ahead.
pub spec fn Game.margin(self) -> Int { @amber_welds - @cobalt_welds }

// Plays one beat, or fails with a Refusal.
pub fn Game.play(edit self, move: Move) fails Refusal {
  claim succeeds == (old @position).allows(move)
  claim if fails { self == old self }
  claim if succeeds { @follows(old self, move) }

  if @position.refusal(move) is some(refusal) { fail refusal }
  match @position.turn {
    :amber => @amber_welds += @position.welds(move)
    :cobalt => @cobalt_welds += @position.welds(move)
  }

  @position = @position.after(move)
}

// Whether this game is what an allowed move makes of an earlier one. The beat's welds go to the
// team that bowed.
pub spec fn Game.follows(self, earlier: Game, move: Move) -> Bool {
  earlier.position.allows(move) and @position == earlier.position.after(move) and every team: Team {
    @welds(team) - earlier.welds(team)
      == if team == earlier.position.turn { earlier.position.welds(move) } else { 0 }
  }
}

// More welds win, and then more arms standing. If both are level, Amber loses for having started
// it.
pub fn Game.winner(self) -> Team? {
  claim every team: Team {
    (result == team) == (@position.is_over() and is_ahead(team, @position, @margin()))
  }

  if not @position.is_over() { return none }
  amber = (@amber_welds, @position.standing(:amber))
  cobalt = (@cobalt_welds, @position.standing(:cobalt))
  if amber > cobalt { :amber } else { :cobalt }
}

// Whether a team would win if the match ended here, with Amber `margin` welds ahead.
pub spec fn is_ahead(team: Team, position: Position, margin: Int) -> Bool {
  (team == :amber)
    == (margin > 0 or (margin == 0 and position.standing(:amber) > position.standing(:cobalt)))
}
