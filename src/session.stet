// A match that a person is playing, stopped at their turn or at its end.
//
// Each move plays the whole match again from its orders, as the command would from its arguments,
// so the two can't drift apart. That's quick, because the solver remembers the line.
import duel/game { Game }
import duel/hall { Team }
import duel/position { Refusal }
import duel/replay { Order, Replay }
import duel/solver { Solver }

// The teams that a person plays.
pub type Players = amber | cobalt | both

pub table Players.has(self, team: Team) -> Bool {
  :amber or :both  | :amber  => true
  :cobalt or :both | :cobalt => true
  _                | _       => false
}

pub type Session {
  pub readonly players: Players,

  // The first `played` beats stand. The rest are how the solver would finish the match.
  pub readonly replay: Replay,
  pub readonly played: Int,

  // The session as it was before the latest typed move that stands.
  pub readonly previous: Frozen<Session>?,
}

// Takes up a match that was played from `listed` orders, at the person's first turn after those.
pub fn Session.new(players: Players, take replay: Replay, listed: Int) -> Session {
  Session { players, played: next_turn(players, replay, listed), replay, previous: none }
}

// Counts the beats until the person has a bow to choose that none of the orders covers.
fn next_turn(players: Players, replay: Replay, order_count: Int) -> Int {
  var choices = 0
  for index, beat in replay.beats {
    if beat.move is :bow(_) {
      if choices >= order_count and players.has(beat.before.turn) { return index }
      choices += 1
    }
  }

  replay.beats.size
}

pub fn Session.is_over(self) -> Bool { @played == @replay.beats.size }

pub fn Session.game(self) -> Game { @replay.beats[..@played].last()?.after else @replay.opening }

// The orders that lead to this position.
pub fn Session.orders(self) -> List<Order> { @replay.orders(@played) }

// Plays the person's turn, and every beat up to their next.
pub fn Session.play(edit self, edit solver: Solver, order: Order) fails Refusal {
  var orders = @orders()
  orders.push(order)
  replay = Replay.play_with(edit solver, @replay.opening.position.line, orders) catch e {
    fail e.refusal
  }

  self = Session { ..Session.new(@players, replay, orders.size), previous: Frozen.of(self) }
}

// Takes back the latest typed move and every beat since. Returns false if there's none.
pub fn Session.undo(edit self) -> Bool {
  previous = @previous else return false
  self = copy previous
  true
}
