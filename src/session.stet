// A match that a person is playing, stopped at their turn or at its end.
//
// Each move plays the whole match again from its orders, as the command would from its arguments,
// so the two can't drift apart. That's quick, because the solver remembers the line.
import duel/game { Game }
import duel/hall { Team }
import duel/position { Position, Refusal }
import duel/replay as record { Order, Replay, choices_in, solver_finishes, solver_takes_over }
import duel/solver { Solver, can_force_win }

// The teams that a person plays.
pub type Players = amber | cobalt | both

pub table Players.has(self, team: Team) -> Bool {
  :amber or :both  | :amber  => true
  :cobalt or :both | :cobalt => true
  _                | _       => false
}

pub type Session {
  pub readonly players: Players,

  // The first `played` beats stand. The rest are how the solver would finish the match.
  pub readonly replay: Replay,
  pub readonly played: Int,

  // The session as it was before the latest typed move that stands.
  pub readonly previous: Frozen<Session>?,
}
  // The person is asked only on their own turn, and only if they have a bow to choose.
  claim 0 <= @played <= @replay.beats.size
  claim @played == @replay.beats.size or is_asked(@players, @replay.beats[@played].before)

  // The beats that don't stand yet are perfect play by both teams.
  claim solver_finishes(@replay, @played)

// Takes up a match that was played from `listed` orders, at the person's first turn after those.
pub fn Session.new(players: Players, take replay: Replay, listed: Int) -> Session {
  proved require solver_takes_over(replay, listed)
  claim result.players == players and result.replay == replay and result.previous is none
  claim is_next_turn(players, replay, listed, result.played)

  Session { players, played: next_turn(players, replay, listed), replay, previous: none }
}

// Counts the beats until the person has a bow to choose that none of the orders covers.
fn next_turn(players: Players, replay: Replay, order_count: Int) -> Int {
  claim is_next_turn(players, replay, order_count, result)

  var choices = 0
  for index, beat in replay.beats {
    invariant choices == choices_in(replay.beats[..index])
    invariant every earlier in 0..index { not is_open(players, replay, order_count, earlier) }

    if beat.move is :bow(_) {
      if choices >= order_count and players.has(beat.before.turn) { return index }
      choices += 1
    }
  }

  replay.beats.size
}

pub fn Session.is_over(self) -> Bool {
  claim result == @game().position.is_over()

  @played == @replay.beats.size
}

pub fn Session.game(self) -> Game {
  claim result == @replay.game_after(@played)

  @replay.beats[..@played].last()?.after else @replay.opening
}

// The orders that lead to this position.
pub fn Session.orders(self) -> List<Order> { @replay.orders(@played) }

// Plays the person's turn, and every beat up to their next.
pub fn Session.play(edit self, edit solver: Solver, order: Order) fails Refusal {
  spec before = old self
  spec position = before.replay.game_after(before.played).position
  spec move = record.move_due(position, [order], 0)

  // A move is refused exactly when the rules forbid it, and then nothing changes.
  claim succeeds == position.allows(move)
  claim if fails { self == before }

  // The earlier beats stay as they were, and this move comes next.
  claim if succeeds {
    @players == before.players
      and @replay.opening == before.replay.opening
      and before.played < @played
      and @replay.beats[..before.played] == before.replay.beats[..before.played]
      and @replay.beats[before.played].move == move
  }

  // The solver plays the beats after it, but never makes a choice that is the person's.
  claim if succeeds {
    every index in before.played + 1..@played {
      not is_asked(@players, @replay.beats[index].before)
        and @replay.beats[index].move == record.move_due(@replay.beats[index].before, [], 0)
    }
  }

  // So `undo` brings back the whole session as it was.
  claim if succeeds { @previous is some(previous) and previous == before }

  var orders = @orders()
  orders.push(order)
  proof record.orders_are_accepted(@replay, @played, orders)
  replay = Replay.play_with(edit solver, @replay.opening.position.line, orders) catch e {
    fail e.refusal
  }

  proof record.orders_play_the_same_beats(@replay, @played, orders, replay)
  proof record.choices_grow(replay.beats, @played + 1)
  prove choices_in(replay.beats[..@played + 1]) == orders.size
  self = Session { ..Session.new(@players, replay, orders.size), previous: Frozen.of(self) }
}

// Takes back the latest typed move and every beat since. Returns false if there's none.
pub fn Session.undo(edit self) -> Bool {
  claim if old @previous is some(previous) {
    result and self == previous
  } else {
    not result and self == old self
  }

  previous = @previous else return false
  self = copy previous
  true
}

// Concedes for the team on turn, and lets the solver's finish stand. Returns false if that team is
// the favorite, since the solver would win the match for it.
pub fn Session.resign(edit self) -> Bool {
  require not @is_over()

  spec before = old self
  spec game = before.replay.game_after(before.played)
  spec team = game.position.turn

  // It's refused exactly when the team can force a win, and then nothing changes.
  claim result == not can_force_win(team, game.position, game.margin())
  claim if not result { self == before }

  // The earlier beats stay as they were, and the solver plays all the rest.
  claim @replay.opening == before.replay.opening
  claim @replay.beats[..before.played] == before.replay.beats[..before.played]
  claim if result { @is_over() and solver_finishes(@replay, before.played) }

  // The team that resigns loses, and it's the one that the caption names.
  claim if result {
    @replay.ending().winner() == team.opponent() and @replay.defeat().loser == team
  }

  proof record.favorite_wins(@replay, @played)
  if @replay.defeat().loser != @game().position.turn { return false }
  @played = @replay.beats.size
  true
}

// `Replay.play` accepts a session's orders. Its match, `again`, begins with the same beats and
// stops at the same turn, and if the session is over, it's the very same match.
pub proof fn orders_reproduce(session: Session, again: Replay) {
  spec (replay, played, orders) = (session.replay, session.played, session.orders())
  spec is_played_again = again.opening == replay.opening and record.obeys(again.beats, orders)
  claim record.first_refused(replay.opening.position, orders, 0) is none
  claim if is_played_again {
    Session.new(session.players, again, orders.size).played == played
      and again.beats[..played] == replay.beats[..played]
  }

  claim if is_played_again and session.is_over() { again == replay }

  record.orders_are_accepted(replay, played, orders)
  if is_played_again {
    record.orders_play_the_same_beats(replay, played, orders, again)
    record.choices_grow(again.beats, played)
    prove is_next_turn(session.players, again, orders.size, played)
  }
}

pub spec fn is_asked(players: Players, position: Position) -> Bool {
  (players == :both or (players == :amber) == (position.turn == :amber))
    and not position.allows(:wait)
}

// Whether the person has a bow to choose on a beat, and none of the orders covers it.
pub spec fn is_open(players: Players, replay: Replay, order_count: Int, index: Int) -> Bool {
  0 <= index < replay.beats.size
    and is_asked(players, replay.beats[index].before)
    and choices_in(replay.beats[..index]) >= order_count
}

pub spec fn is_next_turn(players: Players, replay: Replay, order_count: Int, played: Int) -> Bool {
  (played == replay.beats.size or is_open(players, replay, order_count, played))
    and every earlier in 0..played { not is_open(players, replay, order_count, earlier) }
}
