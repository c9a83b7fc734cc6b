// Facts about a match's record: first the terms that claims use for it, and then the lemmas that
// other modules' proofs can call. None of this runs.
part of replay

pub spec fn Replay.game_after(self, beats_played: Int) -> Game {
  require 0 <= beats_played <= @beats.size

  game_after(@opening, @beats, beats_played)
}

pub spec fn game_after(opening: Game, beats: [Beat], beats_played: Int) -> Game {
  require 0 <= beats_played <= beats.size

  if beats_played == 0 { opening } else { beats[beats_played - 1].after }
}

pub spec fn Replay.verdict_after(self, beats_played: Int) -> Verdict {
  require 0 <= beats_played <= @beats.size

  if beats_played == 0 { @opening_verdict } else { @beats[beats_played - 1].verdict }
}

// Whether each beat starts where the last one stopped, and ends where its move leads.
pub spec fn is_unbroken(opening: Game, beats: [Beat]) -> Bool {
  every index in 0..beats.size {
    beats[index].before == game_after(opening, beats, index).position
      and beats[index].after.follows(game_after(opening, beats, index), beats[index].move)
  }
}

pub spec fn Replay.has_bow(self, beat: Int, station: Int, side: Side) -> Bool {
  0 <= beat < @beats.size
    and 0 <= station < arm_count
    and @beats[beat].before.bows(@beats[beat].move, station, side)
}

// Whether a match is the one that these orders make on this line. None of them has to be refused,
// each is played on its turn, and none is left over.
pub spec fn is_played_as_ordered(replay: Replay, line: Line, orders: [Order]) -> Bool {
  replay.opening == Game.new(line)
    and first_refused(Position.opening(line), orders, 0) is none
    and obeys(replay.beats, orders)
    and orders.size <= choices_in(replay.beats)
}

// Whether a refusal gives the number of the first order that can't be played on this line.
pub spec fn is_rightly_refused(order: RefusedOrder, line: Line, orders: [Order]) -> Bool {
  first_refused(Position.opening(line), orders, 0) == order.number
    and 1 <= order.number <= orders.size
}

// Whether each beat has the move that was due, given how many orders the earlier ones used up.
pub spec fn obeys(beats: [Beat], orders: [Order]) -> Bool {
  every index in 0..beats.size {
    beats[index].move == move_due(beats[index].before, orders, choices_in(beats[..index]))
  }
}

// Whether each bow that was chosen in the first beats has an order, in its turn.
pub spec fn spells_out(orders: [Order], beats: [Beat], played: Int) -> Bool {
  require 0 <= played <= beats.size

  every index in 0..played {
    if beats[index].move is :bow(bow) { orders.get(choices_in(beats[..index])) == :bow(bow) }
  }
}

pub spec fn choices_in(beats: [Beat]) -> Int { beats.count(beat => not beat.before.allows(:wait)) }

pub spec fn move_due(position: Position, orders: [Order], used: Int) -> Move {
  if position.allows(:wait) { return :wait }
  if 0 <= used < orders.size and orders[used] is :bow(bow) { return :bow(bow) }
  solver_choice(position)
}

// The number of the first order that is forbidden on its turn, or that the match ends before.
pub spec fn first_refused(position: Position, orders: [Order], used: Int) -> Int? {
  decreases position.remaining()

  if used >= orders.size { return none }
  move = move_due(position, orders, used)
  if not position.allows(move) { return used + 1 }
  first_refused(position.after(move), orders, if move == :wait { used } else { used + 1 })
}

// Whether each beat after the first `played` has one of the solver's best moves.
pub spec fn solver_finishes(replay: Replay, played: Int) -> Bool {
  every index in 0..replay.beats.size { index < played or is_played_best(replay.beats[index]) }
}

// Whether only best moves are played once this many orders are used up.
pub spec fn solver_takes_over(replay: Replay, order_count: Int) -> Bool {
  every index in 0..replay.beats.size {
    choices_in(replay.beats[..index]) < order_count or is_played_best(replay.beats[index])
  }
}

pub spec fn is_played_best(beat: Beat) -> Bool { solver.is_best(beat.before, beat.move) }

// Of the best moves, the one that faces the longest row of standing arms.
pub spec fn solver_choice(position: Position) -> Move {
  claim position.is_over() or is_best(position, result)

  proof solver.best_of_moves(position, :rivals)

  best = position.moves().filter(move => is_best(position, move))
  best.max_by(move => standing_ahead(position, move)) else :wait
}

pub spec fn standing_ahead(position: Position, move: Move) -> Int {
  decreases match move {
    :bow(bow) => if bow.side == :left { bow.station } else { arm_count - bow.station }
    :wait => 0
  }

  if move is :bow(bow)
      and bow.recipient() is some(station)
      and not position.arms[station].is_locked {
    return 1 + standing_ahead(position, :bow(Bow { station, side: bow.side }))
  }

  0
}

// Orders that spell out a match's first beats are never refused before those have been played.
pub proof fn orders_are_accepted(replay: Replay, played: Int, orders: [Order]) {
  require 0 <= played <= replay.beats.size, spells_out(orders, replay.beats, played)
  claim first_refused(replay.opening.position, orders, 0)
    == first_refused(replay.game_after(played).position, orders, choices_in(replay.beats[..played]))

  if played > 0 { orders_are_accepted(replay, played - 1, orders) }
}

// A match that obeys such orders begins with those very beats.
pub proof fn orders_play_the_same_beats(
  replay: Replay,
  played: Int,
  orders: [Order],
  again: Replay,
) {
  require 0 <= played <= replay.beats.size, spells_out(orders, replay.beats, played)
  require again.opening == replay.opening, obeys(again.beats, orders)
  claim played <= again.beats.size and again.beats[..played] == replay.beats[..played]
  claim again.opening_verdict == replay.opening_verdict

  if played == 0 {
    solver.verdict_by_lead(replay.opening, replay.opening_verdict)
    solver.verdict_by_lead(again.opening, again.opening_verdict)
  } else {
    orders_play_the_same_beats(replay, played - 1, orders, again)
    prove again.game_after(played - 1) == replay.game_after(played - 1)
    prove played <= again.beats.size
    spec (beat, twin) = (replay.beats[played - 1], again.beats[played - 1])
    prove twin.move == beat.move
    prove twin.after == beat.after
    solver.verdict_by_lead(beat.after, beat.verdict)
    solver.verdict_by_lead(twin.after, twin.verdict)
    prove twin == beat
  }
}

// Once the solver plays both teams, the one that can force a win does win.
pub proof fn favorite_wins(replay: Replay, played: Int) {
  require 0 <= played <= replay.beats.size, solver_finishes(replay, played)
  decreases replay.beats.size - played

  spec game = replay.game_after(played)
  claim every team: Team {
    can_force_win(team, game.position, game.margin()) == (replay.ending().winner() == team)
  }

  if played < replay.beats.size {
    favorite_wins(replay, played + 1)
    spec beat = replay.beats[played]
    spec was = replay.verdict_after(played)
    solver.best_move_keeps_the_verdict(game, beat.move, beat.after, was, beat.verdict)
  }
}

// Each choice uses up an order, and no beat gives one back.
pub proof fn choices_grow(beats: [Beat], played: Int) {
  require 0 <= played <= beats.size
  claim every index in 0..played {
    beats[index].before.allows(:wait) or choices_in(beats[..index]) < choices_in(beats[..played])
  }

  claim every index in played..beats.size {
    choices_in(beats[..index]) >= choices_in(beats[..played])
  }
}
