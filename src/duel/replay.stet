// Plays a whole match from a list of orders, and keeps a record of every beat.

pub module

import ./game { Game }
import ./hall { Bow, Line, Side, Station, Team, arm_count }
import ./position { Move, Position, Refusal }
import ./solver { Solver, Verdict, can_force_win, has_hope, is_best, is_exact }

part replay_facts, proofs/replay

// What a team is told to do on a turn when it has a bow to choose.
pub type Order = bow(Bow) | best

// `number` is the order's place in the list, from 1.
pub data RefusedOrder { number: Int, refusal: Refusal }

// `verdict` is on the game as it stands after the beat.
pub data Beat { before: Position, move: Move, after: Game, verdict: Verdict }

pub type Replay {
  pub readonly opening: Game,
  pub readonly opening_verdict: Verdict,
  pub readonly beats: List<Beat>,
}
  // The record is one unbroken match, played by the rules from its start to its end.
  claim @opening == Game.new(@opening.position.line)
  claim is_unbroken(@opening, @beats)
  claim game_after(@opening, @beats, @beats.size).position.is_over()
  claim is_exact(@opening_verdict, @opening)
  claim every beat in @beats { is_exact(beat.verdict, beat.after) }

// A team with no bow to choose waits, and uses up no order. When the orders run out, the solver
// plays both teams to the end.
pub fn Replay.play(line: Line, orders: [Order]) -> Replay fails RefusedOrder {
  claim terminates
  claim if succeeds { is_played_as_ordered(result, line, orders) }
  claim if fails RefusedOrder(order) { is_rightly_refused(order, line, orders) }

  var solver = Solver.new()
  Replay.play_with(edit solver, line, orders)
}

// Plays as `Replay.play` does. If the solver has seen the line before, this takes next to no time.
pub fn Replay.play_with(edit solver: Solver, line: Line, orders: [Order]) -> Replay
    fails RefusedOrder {
  claim terminates
  claim if succeeds { is_played_as_ordered(result, line, orders) }
  claim if fails RefusedOrder(order) { is_rightly_refused(order, line, orders) }

  var game = Game.new(line), beats = List<Beat>(), used = 0
  opening_verdict = solver.verdict(game)
  while not game.position.is_over() {
    decreases game.position.remaining()

    // The beats so far lead from the opening to `game`, and obey the orders that have been used.
    invariant is_unbroken(Game.new(line), beats)
    invariant game == game_after(Game.new(line), beats, beats.size)
    invariant used == choices_in(beats) and obeys(beats, orders)
    invariant first_refused(game.position, orders, used)
      == first_refused(Position.opening(line), orders, 0)

    before = game.position
    var move = Move.wait
    if not before.allows(:wait) {
      move = match orders.get(used) else :best {
        :bow(bow) => :bow(bow)
        :best => solver_move(edit solver, before)
      }

      used += 1
    }

    game.play(move) catch refusal { fail RefusedOrder { number: used, refusal } }
    beats.push(Beat { before, move, after: game, verdict: solver.verdict(game) })
  }

  if used < orders.size { fail RefusedOrder { number: used + 1, refusal: :match_over } }
  Replay { opening: Game.new(line), opening_verdict, beats }
}

// Of equally good moves, the solver takes the one that inconveniences the most arms.
pub fn solver_move(edit solver: Solver, position: Position) -> Move {
  require not position.is_over()
  claim result == solver_choice(position)

  solver.best_moves(position).max_by(move => reach(position, move))
    else panic("a match that isn't over has a move")
}

// Counts the standing arms in a row that a move's ripple is heading for.
fn reach(position: Position, move: Move) -> Int {
  claim result == standing_ahead(position, move)

  :bow(first) = move else return 0
  var bow = first, count = 0
  while bow.recipient() is some(station) and not position.arms[station].is_locked {
    decreases if bow.side == :left { bow.station } else { arm_count - bow.station }
    invariant count + standing_ahead(position, :bow(bow)) == standing_ahead(position, move)

    bow.station = station
    count += 1
  }

  count
}

// Lists the bows of a beat, chosen and owed, from the left end of the hall to the right.
pub fn Beat.bows(self) -> List<Bow> {
  // Each bow that is made is listed once, and no other is.
  claim every bow: Bow {
    result.count(listed => listed == bow) == Int(@before.bows(@move, bow.station, bow.side))
  }

  var bows = List<Bow>()
  for station in 0..arm_count {
    invariant every bow: Bow {
      bows.count(listed => listed == bow)
        == Int(bow.station < station and @before.bows(@move, bow.station, bow.side))
    }

    (left, right) = (Bow { station, side: :left }, Bow { station, side: :right })
    if @before.makes(@move, left) { bows.push(left) }
    if @before.makes(@move, right) { bows.push(right) }
  }

  bows
}

pub fn Beat.locks(self, station: Station) -> Bool {
  claim if @before.allows(@move) and @after.position == @before.after(@move) {
    result == (@before.stoops(@move, station) and not @before.line.has_sedan(station / 2))
  }

  @after.position.arms[station].is_locked and not @before.arms[station].is_locked
}

pub fn Beat.is_ruinous(self) -> Bool { @bows().any(bow => @locks(bow.station)) }

// Returns how many beats ago the ripple began that a bow on this beat belongs to.
pub fn Replay.ripple_age(self, beat: Int, bow: Bow) -> Int {
  require 0 <= beat < @beats.size and @beats[beat].before.makes(@beats[beat].move, bow)

  // That beat's move was the nod, and every bow on the way from there to this one was made.
  claim 0 <= result <= beat < @beats.size
  claim @beats[beat - result].move is :bow(nod)
    and nod.side == bow.side
    and nod.station == bow.station - result * bow.side.step
  claim every age in 0..=result {
    @has_bow(beat - age, bow.station - age * bow.side.step, bow.side)
  }

  var age = 0, earlier = bow
  while @beats[beat - age].move != :bow(earlier) {
    invariant 0 <= age <= beat and earlier.side == bow.side
    invariant earlier.station == bow.station - age * bow.side.step
    invariant every later in 0..=age {
      @has_bow(beat - later, bow.station - later * bow.side.step, bow.side)
    }

    proof debt_has_a_cause(self, beat - age, earlier)
    earlier.station -= bow.side.step
    age += 1
  }

  age
}

pub fn Replay.ending(self) -> Game {
  claim result == @game_after(@beats.size) and result.position.is_over()

  @beats.last()?.after else @opening
}

// Spells out the bows that were chosen in the first beats, as the orders that would play them
// again.
pub fn Replay.orders(self, beats_played: Int) -> List<Order> {
  require 0 <= beats_played <= @beats.size

  claim result.size == choices_in(@beats[..beats_played])
  claim spells_out(result, @beats, beats_played)

  var orders = List<Order>()
  for index, beat in @beats[..beats_played] {
    invariant orders.size == choices_in(@beats[..index]) and spells_out(orders, @beats, index)

    if beat.move is :bow(bow) { orders.push(:bow(bow)) }
  }

  orders
}

// The team that lost, and how many beats had been played when that became certain.
pub data Defeat { loser: Team, beats_played: Int }

pub fn Replay.defeat(self) -> Defeat {
  // The loser can't win from then on, and until then either team could have.
  claim 0 <= result.beats_played <= @beats.size
  claim every played in result.beats_played..=@beats.size {
    not has_hope(result.loser, @game_after(played))
  }

  claim every played in 0..result.beats_played {
    has_hope(:amber, @game_after(played)) and has_hope(:cobalt, @game_after(played))
  }

  // Every match has a team to name, and it's the one that loses.
  claim never panics
  claim @ending().winner() == result.loser.opponent()

  proof doom_is_final(self, @beats.size)
  if @opening_verdict.doomed is some(loser) { return Defeat { loser, beats_played: 0 } }
  for index, beat in @beats {
    if beat.verdict.doomed is some(loser) { return Defeat { loser, beats_played: index + 1 } }
  }

  panic("a finished match has a loser")
}
