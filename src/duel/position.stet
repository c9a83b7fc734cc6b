// What happens in one beat. A position holds all that decides the rest of a match but the score.

pub module

import ./hall { Bow, Line, Side, Station, Team, arm_count, bay_at, bay_count, team_at }

// An arm that is bowed to from both sides owes two bows, and makes both on the same beat.
pub data Arm { is_locked: Bool = false, owes_left: Bool = false, owes_right: Bool = false }

pub fn Arm.owes(self, side: Side) -> Bool {
  match side {
    :left => @owes_left
    :right => @owes_right
  }
}

pub fn Arm.is_free(self) -> Bool { not (@is_locked or @owes_left or @owes_right) }

// What the team on turn does of its own accord. Its owed bows happen either way.
pub type Move = bow(Bow) | wait

const all_moves: [Move; 2 * arm_count + 1] = list_all_moves()

fn list_all_moves() -> [Move; 2 * arm_count + 1] {
  var moves = [Move.wait; 2 * arm_count + 1]
  for station in 0..arm_count {
    moves[2 * station] = :bow(Bow { station, side: :left })
    moves[2 * station + 1] = :bow(Bow { station, side: :right })
  }

  moves
}

pub table Refusal | message: LogLine {
  match_over      | "the match is over"
  cars_gone       | "the cars have run out, so only owed bows remain"
  wrong_team      | "that arm's team isn't on turn"
  locked          | "that arm is locked face down"
  busy            | "that arm already owes a bow"
  no_recipient    | "there's nobody on that side to bow to"
  must_bow        | "a team that can bow has to"
}

pub type Position {
  pub readonly line: Line,
  pub readonly turn: Team,
  pub readonly arms: [Arm; arm_count],
}
  // Every debt can be paid on this beat, since its arm is standing and its team is on turn.
  claim every station in 0..arm_count {
    if @arms[station].owes_left or @arms[station].owes_right {
      team_at(station) == @turn and not @arms[station].is_locked
    }
  }

pub fn Position.opening(line: Line) -> Position {
  claim result.line == line and result.turn == :amber
  claim every arm in result.arms { not (arm.is_locked or arm.owes_left or arm.owes_right) }

  Position { line, turn: :amber, arms: [Arm {}; arm_count] }
}

// Bows that are still owed when the last car leaves are made over the empty line.
pub fn Position.is_over(self) -> Bool {
  // No match ends while a car is left or a bow is owed, and none goes on after that.
  claim result
    == (@line.sedans == 0 and every station in 0..arm_count { not @stoops(:wait, station) })

  @line.has_run_out() and not @arms.any(arm => arm.owes_left or arm.owes_right)
}

pub fn Position.is_over_sedan(self, station: Station) -> Bool { @line.has_sedan(bay_at(station)) }

pub fn Position.standing(self, team: Team) -> Int {
  claim 0 <= result <= bay_count
  claim result == range_list(0, bay_count).count(bay => not @arms[2 * bay + Int(team)].is_locked)

  var count = 0
  for station in 0..arm_count {
    if team_at(station) == team and not @arms[station].is_locked { count += 1 }
  }

  count
}

fn Position.bow_refusal(self, bow: Bow) -> Refusal? {
  if @line.has_run_out() { return :cars_gone }
  if team_at(bow.station) != @turn { return :wrong_team }
  if @arms[bow.station].is_locked { return :locked }
  if not @arms[bow.station].is_free() { return :busy }
  if bow.recipient() is none { return :no_recipient }
  none
}

// Returns why the rules forbid a move, or none if they allow it.
pub fn Position.refusal(self, move: Move) -> Refusal? {
  if @is_over() { return :match_over }
  match move {
    :bow(bow) => @bow_refusal(bow)
    :wait => if @can_bow() { :must_bow } else { none }
  }
}

fn Position.can_bow(self) -> Bool {
  for station in 0..arm_count {
    if @bow_refusal(Bow { station, side: :left }) is none { return true }
    if @bow_refusal(Bow { station, side: :right }) is none { return true }
  }

  false
}

pub fn Position.allows(self, move: Move) -> Bool {
  claim if move is :bow(bow) { result == @may_choose(bow.station, bow.side) }

  // A team waits only if it has no bow to choose.
  claim if move is :wait {
    result
      == (not @is_over() and every station in 0..arm_count {
        not @may_choose(station, :left) and not @may_choose(station, :right)
      })
  }

  // A chosen bow never stands in for one that is owed, and always has an opponent to receive it.
  claim if result and move is :bow(bow) {
    not @stoops(:wait, bow.station) and bow.recipient() is some(other) and team_at(other) != @turn
  }

  @refusal(move) is none
}

// Lists the moves that the rules allow, from the left end of the hall to the right.
pub fn Position.moves(self) -> List<Move> {
  claim every move: Move { result.has(move) == @allows(move) }
  claim result.is_empty() == @is_over()

  all_moves.filter(move => @allows(move))
}

// Returns whether this bow happens on this beat, because it's owed or because it's the move.
pub fn Position.makes(self, move: Move, bow: Bow) -> Bool {
  claim result == @bows(move, bow.station, bow.side)

  // No locked arm bows, and no arm bows out of turn.
  claim if result and @allows(move) {
    not @arms[bow.station].is_locked and team_at(bow.station) == @turn
  }

  @arms[bow.station].owes(bow.side) or move == :bow(bow)
}

fn Position.bow_count(self, move: Move, station: Station) -> Int {
  Int(@makes(move, Bow { station, side: :left })) + Int(@makes(move, Bow { station, side: :right }))
}

// Returns how many welds the team on turn scores on this beat.
// allow(slow-guard): checking the move goes through the same ten arms as counting its welds.
pub fn Position.welds(self, move: Move) -> Int {
  require @allows(move)

  claim 0 <= result <= 2 * arm_count
  claim result == @welds_toward(move, :left, arm_count) + @welds_toward(move, :right, arm_count)

  var welds = 0
  for station in 0..arm_count {
    if @is_over_sedan(station) { welds += @bow_count(move, station) }
  }

  welds
}

// Returns whether the neighbor of a station bows to it, with a bow that travels toward `side`.
fn Position.is_bowed_to(self, move: Move, station: Station, side: Side) -> Bool {
  Station.of(station - side.step) is some(neighbor)
    and @makes(move, Bow { station: neighbor, side })
}

fn Position.arm_after(self, move: Move, station: Station) -> Arm {
  is_ruined = @bow_count(move, station) > 0 and not @is_over_sedan(station)
  if @arms[station].is_locked or is_ruined { return Arm { is_locked: true } }
  Arm {
    owes_left: @is_bowed_to(move, station, :left),
    owes_right: @is_bowed_to(move, station, :right),
  }
}

// Makes this beat's bows, and then advances the line.
// allow(slow-guard): checking the move goes through the same ten arms as making it.
pub fn Position.after(self, move: Move) -> Position {
  require @allows(move)

  // An arm owes a bow exactly if it was bowed to while standing, and owes it onward.
  claim every station in 0..arm_count {
    result.arms[station].owes_right
      == (not @arms[station].is_locked and station > 0 and @bows(move, station - 1, :right))
  }

  claim every station in 0..arm_count {
    result.arms[station].owes_left
      == (not @arms[station].is_locked
        and station < arm_count - 1
        and @bows(move, station + 1, :left))
  }

  // A lock is for good, and only a bow over a gap causes one.
  claim every station in 0..arm_count {
    result.arms[station].is_locked
      == (@arms[station].is_locked or (@stoops(move, station) and not @line.has_sedan(station / 2)))
  }

  claim result.line == @line.advanced() and result.turn != @turn

  // Matches always finish.
  claim result.remaining() < @remaining()

  var arms = @arms
  for station in 0..arm_count { arms[station] = @arm_after(move, station) }

  Position { line: @line.advanced(), turn: @turn.opponent(), arms }
}

// The rules in the spec's words, for the claims above. Whatever the move, an owed bow happens.
pub spec fn Position.bows(self, move: Move, station: Station, side: Side) -> Bool {
  (side == :left and @arms[station].owes_left)
    or (side == :right and @arms[station].owes_right)
    or (move is :bow(chosen) and chosen.station == station and chosen.side == side)
}

// While there are cars, the team on turn may have an arm that is standing and owes nothing bow to
// either neighbor. Amber has the even stations.
pub spec fn Position.may_choose(self, station: Station, side: Side) -> Bool {
  @line.sedans != 0
    and (station % 2 == 0) == (@turn == :amber)
    and @arms[station] == Arm { is_locked: false, owes_left: false, owes_right: false }
    and if side == :left { station > 0 } else { station < arm_count - 1 }
}

pub spec fn Position.stoops(self, move: Move, station: Station) -> Bool {
  @bows(move, station, :left) or @bows(move, station, :right)
}

// Counts the bows to one side that the stations below `end` make over sedans.
pub spec fn Position.welds_toward(self, move: Move, side: Side, end: Int) -> Int {
  require 0 <= end <= arm_count

  range_list(0, end).count(station => @bows(move, station, side) and @line.has_sedan(station / 2))
}

// A number that is never negative and falls on every beat. While there are cars, the line's bits
// shift down. After that no ripple starts, and each of the others nears its end of the hall.
pub spec fn Position.remaining(self) -> Int {
  claim result >= 0

  Int(@line.sedans) * (arm_count + 1) + @longest_ripple(arm_count)
}

// Returns the most bows, up to `limit`, that a ripple has yet to make before it leaves the hall.
pub spec fn Position.longest_ripple(self, limit: Int) -> Int {
  require 0 <= limit <= arm_count
  claim 0 <= result <= limit

  if limit == 0 or @arms[limit - 1].owes_left or @arms[arm_count - limit].owes_right {
    return limit
  }

  @longest_ripple(limit - 1)
}
