// Exact verdicts on a match, and the moves that perfect play allows.

pub module

import ./game { Game, is_ahead }
import ./hall { Team }
import ./position { Move, Position }
import ./search { Search, Style, gain, lead_to_come, weld_worth }

part proofs/solver

pub data Verdict {
  // The winner if both teams play perfectly from here, and by how many welds. 0 is a tie-break.
  favorite: Team,
  margin: Int,

  // The team that can't win any more, even with its opponent's help.
  doomed: Team?,
}

// One Solver serves any number of matches, and gets quicker as it learns their positions. It
// keeps all that it has learned of its latest line, and forgets other lines once they take up room.
pub type Solver { rivals: Search, for_amber: Search, for_cobalt: Search }
  claim @rivals.style == :rivals
  claim @for_amber.style == :both_for(:amber) and @for_cobalt.style == :both_for(:cobalt)

pub fn Solver.new() -> Solver {
  Solver {
    rivals: Search.new(:rivals),
    for_amber: Search.new(:both_for(:amber)),
    for_cobalt: Search.new(:both_for(:cobalt)),
  }
}

fn leader(lead: Int) -> Team {
  if lead > 0 { :amber } else { :cobalt }
}

pub fn Solver.verdict(edit self, game: Game) -> Verdict {
  claim is_exact(result, game)

  proof favorite_by_lead(game.position, game.margin())
  proof hope_by_lead(game.position, game.margin())
  proof help_never_hurts(game.position)

  banked = weld_worth * (game.amber_welds - game.cobalt_welds)
  lead = banked + @rivals.value(game.position)
  highest = banked + @for_amber.value(game.position)
  lowest = banked + @for_cobalt.value(game.position)
  margin = (lead.abs() + weld_worth / 2) / weld_worth  // Rounding drops the arms standing.
  proof margin_by_lead(game.position, game.margin(), margin)
  proof margin_by_lead(game.position, game.margin(), margin + 1)
  Verdict {
    favorite: leader(lead),
    margin,
    doomed: if leader(highest) == leader(lowest) { leader(lead).opponent() } else { none },
  }
}

// Lists the moves that do best against perfect play: by welds first, and then by arms standing.
pub fn Solver.best_moves(edit self, position: Position) -> List<Move> {
  claim result.is_empty() == position.is_over()
  claim result == position.moves().filter(move => is_best(position, move))

  proof best_of_moves(position, :rivals)
  best = @rivals.value(position)
  var best_moves = List<Move>()
  for tried, move in position.moves() {
    invariant @rivals.style == :rivals

    invariant best_moves == position.moves()[..tried].filter(other => is_best(position, other))

    prove is_best(position, move) == (lead_by(position, :rivals, move) == best)
    if gain(position, move) + @rivals.value(position.after(move)) == best { best_moves.push(move) }
  }

  best_moves
}

// Whatever the score, a best move throws away neither a win nor a weld that its team could force.
pub proof fn best_move_gives_nothing_away(position: Position, move: Move, margin: Int, goal: Int) {
  require is_best(position, move)

  spec team = position.turn
  spec next = position.after(move)
  spec next_margin = margin_after(position, margin, move)
  claim can_force_win(team, next, next_margin) == can_force_win(team, position, margin)
  claim can_force_margin(team, next, next_margin, goal)
    == can_force_margin(team, position, margin, goal)

  best_of_moves(position, :rivals)
  favorite_by_lead(position, margin)
  favorite_by_lead(next, next_margin)
  margin_by_lead(position, margin, goal)
  margin_by_lead(next, next_margin, goal)
}

// A best move changes neither the favorite nor the margin.
pub proof fn best_move_keeps_the_verdict(
  game: Game,
  move: Move,
  next: Game,
  was: Verdict,
  now: Verdict,
) {
  require is_best(game.position, move), next.follows(game, move)
  require is_exact(was, game), is_exact(now, next)
  claim now.favorite == was.favorite and now.margin == was.margin

  best_of_moves(game.position, :rivals)
  verdict_by_lead(game, was)
  verdict_by_lead(next, now)
}

// Whether all that a verdict says of a game is so.
pub spec fn is_exact(verdict: Verdict, game: Game) -> Bool {
  (every team: Team {
    (verdict.favorite == team) == can_force_win(team, game.position, game.margin())
      and (verdict.doomed == team) == not has_hope(team, game)
  })
    and can_force_margin(verdict.favorite, game.position, game.margin(), verdict.margin)
    and not can_force_margin(verdict.favorite, game.position, game.margin(), verdict.margin + 1)
}

pub spec fn has_hope(team: Team, game: Game) -> Bool { can_win(team, game.position, game.margin()) }

// Whether any sequence of moves, by both teams, ends in a win for this one.
pub spec fn can_win(team: Team, position: Position, margin: Int) -> Bool {
  decreases position.remaining()

  if position.is_over() { return is_ahead(team, position, margin) }
  any move in position.moves() {
    can_win(team, position.after(move), margin_after(position, margin, move))
  }
}

// Whether a team can win whatever its opponent does.
pub spec fn can_force_win(team: Team, position: Position, margin: Int) -> Bool {
  decreases position.remaining()

  if position.is_over() { return is_ahead(team, position, margin) }
  if position.turn == team {
    any move in position.moves() {
      can_force_win(team, position.after(move), margin_after(position, margin, move))
    }
  } else {
    every move in position.moves() {
      can_force_win(team, position.after(move), margin_after(position, margin, move))
    }
  }
}

// Whether a team can finish at least `goal` welds ahead, whatever its opponent does.
pub spec fn can_force_margin(team: Team, position: Position, margin: Int, goal: Int) -> Bool {
  decreases position.remaining()

  if position.is_over() {
    return (if team == :amber { margin } else { -margin }) >= goal
  }

  if position.turn == team {
    any move in position.moves() {
      can_force_margin(team, position.after(move), margin_after(position, margin, move), goal)
    }
  } else {
    every move in position.moves() {
      can_force_margin(team, position.after(move), margin_after(position, margin, move), goal)
    }
  }
}

pub spec fn margin_after(position: Position, margin: Int, move: Move) -> Int {
  if position.turn == :amber {
    margin + position.welds(move)
  } else {
    margin - position.welds(move)
  }
}

// Whether a move is allowed, and no other does better for the team on turn.
pub spec fn is_best(position: Position, move: Move) -> Bool {
  position.allows(move) and every other in position.moves() {
    if position.turn == :amber {
      lead_by(position, :rivals, move) >= lead_by(position, :rivals, other)
    } else {
      lead_by(position, :rivals, move) <= lead_by(position, :rivals, other)
    }
  }
}

internal spec fn lead_by(position: Position, style: Style, move: Move) -> Int {
  require position.allows(move)

  gain(position, move) + lead_to_come(position.after(move), style)
}
