import random
import ./hall { Line }
import ./samples { ShortLine, TinyLine }

// The winners of every way to finish a match.
fn possible_winners(game: Game) -> Set<Team> {
  if game.winner() is some(winner) { return Set.of([winner]) }
  var winners = Set<Team>()
  for move in game.position.moves() {
    var next = game
    next.play(move)
    winners.add_all(possible_winners(next))
  }

  winners
}

test "a team is doomed exactly when it wins no continuation" (sedans: TinyLine, seed: u32) {
  var game = Game.new(Line { sedans: u64(sedans) }), solver = Solver.new(), rng = random.new(seed)
  while rng.choice(game.position.moves()) is some(move) {
    game.play(move)
    winners = possible_winners(game)
    expect solver.verdict(game).doomed == Team.all.first_where(team => not winners.has(team))
  }
}

test "perfect play ends just as the opening verdict says" (sedans: ShortLine, seed: u32) {
  var game = Game.new(Line { sedans: u64(sedans) }), solver = Solver.new(), rng = random.new(seed)
  verdict = solver.verdict(game)
  while rng.choice(solver.best_moves(game.position)) is some(move) { game.play(move) }
  expect game.winner() == verdict.favorite
  expect game.welds(verdict.favorite) - game.welds(verdict.favorite.opponent()) == verdict.margin
}

test "the favorite beats an opponent that plays at random" (sedans: ShortLine, seed: u32) {
  var game = Game.new(Line { sedans: u64(sedans) }), solver = Solver.new(), rng = random.new(seed)
  favorite = solver.verdict(game).favorite
  while not game.position.is_over() {
    is_favorite = game.position.turn == favorite
    moves = if is_favorite { solver.best_moves(game.position) } else { game.position.moves() }
    game.play(moves[rng.below(moves.size)])
  }

  expect game.winner() == favorite
}
