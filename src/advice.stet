// What the solver tells a person about their moves.
import duel/game { Game }
import duel/position { Move }
import duel/replay as record { Beat, Replay, solver_choice, solver_move }
import duel/solver { Solver, Verdict, is_exact }

// A beat that could be played next. `is_pick` marks the one that `best` would play.
pub data Hint { beat: Beat, is_pick: Bool }

// Tries each allowed move, in the order that they are offered.
pub fn hints(edit solver: Solver, game: Game) -> List<Hint> {
  require not game.position.is_over()

  // There's one hint for each legal move, and its verdict is exact.
  claim result.map(hint => hint.beat.move) == game.position.moves()
  claim every hint in result {
    is_judged(hint.beat, game) and hint.is_pick == (hint.beat.move == solver_choice(game.position))
  }

  pick = solver_move(edit solver, game.position)
  var list = List<Hint>()
  for move in game.position.moves() {
    list.push(Hint { beat: try_move(edit solver, game, move), is_pick: move == pick })
  }

  list
}

// The beat with this number, from 1, as it was played and as `best` would have played it.
pub data Mistake { number: Int, played: Beat, best: Beat }

// Lists the beats that changed the verdict's favorite or margin, in order.
pub fn mistakes(edit solver: Solver, replay: Replay) -> List<Mistake> {
  // Each beat that changed the verdict is listed, once and in order, and no other is.
  claim result.map(mistake => mistake.number)
    == range_list(1, replay.beats.size + 1).filter(number => is_mistake(replay, number))
  claim every mistake in result { is_told_truly(mistake, replay) }

  var list = List<Mistake>(), game = replay.opening, verdict = replay.opening_verdict
  for index, played in replay.beats {
    invariant game == replay.game_after(index) and verdict == replay.verdict_after(index)
    invariant list.map(mistake => mistake.number)
      == range_list(1, index + 1).filter(number => is_mistake(replay, number))
    invariant every mistake in list { is_told_truly(mistake, replay) }

    if played.verdict.favorite != verdict.favorite or played.verdict.margin != verdict.margin {
      // allow(slow-guard): checking that the match isn't over looks at ten arms, once per mistake.
      best = try_move(edit solver, game, solver_move(edit solver, game.position))
      list.push(Mistake { number: index + 1, played, best })
    }

    game = played.after
    verdict = played.verdict
  }

  list
}

fn try_move(edit solver: Solver, game: Game, move: Move) -> Beat {
  claim result.move == move and is_judged(result, game)

  var after = game
  after.play(move) catch _ { panic("only allowed moves are tried") }
  Beat { before: game.position, move, after, verdict: solver.verdict(after) }
}

// Whether a beat follows from a game by a legal move, and its verdict is exact.
pub spec fn is_judged(beat: Beat, game: Game) -> Bool {
  beat.before == game.position
    and beat.after.follows(game, beat.move)
    and is_exact(beat.verdict, beat.after)
}

pub spec fn is_mistake(replay: Replay, number: Int) -> Bool {
  1 <= number <= replay.beats.size
    and not agree(replay.verdict_after(number - 1), replay.verdict_after(number))
}

pub spec fn agree(a: Verdict, b: Verdict) -> Bool {
  (a.favorite, a.margin) == (b.favorite, b.margin)
}

pub spec fn is_told_truly(mistake: Mistake, replay: Replay) -> Bool {
  1 <= mistake.number <= replay.beats.size
    and mistake.played == replay.beats[mistake.number - 1]
    and mistake.best.move == solver_choice(mistake.played.before)
    and is_judged(mistake.best, replay.game_after(mistake.number - 1))
}

// Nobody is blamed for a wait, or for the move that `best` plays.
pub proof fn only_a_worse_move_is_a_mistake(replay: Replay, number: Int) {
  require is_mistake(replay, number)

  spec beat = replay.beats[number - 1]
  claim beat.move != :wait and beat.move != solver_choice(beat.before)

  spec game = replay.game_after(number - 1)
  if solver.is_best(beat.before, beat.move) {
    solver.best_move_keeps_the_verdict(
      game,
      beat.move,
      beat.after,
      replay.verdict_after(number - 1),
      beat.verdict,
    )
  }
}
