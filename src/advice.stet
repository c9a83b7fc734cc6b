// What the solver tells a person about their moves.
import duel/game { Game }
import duel/position { Move }
import duel/replay { Beat, Replay, solver_move }
import duel/solver { Solver }

// A beat that could be played next. `is_pick` marks the one that `best` would play.
pub data Hint { beat: Beat, is_pick: Bool }

// Tries each allowed move, in the order that they are offered.
pub fn hints(edit solver: Solver, game: Game) -> List<Hint> {
  require not game.position.is_over()

  pick = solver_move(edit solver, game.position)
  var list = List<Hint>()
  for move in game.position.moves() {
    list.push(Hint { beat: try_move(edit solver, game, move), is_pick: move == pick })
  }

  list
}

// The beat with this number, from 1, as it was played and as `best` would have played it.
pub data Mistake { number: Int, played: Beat, best: Beat }

// Lists the beats that changed the verdict's favorite or margin, in order.
pub fn mistakes(edit solver: Solver, replay: Replay) -> List<Mistake> {
  var list = List<Mistake>(), game = replay.opening, verdict = replay.opening_verdict
  for index, played in replay.beats {
    if played.verdict.favorite != verdict.favorite or played.verdict.margin != verdict.margin {
      best = try_move(edit solver, game, solver_move(edit solver, game.position))
      list.push(Mistake { number: index + 1, played, best })
    }

    game = played.after
    verdict = played.verdict
  }

  list
}

fn try_move(edit solver: Solver, game: Game, move: Move) -> Beat {
  var after = game
  after.play(move) catch _ { panic("only allowed moves are tried") }
  Beat { before: game.position, move, after, verdict: solver.verdict(after) }
}
