// Matches for the tests of the report and the picture, which have to tell any of them truly.
import random
import duel/game { Game }
import duel/hall { Line, max_line_length }
import duel/position { Move }
import duel/replay { Order, Replay }

pub type LineLength = Int where 1 <= it <= max_line_length

// Long runs of sedans are slow to solve, so a run is at most this long.
const longest_run = 6

// Plays at random on a random line.
pub fn blundering(length: LineLength, seed: u32) -> Replay {
  blundering_on(random_pattern(length, seed), seed)
}

pub fn random_pattern(length: LineLength, seed: u32) -> Text {
  var rng = random.new(seed), pattern = ""
  while pattern.size < length { pattern.add("S".repeat(rng.below(longest_run + 1)) + ".") }
  pattern[..length - 1] + "S"
}

// Most of the bows are chosen over sedans, so that arms last until late in the match.
pub fn blundering_on(pattern: Str, seed: u32) -> Replay {
  line = Line.parse(pattern)
  var game = Game.new(line), rng = random.new(seed), orders = List<Order>()
  while rng.choice(game.position.moves()) is some(any_move) {
    safe = game.position.moves().filter(move => is_safe(game, move))
    move = if rng.below(8) == 0 { any_move } else { rng.choice(safe) else any_move }
    game.play(move)
    if move is :bow(bow) { orders.push(:bow(bow)) }
  }

  Replay.play(line, orders)
}

fn is_safe(game: Game, move: Move) -> Bool {
  move is :bow(bow) and game.position.is_over_sedan(bow.station)
}
