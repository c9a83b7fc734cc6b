// Matches for tests to use: written out as a person would list them, or played at random.
import random
import duel/game { Game }
import duel/hall { Line, max_line_length }
import duel/position { Move }
import duel/replay { Order, Replay }
import duel/samples { ShortLine }
import ./notation { parse_order }

pub type LineLength = Int where 1 <= it <= max_line_length
pub type ShortLength = Int where 1 <= it <= 12

// Long runs of sedans are slow to solve, so a run is at most this long.
const longest_run = 6

pub fn order_of(word: Str) -> Order { parse_order(word) else panic("{word} isn't a move") }

pub fn orders_of(words: Str) -> List<Order> { words.words().map(word => order_of(word)) }

// Plays moves such as "3-4 best 9-8", and lets the solver finish.
pub fn replay_of(pattern: Str, words: Str) -> Replay {
  Replay.play(Line.parse(pattern), orders_of(words))
}

// Plays at random on a random line.
pub fn blundering(length: LineLength, seed: u32) -> Replay {
  blundering_on(random_pattern(length, seed), seed)
}

pub fn random_pattern(length: LineLength, seed: u32) -> Text {
  var rng = random.new(seed), pattern = ""
  while pattern.size < length { pattern.add("S".repeat(rng.below(longest_run + 1)) + ".") }
  pattern[..length - 1] + "S"
}

// Most of the bows are chosen over sedans, so that arms last until late in the match.
pub fn blundering_on(pattern: Str, seed: u32) -> Replay {
  var rng = random.new(seed)
  played_by(Line.parse(pattern), game => {
    any_move = try rng.choice(game.position.moves())
    safe = game.position.moves().filter(move => is_safe(game, move))
    if rng.below(8) == 0 { any_move } else { rng.choice(safe) else any_move }
  })
}

// Puts up to 54 gaps before a short line, and plays any move, however bad.
pub fn blundering_after_gaps(sedans: ShortLine, seed: u32) -> Replay {
  var rng = random.new(seed)
  line = Line { sedans: u64(sedans) << rng.below(55) }
  played_by(line, game => rng.choice(game.position.moves()))
}

// Records the match that `choose` plays. It returns none once there is no move left.
fn played_by(line: Line, choose: fn(Game) -> Move?) -> Replay {
  var game = Game.new(line), orders = List<Order>()
  while choose(game) is some(move) {
    game.play(move)
    if move is :bow(bow) { orders.push(:bow(bow)) }
  }

  replay = Replay.play(line, orders)
  expect replay.ending() == game
  replay
}

fn is_safe(game: Game, move: Move) -> Bool {
  move is :bow(bow) and game.position.is_over_sedan(bow.station)
}
