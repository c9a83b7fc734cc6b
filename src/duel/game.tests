import random
import ./samples { left, right }

fn played(pattern: Str, moves: [Move]) -> Game {
  var game = Game.new(Line.parse(pattern))
  for move in moves { game.play(move) }
  game
}

fn finished(pattern: Str, moves: [Move]) -> Game {
  var game = played(pattern, moves)
  while not game.position.is_over() { game.play(:wait) }
  game
}

test "more welds win, however many arms they cost" {
  position = finished("S", [:bow(left(2))]).position
  expect position.standing(:amber) == 3 and position.standing(:cobalt) == 4
  expect Game { position, amber_welds: 1, cobalt_welds: 0 }.winner() == :amber
}

test "on level welds, more arms standing win" {
  position = finished("S", [:bow(right(0))]).position
  expect position.standing(:amber) == 1 and position.standing(:cobalt) == 0
  expect Game { position, amber_welds: 1, cobalt_welds: 1 }.winner() == :amber
  expect Game { position, amber_welds: 1, cobalt_welds: 2 }.winner() == :cobalt
}

test "if all is level, the team that bowed first loses" {
  game = finished("S", [:bow(right(8))])
  expect game.amber_welds == 0 and game.cobalt_welds == 0
  expect game.position.standing(:amber) == 4 and game.position.standing(:cobalt) == 4
  expect game.winner() == :cobalt
}

test "nobody has won while a bow is owed" { expect played("S", [:bow(right(0))]).winner() is none }

// The rules again, as the spec tells them, with a list of travelling nods and arms numbered from 1.
type Model {
  slots: List<Bool>,
  beat: Int = 0,
  nods: List<(Int, Int)> = [],  // The arm that must bow next, and the step to its recipient.
  locked: Set<Int> = Set(),
  welds: [Int; 2] = [0, 0],
}

fn Model.has_cars(self) -> Bool { @slots.has(true) }

fn Model.offers(self) -> List<(Int, Int)> {
  var offers = List<(Int, Int)>()
  for arm in 1..=10 {
    if (arm - 1) % 2 != @beat % 2 or @locked.has(arm) or @nods.any(nod => nod.0 == arm) { continue }
    for step in [-1, 1] {
      if @has_cars() and 1 <= arm + step <= 10 { offers.push((arm, step)) }
    }
  }

  offers
}

fn Model.play(edit self, offer: (Int, Int)?) {
  var bows = copy @nods
  if offer is some(chosen) { bows.push(chosen) }
  for (arm, _) in bows {
    if @slots.get((arm - 1) / 2) == true { @welds[(arm - 1) % 2] += 1 } else { @locked.add(arm) }
  }

  @nods = bows
    .map(((arm, step)) => (arm + step, step))
    .filter(((arm, _)) => 1 <= arm <= 10 and not @locked.has(arm))
  if not @slots.is_empty() { _ = @slots.remove(0) }
  @beat += 1
}

fn Model.winner(self) -> Team {
  amber_lost = @locked.count(arm => arm % 2 == 1)
  if @welds[0] != @welds[1] {
    return if @welds[0] > @welds[1] { :amber } else { :cobalt }
  }

  if amber_lost < @locked.size - amber_lost { :amber } else { :cobalt }
}

fn as_move(offer: (Int, Int)?) -> Move {
  (arm, step) = offer else return :wait
  :bow(if step < 0 { left(arm - 1) } else { right(arm - 1) })
}

test "a whole match agrees with a plain model" (sedans: u64, more_sedans: u64, seed: u32) {
  line = Line { sedans: sedans | more_sedans }
  var game = Game.new(line), rng = random.new(seed)
  var model = Model { slots: List.filled_by(64, slot => (line.sedans >> slot) % 2 == 1) }
  while model.has_cars() or not model.nods.is_empty() {
    offers = model.offers()
    expect game.winner() is none
    expect game.position.moves()
      == if offers.is_empty() { [:wait] } else { offers.map(offer => as_move(offer)) }

    offer = rng.choice(offers)
    model.play(offer)
    game.play(as_move(offer))
    expect [game.amber_welds, game.cobalt_welds] == model.welds
    for station, arm in game.position.arms { expect arm.is_locked == model.locked.has(station + 1) }
  }

  expect game.winner() == model.winner()
}
