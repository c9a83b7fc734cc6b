import duel/hall { Line }
import duel/samples { ShortLine }

test "each hint is the beat that its move would make, and the pick is best's" (sedans: ShortLine) {
  line = Line { sedans: u64(sedans) }
  var solver = Solver.new(), referee = Solver.new()
  list = hints(edit solver, Game.new(line))
  expect list.map(hint => hint.beat.move) == Game.new(line).position.moves()
  for hint in list {
    :bow(bow) = hint.beat.move else panic("Amber opens with a bow")
    expect hint.beat == Replay.play_with(edit referee, line, [:bow(bow)]).beats[0]
    expect hint.is_pick == (hint.beat == Replay.play_with(edit referee, line, [:best]).beats[0])
  }
}

test "the solver makes no mistakes" (sedans: ShortLine) {
  var solver = Solver.new()
  expect mistakes(edit solver, Replay.play(Line { sedans: u64(sedans) }, [])).is_empty()
}
