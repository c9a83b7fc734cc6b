import ./samples { ShortLine, left, right }

test "orders are played in turn, and the solver finishes the match" {
  replay = Replay.play(Line.parse("SSSSSS"), [:bow(right(2)), :best, :bow(right(0))])
  expect replay.beats[0].bows() == [right(2)]
  expect replay.beats[2].move == :bow(right(0))
  expect replay.ending().position.is_over()
}

test "a forbidden order is refused by its number" {
  expect Replay.play(Line.parse("SSSSSS"), [:bow(right(2)), :bow(left(3))]) fails RefusedOrder {
    number: 2,
    refusal: :busy,
  }

  expect Replay.play(Line.parse("S"), [:bow(right(0)), :bow(left(5))]) fails RefusedOrder {
    number: 2,
    refusal: :match_over,
  }
}

test "one nod ruins somebody five beats later" {
  replay = Replay.play(Line.parse("SSSSSS.SSS"), [:bow(left(8))])
  ruined = left(3)
  expect replay.beats[5].bows().has(ruined) and replay.beats[5].locks(3)
  expect replay.ripple_age(5, ruined) == 5
}

test "the team that is named stays doomed, and loses" (sedans: ShortLine) {
  replay = Replay.play(Line { sedans: u64(sedans) }, [])
  defeat = replay.defeat()
  expect replay.ending().winner() == defeat.loser.opponent()
  expect replay.opening_verdict.favorite == defeat.loser.opponent()
  for index, beat in replay.beats {
    expect (beat.verdict.doomed == defeat.loser) == (index + 1 >= defeat.beats_played)
  }
}

test "a solver that has played other matches plays the same one" (sedans: ShortLine) {
  line = Line { sedans: u64(sedans) }
  var solver = Solver.new()
  _ = Replay.play_with(edit solver, Line.parse("SSS.SS"), [])
  _ = Replay.play_with(edit solver, line, [:bow(right(0))])
  expect Replay.play_with(edit solver, line, [:bow(left(4))]) == Replay.play(line, [:bow(left(4))])
}

test "a match's orders spell out the solver's bows, and leave out the waits" {
  replay = Replay.play(Line.parse("SSS"), [:best])
  expect replay.orders(0).is_empty()
  expect replay.orders(2) == [:bow(right(4)), :bow(left(3))]
  expect replay.orders(6) == [:bow(right(4)), :bow(left(3)), :bow(right(0))]
  expect Replay.play(Line.parse("SSS"), replay.orders(6)) == replay
}
