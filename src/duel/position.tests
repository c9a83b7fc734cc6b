fn bow(station: Station, side: Side) -> Move { :bow(Bow { station, side }) }

fn played(pattern: Str, moves: [Move]) -> Position {
  var position = Position.opening(Line.parse(pattern))
  for move in moves { position = position.after(move) }
  position
}

test "a bow over a sedan welds, and its recipient owes a bow onward" {
  position = played("SSSSSS", [])
  expect position.welds(bow(2, :right)) == 1
  next = position.after(bow(2, :right))
  expect next.arms[2].is_free() and next.arms[3] == Arm { owes_right: true }
  expect next.turn == :cobalt and next.line == Line.parse("SSSSS")
}

test "a bow over a gap locks the arm, and the courtesy still passes on" {
  position = played("S.SSSS", [])
  expect position.welds(bow(2, :left)) == 0
  next = position.after(bow(2, :left))
  expect next.arms[2].is_locked and next.arms[1] == Arm { owes_left: true }
  expect next.standing(:amber) == 4 and next.standing(:cobalt) == 5
}

test "a ripple stops at a locked arm" {
  position = played("S.SSSSSS", [bow(2, :right), bow(7, :right), bow(0, :right)])
  expect position.arms[1].owes_right
  expect position.after(bow(3, :left)).arms[2] == Arm { is_locked: true }
}

test "an arm that is bowed to from both sides bows both ways" {
  position = played("SSSSSSSS", [bow(2, :right), bow(5, :left)])
  expect position.arms[4] == Arm { owes_left: true, owes_right: true }
  expect position.welds(bow(0, :right)) == 3
  next = position.after(bow(0, :right))
  expect next.arms[3].owes_left and next.arms[5].owes_right
}

test "owed bows outlast the cars" {
  position = played("S", [bow(6, :right)])
  expect position.moves() == [:wait]
  last = position.after(:wait).after(:wait).after(:wait)
  expect last.is_over() and last.moves().is_empty()
  expect last.arms[6..].all(arm => arm.is_locked)
}

test "each forbidden move has its reason" {
  position = played("S.SSSSSS", [bow(2, :right), bow(7, :right)])
  expect position.refusal(bow(1, :right)) == :wrong_team
  expect position.refusal(bow(2, :right)) == :locked
  expect position.refusal(bow(4, :left)) == :busy
  expect position.refusal(bow(0, :left)) == :no_recipient
  expect position.refusal(:wait) == :must_bow
  expect played("S", [bow(0, :right)]).refusal(bow(3, :left)) == :cars_gone
  expect played("S", [bow(8, :right), :wait]).refusal(:wait) == :match_over
}
