import ./samples { left, right }

fn played(pattern: Str, moves: [Move]) -> Position {
  var position = Position.opening(Line.parse(pattern))
  for move in moves { position = position.after(move) }
  position
}

test "a bow over a sedan welds, and its recipient owes a bow onward" {
  position = played("SSSSSS", [])
  expect position.welds(:bow(right(2))) == 1
  next = position.after(:bow(right(2)))
  expect next.arms[2].is_free() and next.arms[3] == Arm { owes_right: true }
  expect next.turn == :cobalt and next.line == Line.parse("SSSSS")
}

test "a bow over a gap locks the arm, and the courtesy still passes on" {
  position = played("S.SSSS", [])
  expect position.welds(:bow(left(2))) == 0
  next = position.after(:bow(left(2)))
  expect next.arms[2].is_locked and next.arms[1] == Arm { owes_left: true }
  expect next.standing(:amber) == 4 and next.standing(:cobalt) == 5
}

test "a ripple stops at a locked arm" {
  position = played("S.SSSSSS", [:bow(right(2)), :bow(right(7)), :bow(right(0))])
  expect position.arms[1].owes_right
  expect position.after(:bow(left(3))).arms[2] == Arm { is_locked: true }
}

test "an arm that is bowed to from both sides bows both ways" {
  position = played("SSSSSSSS", [:bow(right(2)), :bow(left(5))])
  expect position.arms[4] == Arm { owes_left: true, owes_right: true }
  expect position.welds(:bow(right(0))) == 3
  next = position.after(:bow(right(0)))
  expect next.arms[3].owes_left and next.arms[5].owes_right
}

test "owed bows outlast the cars" {
  position = played("S", [:bow(right(6))])
  expect position.moves() == [:wait]
  last = position.after(:wait).after(:wait).after(:wait)
  expect last.is_over() and last.moves().is_empty()
  expect last.arms[6..].all(arm => arm.is_locked)
}

test "each forbidden move has its reason" {
  position = played("S.SSSSSS", [:bow(right(2)), :bow(right(7))])
  expect position.refusal(:bow(right(1))) == :wrong_team
  expect position.refusal(:bow(right(2))) == :locked
  expect position.refusal(:bow(left(4))) == :busy
  expect position.refusal(:bow(left(0))) == :no_recipient
  expect position.refusal(:wait) == :must_bow
  expect played("S", [:bow(right(0))]).refusal(:bow(left(3))) == :cars_gone
  expect played("S", [:bow(right(8)), :wait]).refusal(:wait) == :match_over
}
