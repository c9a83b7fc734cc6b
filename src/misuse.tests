// A caller that asks the library about a bow that can't happen is stopped, and gets no answer.
import duel { Line, Replay }
import sim
import tasks
import duel/samples { right }

// Arm 3 locks on the first beat, so the ripple that arm 2 starts on the second stops there.
fn with_arm_3_locked() -> Replay {
  Replay.play(Line.parse("S.SSSSSS"), [:bow(right(2)), :bow(right(1))])
}

test "a bow that was never made isn't blamed on a nod" {
  replay = with_arm_3_locked()
  sim.allow_panics(1)
  expect tasks.isolated(() => replay.ripple_age(2, right(2))) fails _
}

test "a locked arm isn't credited with a weld" {
  position = with_arm_3_locked().beats[2].before
  sim.allow_panics(1)
  expect tasks.isolated(() => position.welds(:bow(right(2)))) fails _
}
