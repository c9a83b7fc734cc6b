// These tests paste broadcasts into one page, where each has to play just as it does alone.
import duel/hall { Line }
import duel/replay { Replay }
import duel/samples { right }
import /src/matches { ShortLength, blundering, blundering_on, random_pattern }
import ./broadcast { broadcast }
import ./viewer { Viewer }

fn opened_by(station: Int) -> Text {
  broadcast(Replay.play(Line.parse("SSSSSS"), [:bow(right(station))]))
}

test "a broadcast doesn't show the arms of the one before it" {
  (first, second) = (opened_by(2), opened_by(8))
  expect Viewer.of_page([first, second]).frame(9700, picture: 1) == Viewer(second).frame(9700)
}

// Even the art that they have in common isn't safe to share. A browser doesn't paint a gradient or
// a marker from a picture that is hidden.
test "a broadcast takes nothing from one of another match" (
  length: ShortLength,
  seeds: (u32, u32),
) {
  first = blundering(length, seeds.0)
  second = blundering_on(random_pattern(length, each(seeds.0, seeds.1)), seeds.1)
  if first == second { return }
  expect Viewer.of_page([broadcast(first), broadcast(second)]).loans_to_last_picture() == []
}

// A copy has the same ids, but a clock of its own.
test "a broadcast takes nothing that moves from a copy of itself" (length: ShortLength, seed: u32) {
  svg = broadcast(blundering(length, seed))
  expect Viewer.of_page([svg, svg]).loans_to_last_picture().filter(loan => loan.is_animated) == []
}
