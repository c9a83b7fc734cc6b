// These tests paste broadcasts into one page, where each has to play just as it does alone.
import duel/hall { Bow, Line }
import duel/replay { Replay }
import ./broadcast { broadcast }
import ./viewer { Viewer }

fn opened_by(station: Int) -> Text {
  broadcast(Replay.play(Line.parse("SSSSSS"), [:bow(Bow { station, side: :right })]))
}

test "a broadcast doesn't show the arms of the one before it" {
  (first, second) = (opened_by(2), opened_by(8))
  expect Viewer.of_page([first, second]).frame(9700, picture: 1) == Viewer(second).frame(9700)
}
