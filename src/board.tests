import ./matches { replay_of }

fn board_after(pattern: Str, words: Str) -> Text {
  played = words.words().count()
  board(replay_of(pattern, words).beats[played - 1].after, played + 1)
}

test "a board marks the arms that are locked or owe a bow" {
  expect board_after("SSS.SS", "5-6 2-1 3-4 10-9") == """
    Beat 5. Amber 3, Cobalt 2.
     1    3x   5>   7    9<>
    [S]  [S]  [.]  [.]  [.]
     2    4    6x   8x   10x
    Amber may bow: 1-2 7-6 7-8

    """
}

test "the slots still to come are shown up to the last sedan" {
  expect board_after("...........S..", "1-2") == """
    Beat 2. Amber 0, Cobalt 0.
     1x   3    5    7    9
    [.]  [.]  [.]  [.]  [.]  .....S
     2>   4    6    8    10
    Cobalt may bow: 4-3 4-5 6-5 6-7 8-7 8-9 10-9

    """
}

test "the longest line is shown to its end" {
  gaps = ".".repeat(58)
  expect board(Game.new(Line.parse("S.S.S{gaps}S")), 1).lines()[2]
    == "[S]  [.]  [S]  [.]  [S]  {gaps}S"
}
