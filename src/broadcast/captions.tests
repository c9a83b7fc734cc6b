import /src/matches { replay_of }

fn commentary_on(pattern: Str, words: Str, index: Int) -> Text {
  commentary(replay_of(pattern, words), index)
}

test "the commentary follows the chosen bow" {
  expect commentary_on("SSSSSS", "3-4", 0) == "Amber 3 bows to Cobalt 4."
  expect commentary_on("SSSSSS", "3-4 8-9", 1) == "Cobalt 8 bows to Amber 9, while 1 debt is paid."
  expect commentary_on("S.SSSS", "3-2 4-3", 1).starts_with("Amber 3 nodded one beat ago.")
}

test "a ruin is traced back to the nod that began it" {
  expect commentary_on("S", "1-2", 9)
    == "Amber 1 nodded nine beats ago. Cobalt 10 is now face down."
  expect commentary_on("S", "3-4", 0)
    == "Amber 3 bows over nothing, of its own accord, and stays there."
}
