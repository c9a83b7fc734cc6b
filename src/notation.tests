test "a move names an arm and the arm that it bows to" {
  expect parse_order("3-4") == :bow(Bow { station: 2, side: :right })
  expect parse_order("10-9") == :bow(Bow { station: 9, side: :left })
  expect parse_order("best") == :best
}

test "anything else isn't a move" {
  word =
    each("", "3", "3-", "3-3", "3-5", "3-6", "1-0", "10-11", "3-4-5", "+3-4", "9".repeat(30) + "-1")
  expect parse_order(word) is none
}

test "a bow to another arm reads back" (bow: Bow) {
  if bow.recipient() is not none { expect parse_order(bow_text(bow)) == :bow(bow) }
}

test "every pair of numbers is read as the bow between them, if they are neighbors in the hall" {
  for from in 0..=11 {
    for to in 0..=11 {
      order = parse_order("{from}-{to}")
      if min(from, to) < 1 or max(from, to) > 10 or (from - to).abs() != 1 {
        expect order is none
      } else {
        expect order
          == :bow(Bow { station: from - 1, side: if to < from { :left } else { :right } })
      }
    }
  }
}
