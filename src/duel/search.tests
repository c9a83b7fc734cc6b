import ./hall { Line }

// Tries every sequence of moves, and remembers nothing.
fn brute_force(position: Position, style: Style) -> Int {
  leads =
    position.moves().map(move => gain(position, move) + brute_force(position.after(move), style))
  best = if style.raises_lead(position.turn) { leads.max() } else { leads.min() }
  best else standing_lead(position)
}

test "the search agrees with brute force on every line of up to four slots" {
  position = Position.opening(Line { sedans: u64(each(1..16)) })
  style: Style = each(:rivals, :both_for(:amber), :both_for(:cobalt))
  var search = Search.new(style)
  expect search.value(position) == brute_force(position, style)
}

test "on a line of one sedan, Amber takes the only weld and ends an arm ahead" {
  var search = Search.new(:rivals)
  expect search.value(Position.opening(Line.parse("S"))) == weld_worth + 1
}
