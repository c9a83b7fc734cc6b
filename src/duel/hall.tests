test "a pattern is read from the front of the line" {
  line = Line.parse("SS.S")
  expect [0, 1, 2, 3, 4].map(slot => line.has_sedan(slot)) == [true, true, false, true, false]
  expect line.sedan_count() == 3
  expect line.advanced() == Line.parse("S.S")
  expect Line.parse("S..").advanced().has_run_out()
}

test "a line may have 64 slots, and no more" {
  expect Line.parse("S".repeat(64)).sedan_count() == 64
  expect Line.parse("S".repeat(65)) fails :too_long
}

test "a pattern with no cars or a stray symbol is refused" {
  expect Line.parse(each("", "...")) fails :no_sedans
  expect Line.parse("S S") fails :unknown_symbol
}

test "each bay has one arm of each team" {
  bay = each(0..bay_count)
  expect bay_at(2 * bay) == bay and team_at(2 * bay) == :amber
  expect bay_at(2 * bay + 1) == bay and team_at(2 * bay + 1) == :cobalt
}

test "a bow reaches the next station, unless the line ends there" {
  expect Bow { station: 4, side: :left }.recipient() == 3
  expect Bow { station: 4, side: :right }.recipient() == 5
  expect Bow { station: 0, side: :left }.recipient() is none
  expect Bow { station: 9, side: :right }.recipient() is none
}

test "a line leads to just what advancing it leaves" (sedans: u64, beats: u8, flipped: u8) {
  var passed: List<Line> = [Line { sedans }]
  for _ in 0..max_line_length { passed.push(passed[passed.size - 1].advanced()) }
  later = passed[beats % passed.size]
  other = Line { sedans: later.sedans ^ (u64(1) << (flipped % 64)) }
  expect passed[0].leads_to(later)
  expect passed[0].leads_to(other) == passed.has(other)
}
