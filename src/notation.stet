// How people write moves and name arms.
import duel/hall { Bow, Side, Station, team_at }
import duel/position { Move }
import duel/replay { Order }

pub fn arm_name(station: Station) -> Text { "{team_at(station).title} {station + 1}" }

pub const expected_order = "expected best, or two neighbors from 1 to 10, as in 3-4"

// Reads `3-4`, in which arm 3 bows to arm 4, or `best`, which leaves the turn to the solver.
pub fn parse_order(word: Str) -> Order? {
  if word == "best" { return :best }
  (from, to) = word.cut('-')
  station = try parse_station(from)
  recipient = try parse_station(try to)
  side = try Side.all.first_where(side => station + side.step == recipient)
  :bow(Bow { station, side })
}

fn parse_station(digits: Str) -> Station? { Station.of((try digits.parse_digits(10)) - 1) }

// Writes a bow as `parse_order` reads it. One off the end of the line is written as `10-wall`.
pub fn bow_text(bow: Bow) -> Text {
  recipient = bow.recipient() else return "{bow.station + 1}-wall"
  "{bow.station + 1}-{recipient + 1}"
}

pub fn order_text(order: Order) -> Text {
  if order is :bow(bow) { bow_text(bow) } else { "best" }
}

pub fn move_text(move: Move) -> Text {
  if move is :bow(bow) { bow_text(bow) } else { "waits" }
}
