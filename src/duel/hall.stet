// The plant's geometry: who stands where, and what the line carries past them.
//
//      1     3     5     7     9       Amber
//   <- [bay] [bay] [bay] [bay] [bay] <- the line
//         2     4     6     8     10   Cobalt
//
// People number the arms from 1, as above. The code numbers their stations from 0.

pub module

pub const bay_count = 5
pub const arm_count = 2 * bay_count
pub const max_line_length = 64

pub type Bay = Int where 0 <= it < bay_count
pub type Station = Int where 0 <= it < arm_count

pub table Team | title: Str {
  amber        | "Amber"
  cobalt       | "Cobalt"
}

pub table Team.opponent(self) -> Team {
  :amber  => :cobalt
  :cobalt => :amber
}

pub table Side | step: Int {
  left         | -1
  right        | 1
}

// One stoop by the arm at a station, toward the opponent diagonally opposite on one side.
pub data Bow { station: Station, side: Side }

pub fn team_at(station: Station) -> Team {
  if station % 2 == 0 { :amber } else { :cobalt }
}

pub fn bay_at(station: Station) -> Bay { station / 2 }

// Returns none for a bow off the end of the line.
pub fn Bow.recipient(self) -> Station? {
  claim (result is none) == (@station == if @side == :left { 0 } else { arm_count - 1 })
  claim if result is some(other) {
    other - @station == if @side == :left { -1 } else { 1 }
  }

  // Nobody bows to a teammate.
  claim if result is some(other) { team_at(other) != team_at(@station) }

  Station.of(@station + @side.step)
}

// The slots that haven't left the hall yet. Bit n is set if slot n holds a sedan. The first slots
// are in the bays, and the rest are waiting to come in.
pub data Line { sedans: u64 }

pub table LineError | message: LogLine {
  unknown_symbol    | "write S for a sedan and a period for a gap"
  too_long          | "a line has at most 64 slots"
  no_sedans         | "a line needs at least one sedan"
}

// Reads a pattern such as SS.S, from the front of the line to the back.
pub fn Line.parse(pattern: Str) -> Line fails LineError {
  claim succeeds
    == (pattern.size <= 64
      and pattern.bytes.has('S')
      and every symbol in pattern.bytes { symbol == 'S' or symbol == '.' })

  // The sedans are just where the pattern has them, and all behind it is gaps.
  claim if succeeds {
    every slot in 0..max_line_length {
      result.has_sedan(slot) == (slot < pattern.size and pattern.bytes[slot] == 'S')
    }
  }

  var sedans: u64 = 0
  for slot, symbol in pattern.bytes {
    if symbol != 'S' and symbol != '.' { fail LineError.unknown_symbol }
    if slot >= max_line_length { fail LineError.too_long }
    if symbol == 'S' { sedans |= u64(1) << slot }
  }

  if sedans == 0 { fail LineError.no_sedans }
  Line { sedans }
}

pub fn Line.has_sedan(self, slot: Int) -> Bool {
  0 <= slot < max_line_length and (@sedans >> slot) & 1 == 1
}

pub fn Line.sedan_count(self) -> Int { @sedans.count_ones() }

pub fn Line.has_run_out(self) -> Bool { @sedans == 0 }

pub fn Line.advanced(self) -> Line {
  // Each slot moves up by one, and nothing joins at the back.
  claim every slot in 0..max_line_length { result.has_sedan(slot) == @has_sedan(slot + 1) } by bits

  Line { sedans: @sedans >> 1 }
}

// Whether `later` is what's left of this line after any number of beats, even zero.
pub fn Line.leads_to(self, later: Line) -> Bool {
  claim result
    == (later.sedans == 0 or any gone in 0..64 { @sedans >> gone == later.sedans }) by bits

  beats = later.sedans.leading_zeros() - @sedans.leading_zeros()
  later.has_run_out() or (beats >= 0 and @sedans >> beats == later.sedans)
}

// A line leads to itself, and to whatever comes after a line that it leads to.
internal proof fn leads_onward(line: Line, later: Line) {
  claim later.leads_to(later) by bits
  claim if line.leads_to(later) { line.leads_to(later.advanced()) } by bits
}
