// Bows and lines for tests to use, both the library's and the command's.
import ./hall { Bow, Station }

// The sedans of a line of up to ten slots. Gaps are frequent, so it's quick to solve, and its
// matches have many locks.
pub type ShortLine = Int where 1 <= it < 1024

// The same for up to five slots, where a test can afford to play every possible match.
pub type TinyLine = Int where 1 <= it < 32

pub fn left(station: Station) -> Bow { Bow { station, side: :left } }

pub fn right(station: Station) -> Bow { Bow { station, side: :right } }
