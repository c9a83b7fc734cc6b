// Bows and lines for tests to use, both the library's and the command's.
import ./hall { Bow, Station }

pub fn left(station: Station) -> Bow { Bow { station, side: :left } }

pub fn right(station: Station) -> Bow { Bow { station, side: :right } }
