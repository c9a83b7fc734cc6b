// Where things are in the picture. The frame is 1280 by 720, and art.svg uses the same units.
import duel/hall { Bow, Side, Station, Team, team_at }

pub const bay_width = 220
const first_bay_left = 90
pub const belt_y = 462

pub data Point { x: Int, y: Int }

pub table color(team: Team) -> Str {
  :amber  => "#ffb13b"
  :cobalt => "#5b9dff"
}

// The middle of a slot, before the line has moved.
pub fn slot_x(slot: Int) -> Int { first_bay_left + slot * bay_width + bay_width / 2 }

// Amber stands on a ledge behind the line, and Cobalt on the floor in front of it.
pub fn base(station: Station) -> Point {
  Point {
    x: first_bay_left + station * bay_width / 2 + bay_width / 4,
    y: match team_at(station) {
      :amber => 338
      :cobalt => 540
    },
  }
}

pub type Pose = upright | bowing | face_down

// An arm's shoulder, elbow, wrist and head, as offsets from its base when it faces right.
table joints(team: Team, pose: Pose) -> [(Int, Int); 4] {
  :amber  | :upright   => [(0, -26), (-16, -86), (2, -140), (20, -143)]
  :amber  | :bowing    => [(0, -26), (40, -60), (50, 28), (43, 50)]
  :amber  | :face_down => [(0, -26), (24, -72), (54, -50), (56, -30)]
  :cobalt | :upright   => [(0, -26), (-14, -104), (2, -176), (20, -179)]
  :cobalt | :bowing    => [(0, -26), (-28, -96), (18, -148), (26, -130)]
  :cobalt | :face_down => [(0, -26), (30, -66), (64, -38), (66, -18)]
}

// Returns the x and y of each point along an arm, from its base to its head.
pub fn arm_points(station: Station, pose: Pose, facing: Side) -> List<Int> {
  foot = base(station)
  var points: List<Int> = [foot.x, foot.y]
  for (x, y) in joints(team_at(station), pose) {
    points.extend([foot.x + x * facing.step, foot.y + y])
  }

  points
}

// Where the torch meets the sedan in the bowing pose.
pub fn torch_tip(bow: Bow) -> Point {
  (x, y) = match team_at(bow.station) {
    :amber => (33, 81)
    :cobalt => (37, -104)
  }

  foot = base(bow.station)
  Point { x: foot.x + x * bow.side.step, y: foot.y + y }
}

// Where the arrow hangs for a bow that is owed: above the arm's head, on that bow's side.
pub fn debt_perch(bow: Bow) -> Point {
  foot = base(bow.station)
  height = match team_at(bow.station) {
    :amber => 180
    :cobalt => 216
  }

  Point { x: foot.x + 16 * bow.side.step, y: foot.y - height }
}
