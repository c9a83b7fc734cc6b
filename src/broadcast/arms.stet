// The ten arms, each a jointed line that moves between poses.
import markup
import duel/hall { Side, Station, team_at }
import duel/replay { Replay }
import ./layout { arm_points, color }
import ./schedule { Cue, Schedule }
import ./track { Millis, Track }

// An arm that owes two bows makes the left one first, and swings over between these times.
pub fn swing(cue: Cue) -> (Millis, Millis) {
  third = (cue.rise - cue.contact) / 3
  (cue.contact + third, cue.rise - third)
}

pub fn arm(replay: Replay, schedule: Schedule, station: Station) -> Html {
  team = team_at(station)
  at_rest = arm_points(station, :upright, if team == :amber { :right } else { :left })
  var pose = Track(:points, at_rest), power = Track(:opacity, [1])
  for index, beat in replay.beats {
    cue = schedule.cues[index]
    sides = beat.bows().filter(bow => bow.station == station).map(bow => bow.side)
    var facing: Side = sides.first() else continue
    pose.glide(cue.stoop, cue.contact, arm_points(station, :bowing, facing))
    if sides is [_, second] {
      facing = second
      (start, end) = swing(cue)
      pose.glide(start, end, arm_points(station, :bowing, facing))
    }

    if beat.locks(station) {
      power.glide(cue.contact, cue.rise, [0])
      pose.glide(cue.rise, cue.advance, arm_points(station, :face_down, facing))
    } else {
      pose.glide(cue.rise, cue.advance, arm_points(station, :upright, facing))
    }
  }

  limb: Html = """
    <polyline points="{track.spaced(at_rest)}">{pose.animation(schedule.length)}</polyline>
    """

  // The dead gray arm is always there, under the painted one that fades when it locks.
  foot = layout.base(station)
  """
    <g id="arm{station}" fill="none" stroke-linecap="round" stroke-linejoin="round">
    <g stroke="#05070b" stroke-width="21">{limb}</g>
    <g stroke="#414957" stroke-width="15" marker-mid="url(#joint)" marker-end="url(#dead-head)">{limb}</g>
    <g>{power.animation(schedule.length)}
    <ellipse cx="{foot.x}" cy="{foot.y + 8}" rx="74" ry="17" fill="url(#glow{Int(team)})"/>
    <g stroke="{color(team)}" stroke-width="15" marker-mid="url(#joint)" marker-end="url(#head{Int(team)})">{limb}</g>
    </g>
    <use href="#plinth" x="{foot.x}" y="{foot.y}"/>
    <text font-size="17" font-weight="700" x="{foot.x}" y="{foot.y + 6}" fill="{color(team)}">{station + 1}</text>
    </g>

    """
}
