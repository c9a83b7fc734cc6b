// The line of sedans, which moves one bay to the left on each beat.
import markup
import duel/hall { max_line_length }
import duel/replay { Replay }
import ./effects
import ./layout { bay_width, belt_y, slot_x }
import ./schedule { Schedule }
import ./track { Track }

const paints: [Str; 5] = ["#66707f", "#566b68", "#756a6c", "#5a6079", "#77756a"]

pub fn conveyor(replay: Replay, schedule: Schedule) -> Html {
  var travel = Track(:translate, [0, 0])
  for index, cue in schedule.cues {
    travel.glide(cue.advance, cue.end, [-bay_width * (index + 1), 0])
  }

  var sedans = List<Html>()
  for slot in 0..max_line_length {
    if not replay.opening.position.line.has_sedan(slot) { continue }
    paint = paints[slot % paints.size]
    sedans.push("<use href='#sedan' x='{slot_x(slot)}' y='{belt_y}' fill='{paint}'/>")
  }

  // The belt has to reach across the frame after its last move.
  belt_length = slot_x(replay.beats.size + hall.bay_count + 1)
  """
    <g id="line">{travel.animation(schedule.length)}
    <rect y="{belt_y}" width="{belt_length}" height="18" fill="url(#belt)"/>
    {sedans}
    {effects.weld_marks(replay, schedule)}
    </g>

    """
}
