// What shows the consequences of a bow: sparks, a mark on the sedan, and the debt that it passes
// on.
import markup
import duel/hall { Bow, Side, arm_count, bay_at, team_at }
import duel/replay { Beat, Replay }
import ./arms
import ./layout { bay_width, color, debt_perch, torch_tip }
import ./schedule { Cue, Schedule }
import ./track { Millis, Track, shown }

// Each spark is a dash that runs along its own arc.
const shower: Html = """
  <g fill="none" stroke-width="2.2" stroke-linecap="round" stroke-dasharray="12 400">
    <circle r="150" fill="url(#arc-glow)">
      <animate attributeName="r" values="150;118;165;130;150" dur="370ms" repeatCount="indefinite"/>
    </circle>
    <path d="M0 0q-66 -58 -132 -2M0 0q-36 -81 -72 4M0 0q-21 -28 -42 -13M0 0q14 -90 28 22M0 0q28 -48 56 51M0 0q68 -66 137 20" stroke="#fff6df">
      <animate attributeName="stroke-dashoffset" values="12;-150" dur="410ms" repeatCount="indefinite"/>
    </path>
    <path d="M0 0q-68 -125 -136 -2M0 0q-41 -47 -81 -12M0 0q-3 -123 -6 18M0 0q10 -44 20 6M0 0q36 -57 72 65M0 0q63 -31 126 62" stroke="#ffd27a">
      <animate attributeName="stroke-dashoffset" values="12;-150" dur="490ms" repeatCount="indefinite"/>
    </path>
    <path d="M0 0q-63 -105 -126 34M0 0q-33 -51 -65 7M0 0q-16 -80 -32 20M0 0q4 -140 8 55M0 0q36 -20 72 22M0 0q69 -110 139 24" stroke="#ffe3a1">
      <animate attributeName="stroke-dashoffset" values="12;-150" dur="570ms" repeatCount="indefinite"/>
    </path>
    <path d="M0 0q-58 -44 -115 37M0 0q-35 -96 -70 21M0 0q-10 -77 -20 5M0 0q8 -59 17 18M0 0q27 -30 55 -10M0 0q66 -100 132 20" stroke="#ff9d4a">
      <animate attributeName="stroke-dashoffset" values="12;-150" dur="670ms" repeatCount="indefinite"/>
    </path>
    <path d="M0 0q-57 -88 -114 67M0 0q-34 -109 -67 28M0 0q-19 -106 -38 10M0 0q3 -72 7 10M0 0q46 -100 93 41M0 0q60 -43 120 30" stroke="#ffe3a1">
      <animate attributeName="stroke-dashoffset" values="12;-150" dur="350ms" repeatCount="indefinite"/>
    </path>
  </g>
  """

// When a bow's torch is down. An arm that makes two bows splits the time between them.
fn torch_time(beat: Beat, cue: Cue, bow: Bow) -> (Millis, Millis) {
  if beat.bows().count(other => other.station == bow.station) == 1 {
    return (cue.contact, cue.rise)
  }

  (swing_start, swing_end) = arms.swing(cue)
  match bow.side {
    :left => (cue.contact, swing_start)
    :right => (swing_end, cue.rise)
  }
}

// A bow over a sedan throws sparks, and one over a gap only lights a warning.
pub fn flashes(replay: Replay, schedule: Schedule) -> List<Html> {
  var flashes = List<Html>()
  for station in 0..arm_count {
    for side in Side.all {
      flashes.push(flashes_of(replay, schedule, Bow { station, side }))
    }
  }

  flashes
}

// One shower serves every repeat of a bow, since a viewer animates even those that are hidden.
fn flashes_of(replay: Replay, schedule: Schedule, bow: Bow) -> Html {
  var sparks = Track(:opacity, [0]), fault = Track(:opacity, [0])
  for index, beat in replay.beats {
    if not beat.before.makes(beat.move, bow) { continue }
    (start, end) = torch_time(beat, schedule.cues[index], bow)
    edit flash = if beat.before.is_over_sedan(bow.station) { sparks } else { fault }
    flash.jump(start, [1])
    flash.glide(end, end + 120, [0])
  }

  tip = torch_tip(bow)
  """
    <g transform="translate({tip.x} {tip.y})">
    <g id="sparks{bow.station}-{Int(bow.side)}" opacity="0">{sparks.animation(schedule.length)}{shower}</g>
    <use href="#fault" opacity="0">{fault.animation(schedule.length)}</use>
    </g>

    """
}

// The welds stay on their sedans, so these go inside the moving line.
pub fn weld_marks(replay: Replay, schedule: Schedule) -> List<Html> {
  var marks = List<Html>()
  for index, beat in replay.beats {
    for bow in beat.bows().filter(bow => beat.before.is_over_sedan(bow.station)) {
      // Each bay leaves its mark in a slightly different place, so that a seam builds up. It runs
      // toward the arm, since a torch can land at the very end of a sedan.
      tip = torch_tip(bow)
      x = tip.x + index * bay_width - 3 * bay_at(bow.station) * bow.side.step
      mark: Html = "<circle cx='{x}' cy='{tip.y}' r='3.2' fill='{color(team_at(bow.station))}'/>"
      (start, _) = torch_time(beat, schedule.cues[index], bow)
      marks.push(shown(mark, start, schedule.length, schedule.length))
    }
  }

  marks
}

// Each bow sends an arrow to its recipient, where it hangs until the debt is paid.
pub fn debts(replay: Replay, schedule: Schedule) -> List<Html> {
  var arrows = List<Html>()
  for index, beat in replay.beats {
    cue = schedule.cues[index]
    for bow in beat.bows() {
      station = bow.recipient() else continue
      (from, to) = (torch_tip(bow), debt_perch(Bow { station, side: bow.side }))
      var flight = Track(:translate, [from.x, from.y])
      flight.glide(cue.rise, cue.end - 300, [to.x, to.y])
      arrow: Html = """
        <g>{flight.animation(schedule.length)}<use href="#debt" transform="scale({bow.side.step} 1)"/></g>
        """
      is_owed = beat.after.position.arms[station].owes(bow.side)
      end = if is_owed { schedule.cues[index + 1].contact } else { cue.end }
      arrows.push(shown(arrow, cue.rise, end, schedule.length, fade: 250))
    }
  }

  arrows
}
