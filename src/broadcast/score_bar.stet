// The bar along the top: each team's welds and arms, their shares of the score, and the cars left.
import markup
import duel/game { Game }
import duel/hall { Team, arm_count, bay_at, team_at }
import duel/replay { Replay }
import ./layout { color }
import ./schedule { Schedule }
import ./track { Millis, Track, shown }

const middle = 640
const meter_width = 400

// What a number on the bar reads, from a time on.
data Reading { since: Millis, value: Int }

pub fn score_bar(replay: Replay, schedule: Schedule) -> Html {
  """
    <rect x="170" y="14" width="940" height="62" rx="8" fill="#04060a" fill-opacity=".92" stroke="#232c3c"/>
    {Team.all.map(team => team_panel(replay, schedule, team))}
    {meter(replay, schedule)}
    {sedans_left(replay, schedule)}

    """
}

fn team_panel(replay: Replay, schedule: Schedule, team: Team) -> Html {
  outward = if team == :amber { -1 } else { 1 }
  name_x = middle + 375 * outward
  var readings: List<Reading> = [Reading { since: 0, value: 0 }]
  for index, beat in replay.beats {
    readings.push(Reading { since: schedule.cues[index].contact, value: beat.after.welds(team) })
  }

  var lamps = List<Html>()
  for station in 0..arm_count {
    if team_at(station) != team { continue }
    var glow = Track(:opacity, [1])
    if replay.beats.find_where(beat => beat.locks(station)) is some(index) {
      glow.jump(schedule.cues[index].contact, [0])
    }

    x = name_x + 18 * (bay_at(station) - 2)
    lamps.push("""
      <circle cx="{x}" cy="60" r="4" fill="#232c3c"/><circle cx="{x}" cy="60" r="5">{glow.animation(schedule.length)}</circle>
      """)
  }

  digits = counter(readings, schedule.length, welds => "<text y='59'>{welds}</text>")
  """
    <g fill="{color(team)}" font-weight="700">
    <text x="{name_x}" y="44" font-size="21" letter-spacing="4">{team.title.upper_ascii()}</text>{lamps}
    <g id="score{Int(team)}" transform="translate({middle + 255 * outward})" font-size="40">{digits}</g>
    </g>

    """
}

// Amber's part of the meter, which is half of it until somebody scores.
fn amber_share(game: Game) -> Int {
  total = game.amber_welds + game.cobalt_welds
  if total == 0 { meter_width / 2 } else { meter_width * game.amber_welds / total }
}

fn meter(replay: Replay, schedule: Schedule) -> Html {
  var share = Track(:width, [amber_share(replay.opening)])
  for index, beat in replay.beats {
    share.glide(schedule.cues[index].contact, schedule.cues[index].rise, [amber_share(beat.after)])
  }

  left = middle - meter_width / 2
  """
    <rect x="{left}" y="29" width="{meter_width}" height="12" fill="{color(:cobalt)}"/>
    <rect x="{left}" y="29" width="{amber_share(replay.opening)}" height="12" fill="{color(:amber)}">{share.animation(schedule.length)}</rect>
    <path d="M{middle} 24v22" stroke="#f1f4fa" stroke-width="2"/>

    """
}

fn sedans_left(replay: Replay, schedule: Schedule) -> Html {
  var readings: List<Reading> = [
    Reading { since: 0, value: replay.opening.position.line.sedan_count() },
  ]
  for index, beat in replay.beats {
    readings.push(Reading {
      since: schedule.cues[index].end,
      value: beat.after.position.line.sedan_count(),
    })
  }

  labels = counter(
    readings,
    schedule.length,
    count => "<text x='{middle}' y='65'>{count.with_noun("SEDAN", "SEDANS")} LEFT</text>",
  )
  "<g fill='#8793a8' font-size='13' letter-spacing='3'>{labels}</g>"
}

// SVG can't animate a text's words, so each value gets its own label, which is shown in its turn.
fn counter(readings: [Reading], length: Millis, label: fn(Int) -> Html) -> List<Html> {
  var changes = copy readings
  changes.dedup_by(reading => reading.value)
  var labels = List<Html>()
  for index, reading in changes {
    until = changes.get(index + 1)?.since else length
    labels.push(shown(label(reading.value), reading.since, until, length))
  }

  labels
}
