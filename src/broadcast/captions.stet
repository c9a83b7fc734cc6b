// The words along the bottom: a running commentary, and the quiet line that names the loser.
import markup
import duel/hall { Bow }
import duel/replay { Replay }
import /src/notation { arm_name }
import /src/report { result_text }
import ./schedule { Occasion, Schedule, result_time }
import ./track { Millis, shown }

// A ripple makes at most ten bows.
const ages: [Str; 10] = [
  "no", "one", "two", "three", "four", "five", "six", "seven", "eight", "nine",
]

pub fn captions(replay: Replay, schedule: Schedule) -> Html {
  var lines = List<Html>()
  for index, cue in schedule.cues {
    // A ruin isn't announced until it has happened.
    start = if replay.beats[index].is_ruinous() { cue.contact } else { cue.stoop }
    lines.push(remark(commentary(replay, index), start, cue.end, schedule))
  }

  for pan in schedule.pans {
    lines.push(remark(crowd_remark(pan.occasion), pan.start, pan.end, schedule))
  }

  whistle = schedule.final_whistle
  lines.push(remark(result_text(replay.ending()), whistle, whistle + result_time, schedule))
  """
    <rect y="600" width="1280" height="120" fill="url(#caption-shade)"/>
    <g fill="#d5dbe6" font-size="23">{lines}</g>
    <g id="defeat" fill="#a9b3c4" font-family="Georgia, serif" font-style="italic" font-size="21">{defeat_notice(replay, schedule)}</g>

    """
}

table crowd_remark(occasion: Occasion) -> Str {
  :opening        => "Good evening from Hall C, where there are still some seats."
  :first_casualty => "A hush falls over the stands."
  :defeat         => "The crowd takes it well."
  :closing        => "Please leave quietly. The day shift starts at six."
}

fn remark(words: Str, start: Millis, end: Millis, schedule: Schedule) -> Html {
  shown("<text x='640' y='652'>{words}</text>", start, end, schedule.length, fade: 150)
}

// The notice appears as the torches land on the deciding beat, and stays.
fn defeat_notice(replay: Replay, schedule: Schedule) -> Html {
  defeat = replay.defeat()
  start = if defeat.beats_played == 0 { 0 } else { schedule.cues[defeat.beats_played - 1].contact }
  notice: Html = "<text x='640' y='692'>{defeat.loser.title} has lost.</text>"
  shown(notice, start, schedule.length, schedule.length)
}

fn commentary(replay: Replay, index: Int) -> Text {
  beat = replay.beats[index]
  bows = beat.bows()
  ruinous = bows.filter(bow => beat.locks(bow.station))
  if ruinous.max_by(bow => replay.ripple_age(index, bow)) is some(bow) {
    ruined = Set.of(ruinous.map(each_bow => each_bow.station)).size
    return ruin(bow, replay.ripple_age(index, bow))
      + if ruined > 1 { " It has company." } else { "" }
  }

  team = beat.before.turn.title
  if bows.is_empty() { return "{team} has nobody left standing. The line moves on." }
  :bow(chosen) = beat.move else return "{team} has no say in this beat. It only pays what it owes."
  recipient = chosen.recipient() else panic("a chosen bow has a recipient")
  greeting = "{arm_name(chosen.station)} bows to {arm_name(recipient)}"
  if beat.before.arms[recipient].is_locked { return "{greeting}, who is looking at the floor." }
  if bows.size == 1 { return "{greeting}." }
  "{greeting}, while {(bows.size - 1).with_noun("debt is", "debts are")} paid."
}

// Tells of an arm that locks, and of who started the ripple that did it.
fn ruin(bow: Bow, age: Int) -> Text {
  victim = arm_name(bow.station)
  if age == 0 {
    return "{victim} bows over nothing, of its own accord, and stays there."
  }

  culprit = arm_name(bow.station - age * bow.side.step)
  "{culprit} nodded {ages[age]} {if age == 1 { "beat" } else { "beats" }} ago. {victim} is now face down."
}
