// When each thing happens in the broadcast.
import duel/replay { Replay }
import ./track { Millis }

// The parts of one beat, in order.
pub data Cue {
  stoop: Millis,
  contact: Millis,  // The torches land. Scores, locks and verdicts all change here.
  rise: Millis,
  advance: Millis,
  end: Millis,
}

// Why the director cuts to the seats.
pub type Occasion = opening | first_casualty | defeat | closing

pub data Pan { occasion: Occasion, start: Millis, end: Millis }

// There is a cue for each beat of the replay. The pans come between beats, so none is missed.
pub data Schedule { cues: List<Cue>, pans: List<Pan>, final_whistle: Millis, length: Millis }

pub const pull_back = 2000  // How long the camera takes from the opening pan to the floor.
pub const result_time = 4000
const long_pan = 6500
const short_pan = 4500
const respectful_pause = 800  // An arm takes this much longer to sink than to rise.

pub fn Schedule.of(replay: Replay) -> Schedule {
  var pans: List<Pan> = [Pan { occasion: :opening, start: 0, end: long_pan }]
  var cues = List<Cue>(), now = long_pan + pull_back + 500
  for index, beat in replay.beats {
    pause = if beat.is_ruinous() { respectful_pause } else { 0 }
    cue = if beat.bows().is_empty() { idle_cue(now) } else { bowing_cue(now, pause) }
    cues.push(cue)
    now = cue.end
    if occasion_after(replay, index) is some(occasion) {
      pans.push(Pan { occasion, start: now, end: now + short_pan })
      now += short_pan
    }
  }

  length = now + result_time + long_pan
  pans.push(Pan { occasion: :closing, start: now + result_time, end: length })
  Schedule { cues, pans, final_whistle: now, length }
}

fn occasion_after(replay: Replay, index: Int) -> Occasion? {
  if index + 1 == replay.beats.size { return none }  // The closing pan is about to come.
  if index + 1 == replay.defeat().beats_played { return :defeat }
  if replay.beats.find_where(beat => beat.is_ruinous()) == index { return :first_casualty }
  none
}

fn bowing_cue(start: Millis, pause: Millis) -> Cue {
  Cue {
    stoop: start,
    contact: start + 550,
    rise: start + 1350,
    advance: start + 1750 + pause,
    end: start + 2450 + pause,
  }
}

// With nobody bowing, there is only the line to watch.
fn idle_cue(start: Millis) -> Cue {
  Cue {
    stoop: start,
    contact: start + 100,
    rise: start + 200,
    advance: start + 300,
    end: start + 1000,
  }
}
