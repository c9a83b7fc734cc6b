// When each thing happens in the broadcast.
import /src/duel/replay { Replay }
import ./track { Millis }

// The parts of one beat, in order.
pub data Cue {
  stoop: Millis,
  contact: Millis,  // The torches land. Scores, locks and verdicts all change here.
  rise: Millis,
  advance: Millis,
  end: Millis,
}

// There is a cue for each beat of the replay.
pub data Schedule { cues: List<Cue>, final_whistle: Millis, length: Millis }

const lead_in = 1500
const lead_out = 4000
const respectful_pause = 800  // An arm takes this much longer to sink than to rise.

pub fn Schedule.of(replay: Replay) -> Schedule {
  var cues = List<Cue>(), now = lead_in
  for beat in replay.beats {
    is_ruinous = beat.bows().any(bow => beat.locks(bow.station))
    pause = if is_ruinous { respectful_pause } else { 0 }
    cue = if beat.bows().is_empty() { idle_cue(now) } else { bowing_cue(now, pause) }
    cues.push(cue)
    now = cue.end
  }

  Schedule { cues, final_whistle: now, length: now + lead_out }
}

fn bowing_cue(start: Millis, pause: Millis) -> Cue {
  Cue {
    stoop: start,
    contact: start + 550,
    rise: start + 1350,
    advance: start + 1750 + pause,
    end: start + 2450 + pause,
  }
}

// With nobody bowing, there is only the line to watch.
fn idle_cue(start: Millis) -> Cue {
  Cue {
    stoop: start,
    contact: start + 100,
    rise: start + 200,
    advance: start + 300,
    end: start + 1000,
  }
}
