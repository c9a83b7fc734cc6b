// When each thing happens in the broadcast.
import /src/duel/replay { Replay }
import ./track { Millis }

// The parts of one beat, in order.
pub data Cue {
  stoop: Millis,
  contact: Millis,  // The torches land. Scores, locks and verdicts all change here.
  rise: Millis,
  advance: Millis,
  end: Millis,
}

// There is a cue for each beat of the replay.
pub data Schedule { cues: List<Cue>, length: Millis }

const lead_in = 1500
const lead_out = 4000

pub fn Schedule.of(replay: Replay) -> Schedule {
  var cues = List<Cue>(), now = lead_in
  for beat in replay.beats {
    cue = if beat.bows().is_empty() { idle_cue(now) } else { bowing_cue(now) }
    cues.push(cue)
    now = cue.end
  }

  Schedule { cues, length: now + lead_out }
}

fn bowing_cue(start: Millis) -> Cue {
  Cue {
    stoop: start,
    contact: start + 550,
    rise: start + 1350,
    advance: start + 1750,
    end: start + 2450,
  }
}

// With nobody bowing, there is only the line to watch.
fn idle_cue(start: Millis) -> Cue {
  Cue {
    stoop: start,
    contact: start + 100,
    rise: start + 200,
    advance: start + 300,
    end: start + 1000,
  }
}
