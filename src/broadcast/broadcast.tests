// These tests read the finished SVG, as a viewer would.
import random
import duel/game { Game }
import duel/hall { Line }
import duel/replay { Order }
import ./layout { arm_points, bay_width }
import ./track

// Gaps are frequent, so that these matches are quick to solve and have many locks.
type ShortLine = Int where 1 <= it < 1024

fn solved(sedans: Int) -> Replay { Replay.play(Line { sedans: u64(sedans) }, []) }

fn after(svg: Str, mark: Str) -> Str { svg.cut_text(mark).1 else panic("the SVG has no {mark}") }

// The broadcast, without the hash that begins each of its ids.
fn unprefixed(replay: Replay) -> Text {
  svg = broadcast(replay)
  svg.replace(after(svg, " id=\"").cut('-').0 + "-", "")
}

fn list_in(svg: Str, attribute: Str) -> List<Text> {
  after(svg, " {attribute}=\"").cut('"').0.split(';').map(item => "{item}")
}

// Returns the last keyframe that the first animation in `svg` has reached, just after a time.
fn value_at(svg: Str, time: Int) -> Text {
  length = after(svg, " dur=\"").cut('m').0.to_float() else panic("no duration")
  reached = list_in(svg, "keyTimes")
    .count(key => (key.to_float() else panic("no time")) * length <= F64(time) + 0.5)
  list_in(svg, "values")[reached - 1]
}

test "each arm is drawn bowing when it bows, and face down once it's locked" (sedans: ShortLine) {
  replay = solved(sedans)
  svg = unprefixed(replay)
  cues = Schedule.of(replay).cues
  for station in 0..arm_count {
    arm = after(svg, "id=\"arm{station}\"")
    for index, beat in replay.beats {
      for side in hall.Side.all {
        bowing = track.spaced(arm_points(station, :bowing, side))
        is_drawn =
          [cues[index].contact, cues[index].rise].any(time => value_at(arm, time) == bowing)
        expect is_drawn == beat.before.makes(beat.move, hall.Bow { station, side })
      }

      is_down = hall.Side.all.any(
        side => value_at(arm, cues[index].end)
          == track.spaced(arm_points(station, :face_down, side))
      )
      expect is_down == beat.after.position.arms[station].is_locked
    }
  }
}

test "the line has all of its sedans, and moves one bay between bows" (sedans: ShortLine) {
  replay = solved(sedans)
  svg = unprefixed(replay)
  expect svg.count("#sedan") == replay.opening.position.line.sedan_count()
  for index, cue in Schedule.of(replay).cues {
    expect value_at(after(svg, "id=\"line\""), cue.contact) == "{-bay_width * index} 0"
  }
}

test "sparks fly for each weld, and for nothing else" (sedans: ShortLine) {
  replay = solved(sedans)
  svg = unprefixed(replay)
  for index, cue in Schedule.of(replay).cues {
    var showers = 0
    for station in 0..arm_count {
      for side in 0..2 {
        sparks = after(svg, "id=\"sparks{station}-{side}\"")
        if [cue.contact, cue.rise].any(time => value_at(sparks, time) == "1") { showers += 1 }
      }
    }

    expect showers == replay.beats[index].before.welds(replay.beats[index].move)
  }
}

test "an arrow passes from each bow to its recipient" {
  // The one bow on this line travels the length of the hall, and its last goes to the wall.
  expect unprefixed(solved(1)).count("#debt") == arm_count - 1
}

// Returns the words of each timed text in `svg` that can be seen at a time.
fn texts_at(svg: Str, time: Int) -> List<Text> {
  groups = svg.split_text("<g opacity=\"0\">").list()
  groups[1..]
    .filter(group => value_at(group, time) == "1" and group.cut_text("</g>").0.contains("<text"))
    .map(group => "{after(after(group, "<text"), ">").cut('<').0}")
}

test "the score bar shows the score, from the moment the torches land" (sedans: ShortLine) {
  replay = solved(sedans)
  svg = unprefixed(replay)
  for team in Team.all {
    digits = after(svg, "id=\"score{Int(team)}\"").cut('\n').0
    var score = 0
    for index, cue in Schedule.of(replay).cues {
      expect texts_at(digits, cue.contact - 10) == ["{score}"]
      score = replay.beats[index].after.welds(team)
      expect texts_at(digits, cue.contact) == ["{score}"]
    }
  }
}

test "the caption names the loser the moment that it's doomed, and not before" (sedans: ShortLine) {
  replay = solved(sedans)
  notice = after(unprefixed(replay), "id=\"defeat\"").cut('\n').0
  var doomed = replay.opening_verdict.doomed
  for index, cue in Schedule.of(replay).cues {
    expect texts_at(notice, cue.contact - 10).first()
      == doomed.map(team => "{team.title} has lost.")
    doomed = replay.beats[index].verdict.doomed
    expect texts_at(notice, cue.contact).first() == doomed.map(team => "{team.title} has lost.")
  }
}

test "the camera visits the seats, and is on the floor for every bow" (sedans: ShortLine) {
  replay = solved(sedans)
  svg = unprefixed(replay)
  (zoom, offset) = (after(svg, "id=\"zoom\""), after(svg, "id=\"offset\""))
  schedule = Schedule.of(replay)
  for cue in schedule.cues {
    for time in [cue.stoop, cue.contact, cue.end - 10] {
      expect value_at(zoom, time) == "100" and value_at(offset, time) == "0 0"
    }
  }

  expect schedule.pans.size >= 2
  for pan in schedule.pans { expect value_at(offset, pan.start) != "0 0" }
}

test "a blundering match on any line is broadcast, and its loser is named" (
  sedans: ShortLine,
  seed: u32,
) {
  // Shifting the pattern puts up to 54 gaps before the first sedan.
  var rng = random.new(seed), orders = List<Order>()
  line = Line { sedans: u64(sedans) << rng.below(55) }
  var game = Game.new(line)
  while rng.choice(game.position.moves()) is some(move) {
    game.play(move)
    if move is :bow(bow) { orders.push(:bow(bow)) }
  }

  replay = Replay.play(line, orders)
  winner = game.winner() else panic("the match is over")
  expect replay.ending() == game
  expect broadcast(replay).contains(">{winner.opponent().title} has lost.<")
}
