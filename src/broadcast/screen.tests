// These tests watch a broadcast, and compare what is on the screen with the match at each moment of
// each beat. They find things by where they are and how they look, and take no place or color from
// the code that draws them.
import duel/game { Game }
import duel/hall { Bow, Line, Side, Station, Team, arm_count, max_line_length, team_at }
import duel/position { Position }
import duel/replay { Beat, Replay }
import duel/samples { ShortLine, right }
import /src/matches { LineLength, blundering, blundering_after_gaps, blundering_on }
import /src/report { result_text }
import ./broadcast { broadcast }
import ./schedule { Cue, Schedule }
import ./viewer { Shape, Viewer }

test "the screen tells the truth about a blundering match" (length: LineLength, seed: u32) {
  set_time_limit(120s)
  watch(blundering(length, seed))
}

test "the screen tells the truth about a line that begins with dozens of gaps" (
  sedans: ShortLine,
  seed: u32,
) {
  set_time_limit(120s)
  watch(blundering_after_gaps(sedans, seed))
}

test "the screen tells the truth about the solver's play on any short line" (sedans: ShortLine) {
  watch(Replay.play(Line { sedans: u64(sedans) }, []))
}

test "the screen tells the truth about the solver's play" {
  watch(Replay.play(Line.parse(each("S", "SS.S", ".....S", "SSSSS.SSSS.SSSSSSS.S")), []))
}

test "the screen tells the truth about a match that is busy to the end of the longest line" {
  set_time_limit(120s)
  replay = blundering_on("S".repeat(64), 1)
  expect replay.beats.size >= 64 and not replay.beats[63].bows().is_empty()
  watch(replay)
}

test "a bow to the wall leaves its mark on the sedan, and not behind it" {
  // Arm 9 bows to arm 10, which welds the sixth sedan as it bows to the wall.
  replay = Replay.play(Line.parse("SSSSSS"), [:bow(right(8))])
  frame = Viewer(broadcast(replay)).frame(Schedule.of(replay).cues[1].rise)
  mark = only(marks_in(frame, :cobalt).filter(mark => bay_under(mark.x) == 4))
  sedan = only(all_of(frame, "#sedan").filter(sedan => bay_under(sedan.x) == 4))
  expect mark.x - sedan.x < 99  // That is where its tail ends.
}

type Frame = List<Shape>

// The frames of one beat. `stooping` is the last before the torches land, and `leaving` the last of
// the beat. The arrows set off in `departure`, and have landed in `arrival`.
data Frames {
  stoop: Frame,
  stooping: Frame,
  contact: Frame,
  rise: Frame,
  departure: Frame,
  advance: Frame,
  arrival: Frame,
  leaving: Frame,
}

fn watch(replay: Replay) {
  viewer = Viewer(broadcast(replay))
  schedule = Schedule.of(replay)
  var game = replay.opening
  for index, beat in replay.beats {
    cue = schedule.cues[index]
    frames = Frames {
      stoop: viewer.frame(cue.stoop),
      stooping: viewer.frame(cue.contact - 1),
      contact: viewer.frame(cue.contact),
      rise: viewer.frame(cue.rise),
      departure: viewer.frame(cue.rise + 1),
      advance: viewer.frame(cue.advance),
      arrival: viewer.frame(cue.end - 300),
      leaving: viewer.frame(cue.end - 1),
    }

    check_floor_shot(frames)
    check_sedans(frames, replay.opening.position.line, index)
    check_arms(frames, beat)
    check_flashes(frames, beat)
    check_weld_marks(frames, beat)
    check_arrows(frames, beat)
    check_score_bar(frames, game, beat.after)
    check_commentary(frames, replay, index)
    check_notice(frames, replay, index)
    game = beat.after
  }

  check_first_and_last_words(viewer, replay, schedule)
  check_camera(viewer, replay, schedule)

  // No sedan or arrow is drawn besides those that were seen.
  bows = replay.beats.flat_map(beat => beat.bows())
  expect viewer.uses_of("#sedan") == replay.opening.position.line.sedan_count()
  expect viewer.uses_of("#debt") == bows.count(bow => has_recipient(bow))

  expect arrows_in(viewer.frame(schedule.final_whistle)).is_empty()
  for time in [schedule.final_whistle, schedule.length - 1] {
    frame = viewer.frame(time)
    check_panels(frame, game)
    check_meter(frame, game)
    check_sedans_left(frame, game)
  }
}

// The floor markings and the belt, as art.svg has them.
const first_marking = 90
const bay_width = 220
const belt_y = 462
const roof_y = 380

table paint(team: Team) -> Str {
  :amber  => "#ffb13b"
  :cobalt => "#5b9dff"
}

fn bay_under(x: Int) -> Int { (x - first_marking).floor_div(bay_width) }

fn all_of(frame: [Shape], kind: Str) -> List<Shape> { frame.filter(shape => shape.kind == kind) }

fn are_solid(shapes: [Shape]) -> Bool { shapes.all(shape => shape.opacity == 1) }

fn only<T: Copy>(items: [T]) -> T {
  expect items.size == 1
  items[0]
}

// Returns each sedan's slot, which is negative once it has left the hall. It has to stand in the
// middle of that slot.
fn slots_in(frame: [Shape]) -> List<Int> {
  all_of(frame, "#sedan").map(sedan => {
    slot = bay_under(sedan.x)
    expect (sedan.x, sedan.y) == (first_marking + slot * bay_width + bay_width / 2, belt_y)
    slot
  })
}

// The line keeps all of its sedans, and moves one bay at the end of each beat.
fn check_sedans(frames: Frames, line: Line, beats_played: Int) {
  slots = List.filled_by(max_line_length, slot => slot).filter(slot => line.has_sedan(slot))
  for frame in [frames.stoop, frames.contact, frames.rise, frames.advance] {
    expect slots_in(frame) == slots.map(slot => slot - beats_played)
  }

  expect slots_in(frames.leaving) == slots.map(slot => slot - beats_played - 1)
}

type Pose = upright | bowing(Side) | face_down

data DrawnArm { foot: (Int, Int), head: (Int, Int), is_painted: Bool }

// Finds the arm that stands on the plinth with this station's number.
fn arm_in(frame: [Shape], station: Station) -> DrawnArm {
  number = "{station + 1}"
  label = only(frame.filter(shape => shape.words == number and 300 < shape.y < 600))
  expect bay_under(label.x) == station / 2 and label.color == paint(team_at(station))
  strokes = frame.filter(shape => shape.points.first()?.0 == label.x)
  front = strokes.last() else panic("arm {number} isn't drawn")
  DrawnArm {
    foot: front.points[0],
    head: front.points[front.points.size - 1],
    is_painted: front.color == label.color,
  }
}

fn DrawnArm.side_of(self, x: Int) -> Side {
  if x < @foot.0 { :left } else { :right }
}

fn DrawnArm.pose(self) -> Pose {
  if roof_y <= @head.1 <= belt_y { return :bowing(@side_of(@head.0)) }
  height = @foot.1 - @head.1
  expect height > 120 or 0 < height < 40
  if height > 120 { :upright } else { :face_down }
}

fn at_rest(position: Position, station: Station) -> Pose {
  if position.arms[station].is_locked { :face_down } else { :upright }
}

fn sides_of(beat: Beat, station: Station) -> List<Side> {
  beat.bows().filter(bow => bow.station == station).map(bow => bow.side)
}

// An arm that makes two bows shows one as the torches land, and the other as they lift.
fn check_arms(frames: Frames, beat: Beat) {
  for station in 0..arm_count {
    (before, after) = (at_rest(beat.before, station), at_rest(beat.after.position, station))
    bows = sides_of(beat, station).map(side => Pose.bowing(side))
    (landing, lifting) = (arm_in(frames.contact, station), arm_in(frames.rise, station))
    expect arm_in(frames.stoop, station).pose() == before
    expect landing.pose() == (bows.first() else before)
    expect lifting.pose() == (bows.last() else before)
    expect arm_in(frames.advance, station).pose() == after
    expect arm_in(frames.leaving, station).pose() == after
    expect bows.is_empty() or [landing, lifting].all(arm => bay_under(arm.head.0) == station / 2)
    expect landing.is_painted == (before == :upright) and lifting.is_painted == (after == :upright)
  }

  // The arms are staggered in the order of their numbers, so a bow faces its recipient.
  expect List.filled_by(arm_count, station => arm_in(frames.stoop, station).foot.0).is_sorted()
}

// Returns the bows whose torches are at these shapes, from the left end of the hall to the right.
fn bows_at(frame: [Shape], shapes: [Shape]) -> List<Bow> {
  var bows = List<Bow>()
  for station in 0..arm_count {
    arm = arm_in(frame, station)
    for shape in shapes {
      if (shape.x - arm.head.0).abs() <= 15 and (shape.y - arm.head.1).abs() <= 35 {
        bows.push(Bow { station, side: arm.side_of(shape.x) })
      }
    }
  }

  expect bows.size == shapes.size
  bows
}

// Finds each shower by the glow at its middle.
fn sparks_in(frame: [Shape]) -> List<Shape> {
  all_of(frame, "circle").filter(glow => glow.color.ends_with("arc-glow)"))
}

// Sparks fly from each torch that is on a sedan, and a warning glows at each that isn't.
fn check_flashes(frames: Frames, beat: Beat) {
  for frame in [frames.contact, frames.rise] {
    var welding = List<Bow>(), missing = List<Bow>()
    for station in 0..arm_count {
      :bowing(side) = arm_in(frame, station).pose() else continue
      edit bows = if beat.before.line.has_sedan(station / 2) { welding } else { missing }
      bows.push(Bow { station, side })
    }

    expect bows_at(frame, sparks_in(frame)) == welding and are_solid(sparks_in(frame))
    expect bows_at(frame, all_of(frame, "#fault")) == missing
  }

  for frame in [frames.stoop, frames.stooping, frames.advance, frames.leaving] {
    expect sparks_in(frame).is_empty() and all_of(frame, "#fault").is_empty()
  }
}

fn marks_in(frame: [Shape], team: Team) -> List<Shape> {
  all_of(frame, "circle").filter(mark => mark.color == paint(team) and roof_y <= mark.y <= belt_y)
}

// Whether all of a mark is on a sedan's side. From art.svg: that is so if the mark's middle is in
// this part of the shell, which leaves room for its radius.
fn is_on_bodywork(mark: Shape, sedan: Shape) -> Bool {
  -88 <= mark.x - sedan.x <= 95 and -44 <= mark.y - sedan.y <= -21
}

// Each weld leaves a mark in its team's color on the sedan that took it, which carries it away.
fn check_weld_marks(frames: Frames, beat: Beat) {
  welds = beat.bows().filter(bow => beat.before.line.has_sedan(bow.station / 2))
  sedans = all_of(frames.rise, "#sedan")
  for team in Team.all {
    (earlier, marks) = (marks_in(frames.stooping, team), marks_in(frames.rise, team))
    expect marks.size == beat.after.welds(team)
    expect marks.all(mark => sedans.any(sedan => is_on_bodywork(mark, sedan)))
    expect marks[earlier.size..].map(mark => bay_under(mark.x))
      == welds.filter(bow => team_at(bow.station) == team).map(bow => bow.station / 2)
    expect marks_in(frames.leaving, team).map(mark => bay_under(mark.x))
      == marks.map(mark => bay_under(mark.x) - 1)
  }
}

fn side_of(arrow: Shape) -> Side {
  if arrow.scale < 0 { :left } else { :right }
}

// Returns the bows that the arrows ask for: each of the arm that it hangs over, the way it points.
fn arrows_in(frame: [Shape]) -> Set<Bow> {
  arrows = all_of(frame, "#debt")
  var bows = Set<Bow>()
  for station in 0..arm_count {
    (x, y) = arm_in(frame, station).foot
    for arrow in arrows {
      if (arrow.x - x).abs() <= 20 and 150 < y - arrow.y < 250 {
        bows.add(Bow { station, side: side_of(arrow) })
      }
    }
  }

  expect bows.size == arrows.size
  bows
}

fn has_recipient(bow: Bow) -> Bool { 0 <= bow.station + bow.side.step < arm_count }

// An arrow flies from each bow to its recipient, and hangs there just while a bow is owed.
fn check_arrows(frames: Frames, beat: Beat) {
  owed = beat.bows().filter(bow => beat.move != :bow(bow))
  expect arrows_in(frames.stoop) == Set.of(owed)
  expect arrows_in(frames.contact).is_empty()

  passed = beat.bows().filter(bow => has_recipient(bow))
  leaving = all_of(frames.departure, "#debt")
  expect leaving.map(arrow => side_of(arrow)) == passed.map(bow => bow.side)
  for index, arrow in leaving {
    expect (arrow.x - arm_in(frames.rise, passed[index].station).foot.0).abs() <= 40
    expect roof_y <= arrow.y <= belt_y
  }

  expect arrows_in(frames.arrival)
    == Set.of(passed.map(bow => Bow { ..bow, station: bow.station + bow.side.step }))
}

// The camera can bring parts of the hall behind the bar, but the bar is drawn over them.
fn bar_in(frame: [Shape]) -> List<Shape> {
  panel =
    frame.find_last_where(shape => shape.kind == "rect" and shape.y < 20 and shape.width > 900)
  frame[(panel else panic("there is no score bar")) + 1..].filter(shape => shape.y < 80)
}

// Each team's half of the bar has its name, its welds, and a lit lamp for each arm that stands.
fn check_panels(frame: [Shape], game: Game) {
  for team in Team.all {
    panel = bar_in(frame).filter(shape => shape.color == paint(team) and shape.kind != "rect")
    expect panel.all(shape => (shape.x < 640) == (team == :amber))
    expect are_solid(all_of(panel, "text"))
    expect all_of(panel, "text").map(text => text.words)
      == [team.title.upper_ascii(), "{game.welds(team)}"]

    sockets = all_of(bar_in(frame), "circle")
      .filter(socket => socket.color != paint(team) and (socket.x < 640) == (team == :amber))
      .sorted_by(socket => socket.x)
    expect sockets.map(socket => all_of(panel, "circle").any(lamp => lamp.x == socket.x))
      == List.filled_by(5, bay => not game.position.arms[2 * bay + Int(team)].is_locked)
  }
}

// Amber's part covers the left of Cobalt's, and is its share of the welds to within a pixel.
fn check_meter(frame: [Shape], game: Game) {
  [whole, part] = all_of(bar_in(frame), "rect") else panic("the meter has two parts")
  expect whole.color == paint(:cobalt) and part.color == paint(:amber)
  expect (part.x, part.y) == (whole.x, whole.y)
  total = game.amber_welds + game.cobalt_welds
  if total == 0 {
    expect 2 * part.width == whole.width
  } else {
    expect (part.width * total - whole.width * game.amber_welds).abs() < total
  }
}

fn check_sedans_left(frame: [Shape], game: Game) {
  count = game.position.line.sedans.count_ones()
  expect only(bar_in(frame).filter(shape => shape.words.ends_with(" LEFT"))).words
    == if count == 1 { "1 SEDAN LEFT" } else { "{count} SEDANS LEFT" }
}

// The score and the lamps change as the torches land, and the meter has caught up when they lift.
// A sedan counts until the line has carried it out.
fn check_score_bar(frames: Frames, before: Game, after: Game) {
  for frame in [frames.stoop, frames.stooping] {
    check_panels(frame, before)
    check_meter(frame, before)
  }

  for frame in [frames.contact, frames.leaving] { check_panels(frame, after) }
  for frame in [frames.rise, frames.leaving] { check_meter(frame, after) }
  for frame in [frames.stoop, frames.leaving] { check_sedans_left(frame, before) }
}

// The commentary is on the upper line of the captions, and the notice of defeat on the lower.
fn captions_between(frame: [Shape], top: Int, bottom: Int) -> List<Shape> {
  shade = frame.find_last_where(shape => shape.kind == "rect" and shape.y == 600)
  all_of(frame[(shade else panic("there are no captions"))..], "text")
    .filter(text => top <= text.y < bottom)
}

fn remarks_in(frame: [Shape]) -> List<Text> {
  captions_between(frame, 600, 670).map(text => text.words)
}

// A remark fades in and out, but the notice doesn't.
fn notices_in(frame: [Shape]) -> List<Text> {
  notices = captions_between(frame, 670, 720)
  expect are_solid(notices)
  notices.map(text => text.words)
}

// Names the team that lost in the end, from when the solver finds that it can't win.
fn notices_due(replay: Replay, beats_played: Int) -> List<Text> {
  verdict = if beats_played == 0 {
    replay.opening_verdict
  } else {
    replay.beats[beats_played - 1].verdict
  }

  winner = replay.ending().winner() else panic("the match is over")
  if verdict.doomed is none { [] } else { ["{winner.opponent().title} has lost."] }
}

fn check_notice(frames: Frames, replay: Replay, index: Int) {
  for frame in [frames.stoop, frames.stooping] {
    expect notices_in(frame) == notices_due(replay, index)
  }

  for frame in [frames.contact, frames.leaving] {
    expect notices_in(frame) == notices_due(replay, index + 1)
  }
}

fn check_first_and_last_words(viewer: Viewer, replay: Replay, schedule: Schedule) {
  expect notices_in(viewer.frame(0)) == notices_due(replay, 0)
  expect only(notices_in(viewer.frame(schedule.length - 1)))
    == only(notices_due(replay, replay.beats.size))
  expect remarks_in(viewer.frame(schedule.final_whistle + 1000)) == [result_text(replay.ending())]
}

fn name_of(station: Station) -> Text { "{team_at(station).title} {station + 1}" }

// Lists the ways to blame a ruin on this beat: one for each earlier nod that has just locked an
// arm.
fn true_ruins(replay: Replay, index: Int) -> List<Text> {
  ages = [
    "one beat", "two beats", "three beats", "four beats", "five beats", "six beats", "seven beats",
    "eight beats", "nine beats",
  ]
  var ruins = List<Text>()
  for age in 0..=min(index, ages.size) {
    :bow(nod) = replay.beats[index - age].move else continue
    victim = Station.of(nod.station + age * nod.side.step) else continue
    is_unbroken = List.filled_by(age + 1, step => step).all(step => {
      replay.beats[index - age + step].bows()
        .has(Bow { ..nod, station: nod.station + step * nod.side.step })
    })

    if not (is_unbroken and replay.beats[index].locks(victim)) { continue }
    ruins.push(
      if age == 0 {
        "{name_of(victim)} bows over nothing, of its own accord, and stays there."
      } else {
        "{name_of(nod.station)} nodded {ages[age - 1]} ago. {name_of(victim)} is now face down."
      }
    )
  }

  ruins
}

fn check_commentary(frames: Frames, replay: Replay, index: Int) {
  beat = replay.beats[index]
  remark = only(remarks_in(frames.rise))
  team = beat.before.turn
  lost = beat.before.standing(team) - beat.after.position.standing(team)
  if lost > 0 {
    // The longest ripple is the one that is told, and not before the torches land.
    expect remarks_in(frames.stooping).is_empty()
    ruin = true_ruins(replay, index).last() else panic("every lock has a cause")
    expect remark == ruin + if lost > 1 { " It has company." } else { "" }
  } else if beat.move is :bow(bow) {
    recipient = bow.station + bow.side.step
    debts = beat.bows().size - 1
    ending = if beat.before.arms[recipient].is_locked {
      ", who is looking at the floor."
    } else if debts == 0 {
      "."
    } else if debts == 1 {
      ", while 1 debt is paid."
    } else {
      ", while {debts} debts are paid."
    }

    expect remark == "{name_of(bow.station)} bows to {name_of(recipient)}{ending}"
  } else if beat.before.standing(team) == 0 {
    expect remark == "{team.title} has nobody left standing. The line moves on."
  } else {
    expect remark == "{team.title} has no say in this beat. It only pays what it owes."
  }
}

// The camera stays on the floor, at full size, from the start of a beat to its end.
fn check_floor_shot(frames: Frames) {
  for frame in [frames.stoop, frames.contact, frames.leaving] {
    plant = only(all_of(frame, "#plant"))
    expect (plant.x, plant.y, plant.scale) == (0, 0, 1)
  }
}

// Whether the frame is filled by the stands, which reach from 410 above the floor shot to 216 into
// it.
fn is_on_seats(frame: [Shape]) -> Bool {
  stands = only(all_of(frame, "#stands"))
  F64(stands.y) - 410 * stands.scale <= 0 and F64(stands.y) + 216 * stands.scale >= 720
}

// The camera drifts over the seats at the start and the end, and after the first lock and the
// deciding beat. Otherwise one beat follows straight on from another.
fn check_camera(viewer: Viewer, replay: Replay, schedule: Schedule) {
  var pans: List<Int> = [1000, schedule.length - 2000]
  first_lock = replay.beats.find_where(beat => beat.after.position.arms.any(arm => arm.is_locked))
  for index in 0..schedule.cues.size - 1 {
    end = schedule.cues[index].end
    if first_lock == index or replay.defeat().beats_played == index + 1 {
      pans.push(end + 1000)
    } else {
      expect schedule.cues[index + 1].stoop == end
    }
  }

  for time in pans {
    (early, late) = (viewer.frame(time), viewer.frame(time + 1000))
    expect is_on_seats(early) and is_on_seats(late)
    expect only(all_of(early, "#stands")).x != only(all_of(late, "#stands")).x
  }

  // It cuts to them as each pan starts.
  expect schedule.pans.size == pans.size
  for pan in schedule.pans { expect is_on_seats(viewer.frame(pan.start)) }

  expect all_of(viewer.frame(1000), "#title-card").size == 1
  expect all_of(viewer.frame(schedule.cues[0].stoop), "#title-card").is_empty()
}
