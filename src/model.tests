// A plain model of --play, as README.md and NOTES.md describe it, and a person who types at random.
// It goes a beat at a time, and shares only the library and the report's rows with the real thing.
import random
import duel/game { Game }
import duel/hall { Bow, Line, Team }
import duel/position { Move }
import duel/replay { Beat, solver_move }
import duel/solver { Solver, Verdict }
import ./report { beat_row, result_text, verdict_text }

pub type Model {
  pattern: Text,
  players: Text,
  options: Text = "",  // What follows the team in the arguments, with a space before each word.
  solver: Solver,
  beats: List<Beat> = [],
  typed: List<Int> = [],  // How many beats came before each typed move that stands.
  pub readonly arguments: Text = "",
  pub readonly input: Text = "",
  pub readonly output: Text = "",
  pub readonly refusals: Int = 0,
  pub readonly resigner: Team? = none,
}

// Lists up to three moves, and then types up to `lines` lines, or fewer if the match ends.
pub fn play_at_random(
  pattern: Str,
  players: Str,
  lines: Int,
  seed: u32,
  options: Str = "",
) -> Model {
  var model = Model { pattern, players, options, solver: Solver.new() }, rng = random.new(seed)
  model.start(edit rng)
  for _ in 0..lines {
    if not model.is_over() { model.type_line(edit rng) }
  }

  model.finish()
  model
}

// Types at random too, but tries to resign every few lines, until the match ends one way or
// another.
pub fn resign_at_random(pattern: Str, players: Str, seed: u32) -> Model {
  var model = Model { pattern, players, solver: Solver.new() }, rng = random.new(seed)
  model.start(edit rng)
  while not model.is_over() {
    if rng.below(5) == 0 { model.type_resign() } else { model.type_line(edit rng) }
  }

  model.finish()
  model
}

fn Model.game(self, played: Int) -> Game {
  if played == 0 { Game.new(Line.parse(@pattern)) } else { @beats[played - 1].after }
}

fn Model.now(self) -> Game { @game(@beats.size) }

pub fn Model.is_over(self) -> Bool { @now().position.is_over() }

fn Model.verdict(edit self, played: Int) -> Verdict { @solver.verdict(@game(played)) }

fn Model.best(edit self, played: Int) -> Move { solver_move(edit @solver, @game(played).position) }

fn Model.beat(edit self, played: Int, move: Move) -> Beat {
  var after = @game(played)
  after.play(move)
  Beat { before: @game(played).position, move, after, verdict: @solver.verdict(after) }
}

fn Model.print(edit self, line: Str) { @output.add("{line}\n") }

fn word(move: Move) -> Text {
  :bow(bow) = move else panic("a wait is never written")
  "{bow.station + 1}-{if bow.side == :left { bow.station } else { bow.station + 2 }}"
}

// Mostly a bow over a sedan, so that arms last until late in the match.
fn Model.any_move(self, edit rng: random.Rng) -> Move {
  position = @now().position
  moves = position.moves()
  safe = moves.filter(move => move is :bow(bow) and position.is_over_sedan(bow.station))
  if safe.is_empty() or rng.below(8) == 0 { return moves[rng.below(moves.size)] }
  safe[rng.below(safe.size)]
}

fn Model.start(edit self, edit rng: random.Rng) {
  @arguments = "--line {@pattern} --play {@players}{@options}"
  verdict = @verdict(0)
  @print("beat  bays   move          score    solver                 owed bows")
  @print("   0                       0-0      {verdict_text(verdict)}")
  if verdict.doomed is some(team) { @print("{team.title}'s defeat is now certain.") }
  for _ in 0..rng.below(4) {
    if @is_over() { break }
    is_best = rng.below(3) == 0
    move = if is_best { @best(@beats.size) } else { @any_move(edit rng) }
    @arguments.add(if is_best { " best" } else { " {word(move)}" })
    @play(move)
  }

  @go_on()
}

// Plays a move, and the waits that follow it.
fn Model.play(edit self, move: Move) {
  was_open = @verdict(@beats.size).doomed is none
  beat = @beat(@beats.size, move)
  @beats.push(beat)
  @output.add(beat_row(@beats.size, beat))
  if was_open and beat.verdict.doomed is some(team) {
    @print("{team.title}'s defeat is now certain.")
  }

  if @now().position.allows(:wait) { @play(:wait) }
}

fn Model.go_on(edit self) {
  while not @is_over() and @players != "both" and @players != @now().position.turn.name {
    @play(@best(@beats.size))
  }

  if not @is_over() { @output.add("\n{@position_text()}") }
}

pub fn Model.position_text(self) -> Text {
  game = @now()
  var rows: List<Text> = ["", ""]
  for station, arm in game.position.arms {
    mark = match (arm.is_locked, arm.owes_left, arm.owes_right) {
      (true, _, _) => "x"
      (_, true, true) => "<>"
      (_, true, _) => "<"
      (_, _, true) => ">"
      else => ""
    }

    rows[station % 2] = rows[station % 2].pad_end(station / 2 * 5) + " {station + 1}{mark}"
  }

  slots = (@pattern + ".".repeat(80))[@beats.size..]
  bays = List.filled_by(5, bay => "[{slots[bay..bay + 1]}]").join("  ")
  to_come = if slots.find_last('S') is some(last) and last >= 5 {
    "  {slots[5..last + 1]}"
  } else {
    ""
  }

  offers = game.position.moves().map(move => word(move)).join(" ")
  "Beat {@beats.size + 1}. Amber {game.amber_welds}, Cobalt {game.cobalt_welds}.\n"
    + "{rows[0]}\n{bays}{to_come}\n{rows[1]}\n{game.position.turn.title} may bow: {offers}\n"
}

fn Model.type_line(edit self, edit rng: random.Rng) {
  match rng.below(10) {
    0 => @type_hint()
    1 | 2 => @type_undo()
    3 => {
      move = Move.bow(Bow { station: rng.below(9), side: :right })
      @type_move(word(move), move)
    }
    4 | 5 => @type_move("best", @best(@beats.size))
    else => {
      move = @any_move(edit rng)
      @type_move(word(move), move)
    }
  }
}

fn Model.type_move(edit self, text: Str, move: Move) {
  @input.add("{text}\n")
  if not @now().position.allows(move) {
    @refusals += 1
    return
  }

  @typed.push(@beats.size)
  @play(move)
  @go_on()
}

fn Model.type_undo(edit self) {
  @input.add("undo\n")
  if @typed.pop() is some(played) {
    @beats.truncate(played)
    @go_on()
  } else {
    @refusals += 1
  }
}

fn Model.type_resign(edit self) {
  @input.add("resign\n")
  team = @now().position.turn
  if @verdict(@beats.size).favorite == team {
    @refusals += 1
    return
  }

  @resigner = team
  @print("{team.title} resigns.")
  while not @is_over() { @play(@best(@beats.size)) }
}

fn Model.type_hint(edit self) {
  @input.add("hint\n")
  for move in @now().position.moves() {
    mark = if move == @best(@beats.size) { " (best)" } else { "" }
    @print("{word(move)}: {verdict_text(@beat(@beats.size, move).verdict)}{mark}")
  }
}

// The arguments that are printed last.
pub fn Model.last_arguments(self) -> Text {
  bows = @beats.filter(beat => beat.move != :wait).map(beat => " {word(beat.move)}").join("")
  if @is_over() { return "--line {@pattern}{bows}" }
  "--line {@pattern} --play {@players}{@options}{bows}"
}

fn Model.finish(edit self) {
  winner = @now().winner() else return @print("Resume with: {@last_arguments()}")
  var certain = 0, is_faultless = true
  while @verdict(certain).doomed is none { certain += 1 }
  @print("\n{result_text(@now())}")
  @print("{winner.opponent().title}'s defeat was certain after beat {certain}.")
  for index in 0..@beats.size {
    verdict = verdict_text(@verdict(index + 1))
    if verdict == verdict_text(@verdict(index)) { continue }
    best = @beat(index, @best(index))
    @output.add("Mistake on beat {index + 1}: {word(@beats[index].move)} ({verdict}). ")
    @print("Best was {word(best.move)} ({verdict_text(best.verdict)}).")
    is_faultless = false
  }

  if is_faultless { @print("No mistakes.") }
  @print("Replay with: {@last_arguments()}")
}
