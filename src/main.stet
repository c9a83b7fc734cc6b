// nightshift [--line PATTERN] [--play TEAM] [--report] [--out FILE] [MOVE...]
import cli
import io
import system
import duel/hall { Line }
import duel/replay { Order, Replay, solver_takes_over }
import duel/solver { Solver }
import ./broadcast/broadcast { broadcast }
import ./dialog/arguments { Given }
import ./dialog/dialog { converse }
import ./notation
import ./report { report }
import ./session { Players, Session }

// Under perfect play this one stays open until late, and has a nod that takes five beats to land.
const default_line = "SSSSS.SSSS.SSSSSSS.S"

// Plays a duel of compulsory politeness between welding robots, and writes it as an animated SVG.
//
// A MOVE is 3-4, in which arm 3 bows to arm 4, or best, which leaves that turn to the solver.
// Amber has the odd arms and goes first. When the moves run out, the solver plays both teams.
//
// With --play, you take over when the moves run out. On your turn, type a MOVE, hint, undo, resign
// or quit. You can't resign while the solver's verdict favors you.
data Options {
  moves: List<Text>,
  line: Text = default_line,  // the line from its front: S for a sedan, a period for a gap
  play: Players?,  // play these teams yourself, on standard input
  report: Bool,  // write the beats and the solver's verdicts as text, instead of the SVG
  out: cli.File?,  // save to FILE instead of printing
}

Options is cli.Cli {
  moves as "MOVE", line as "-l --line PATTERN", play as "--play TEAM", out as "-o --out FILE"
}

type BadInput { message: Text }

// Plays the moves on the command line, and lets the solver finish. With --play, the person then
// takes over where those moves end.
fn play_listed_moves(options: Options, edit solver: Solver) -> Replay {
  // The match is played on the line that was given, by all of the moves that were given.
  claim before Replay.play_with(_, line, orders) {
    line == Line.parse(options.line)
      and orders.size == options.moves.size
      and every index in 0..orders.size {
        notation.parse_order(options.moves[index]) == orders[index]
      }
  }

  claim if succeeds { Replay.play_with returned result }
  claim if succeeds { solver_takes_over(result, options.moves.size) }

  // The command refuses nothing that the notation and the rules accept.
  claim if fails {
    Line.parse failed _ or notation.parse_order returned none or Replay.play_with failed _
  }

  line = Line.parse(options.line) catch e { fail BadInput { message: "--line: {e.message}" } }
  var orders = List<Order>()
  for word in options.moves {
    order = notation.parse_order(word)
      else fail BadInput { message: "move {orders.size + 1} ({word}): {notation.expected_order}" }

    orders.push(order)
  }

  Replay.play_with(edit solver, line, orders) catch e {
    fail BadInput {
      message: "move {e.number} ({options.moves[e.number - 1]}): {e.refusal.message}",
    }
  }
}

// Fails if the name is a folder, its folder doesn't exist, or it can't be looked up. This never
// opens the file itself, which may be a pipe. Any other trouble is left for the save to report.
fn check_destination(path: Path) {
  if io.stat(path) is some(stat) {
    if stat.kind == :folder { fail io.error(path, :is_folder) }
    return
  }

  if path.display().ends_with("/") { fail io.error(path, :missing) }

  // The limits don't cover the folder, so `io.stat` would be denied it.
  if FileInfo.open_parent(path, :read) is :failed(reason) and reason is :missing | :not_folder {
    fail io.error(path, reason)
  }
}

fn main() -> u8 {
  // Nothing is written unless the line and every move were accepted.
  claim before io.save_or_print(_, _) { play_listed_moves returned _ }
  claim before converse(_, _, _) { play_listed_moves returned _ }

  // Nor is a match saved that the person left unfinished.
  claim before io.save_or_print(_, _) { not converse returned none and converse never failed }
  claim never uses files except [io.save_or_print, io.stat, FileInfo.open_parent]

  options = cli.read<Options>("nightshift") catch e { return cli.report(e) }
  var solver = Solver.new()
  var replay = play_listed_moves(options, edit solver) catch e {
    return io.report(2, "nightshift: {system.unquoted_line(e.message)}")
  }

  if options.play is some(players) {
    if options.out is some(out) {
      check_destination(out.path()) catch e { return io.report(1, "nightshift: {e}") }
    }

    session = Session.new(players, replay, listed: options.moves.size)
    given = Given { pattern: options.line, is_report: options.report, out: options.out }
    finished = converse(session, edit solver, given) catch e {
      return io.report(1, "nightshift: {e}")
    }

    replay = finished else return 3
    if options.out is none { return 0 }
  }

  output = if options.report { report(replay) } else { broadcast(replay) }
  io.save_or_print(options.out?.path(), add => add(output)) catch e {
    return io.report(1, "nightshift: {e}")
  }

  0
}
