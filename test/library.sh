#!/bin/sh
# Adds the library to a new project, as its users would, and plays a match there.
set -eu

sh "$(dirname "$0")/new_client.sh" <<'END'
import night/duel { Bow, Game, Line, Replay, Solver }

fn main() {
  line = Line.parse("SSSS.SS.S")
  var game = Game.new(line), solver = Solver.new()
  game.play(:bow(Bow { station: 6, side: :right }))
  while solver.best_moves(game.position).first() is some(move) { game.play(move) }
  verdict = solver.verdict(game)
  defeat = Replay.play(line, []).defeat()
  Console.print("{verdict.favorite.title} by {verdict.margin}")
  Console.print("{defeat.loser.title} lost on beat {defeat.beats_played}")
}
END

cd client
stet run src/main.stet > played
printf 'Amber by 3\nCobalt lost on beat 5\n' | diff - played
