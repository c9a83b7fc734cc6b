// The rules of The Night Shift Bows Back, and an exact solver.
//
// These are the types that it takes to play a match. The rest are in the modules that they come
// from, as in `import duel/position { Move }`.

pub module

import ./game
import ./hall
import ./replay
import ./solver

pub type Line = hall.Line
pub type Bow = hall.Bow
pub type Game = game.Game
pub type Solver = solver.Solver
pub type Replay = replay.Replay
