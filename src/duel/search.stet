// An exhaustive search of the rest of a match, which remembers the positions that it has valued.
//
// A *lead* is how far Amber is ahead, as one number. A weld outweighs any difference in arms
// standing, so Amber wins a match exactly if its final lead is above zero.
import ./hall { Line, Team, arm_count }
import ./position { Move, Position }

pub const weld_worth = 2 * arm_count

// What the two teams are trying to do.
pub type Style = rivals | both_for(Team)

pub fn Style.raises_lead(self, team: Team) -> Bool {
  match self {
    :rivals => team == :amber
    :both_for(favorite) => favorite == :amber
  }
}

// Returns what a move's welds add to the lead.
// allow(slow-guard): checking the move goes through the same ten arms as counting its welds.
pub fn gain(position: Position, move: Move) -> Int {
  require position.allows(move)

  worth = weld_worth * position.welds(move)
  if position.turn == :amber { worth } else { -worth }
}

pub fn standing_lead(position: Position) -> Int {
  position.standing(:amber) - position.standing(:cobalt)
}

// How many positions of other lines a search may keep. That's enough for many short ones.
const spare_positions = 100_000

// `line` is the latest that the search had to work on.
pub type Search { pub readonly style: Style, line: Line, known: Map<Position, Int> }
  claim every position, lead in @known { lead == lead_to_come(position, @style) }

  // However many lines it has been asked about, it holds little more than one of them.
  claim @known.count((position, _) => not @line.leads_to(position.line)) <= spare_positions

pub fn Search.new(style: Style) -> Search {
  Search { style, line: Line { sedans: 0 }, known: Map() }
}

// Returns what the rest of the match adds to the lead, if both teams play in this search's style.
pub fn Search.value(edit self, position: Position) -> Int {
  decreases position.remaining()
  claim terminates
  claim result == lead_to_come(position, @style) and @style == old @style

  // Nothing is forgotten while the search stays on its line.
  claim if (old @line).leads_to(position.line) {
    @line == old @line and every kept, _ in old @known { @known.has(kept) }
  }

  if position.is_over() { return standing_lead(position) }
  if @known.get(position) is some(lead) { return lead }
  if not @line.leads_to(position.line) { @move_to(position.line) }

  spec start = self
  proof hall.leads_onward(@line, position.line)
  raises = @style.raises_lead(position.turn)
  moves = position.moves()
  var best = 0
  for tried, move in moves {
    invariant tried == 0 or best == best_among(position, @style, tried)
    invariant @line == start.line and every kept, _ in start.known { @known.has(kept) }

    lead = gain(position, move) + @value(position.after(move))
    if tried == 0 or (raises and lead > best) or (not raises and lead < best) { best = lead }
  }

  @known[position] = best
  best
}

fn Search.move_to(edit self, line: Line) {
  @line = line
  if @known.size > spare_positions { @known.retain((position, _) => line.leads_to(position.line)) }
}

// The plain minimax that the search has to equal.
pub spec fn lead_to_come(position: Position, style: Style) -> Int {
  decreases (position.remaining(), 1, 0)

  // This doesn't call standing_lead, so that a slip there can't hide in both.
  if position.is_over() {
    return position.standing(:amber) - position.standing(:cobalt)
  }

  best_among(position, style, position.moves().size)
}

// The best lead, for the team on turn, that one of its first `count` moves brings.
pub spec fn best_among(position: Position, style: Style, count: Int) -> Int {
  require 1 <= count <= position.moves().size
  decreases (position.remaining(), 0, count)

  move = position.moves()[count - 1]
  lead = gain(position, move) + lead_to_come(position.after(move), style)
  if count == 1 { return lead }
  others = best_among(position, style, count - 1)
  if style.raises_lead(position.turn) { max(lead, others) } else { min(lead, others) }
}
