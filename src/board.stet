// The hall as text, for the person whose turn it is.
import duel/game { Game }
import duel/hall { Line, Team, arm_count, bay_count, team_at }
import duel/position { Arm, Position }
import ./notation { move_text }

const bay_width = 5

// Shows the game before a beat, counting from 1, and the bows that may be chosen on it.
pub fn board(game: Game, beat: Int) -> Text {
  position = game.position
  offers = position.moves().map(move => move_text(move))
  """
    Beat {beat}. Amber {game.amber_welds}, Cobalt {game.cobalt_welds}.
    {arm_row(position, :amber)}
    {line_row(position.line)}
    {arm_row(position, :cobalt)}
    {position.turn.title} may bow: {offers.join(" ")}

    """
}

fn arm_row(position: Position, team: Team) -> Text {
  var row = ""
  for station in 0..arm_count {
    if team_at(station) == team {
      row.add(" {station + 1}{marks(position.arms[station])}".pad_end(bay_width))
    }
  }

  row.trim_end()
}

fn marks(arm: Arm) -> Text {
  var text = ""
  if arm.is_locked { text.add("x") }
  if arm.owes_left { text.add("<") }
  if arm.owes_right { text.add(">") }
  text
}

// The bays, and then the slots still to come, up to the last sedan.
fn line_row(line: Line) -> Text {
  var row = ""
  for slot in 0..hall.max_line_length {
    symbol = if line.has_sedan(slot) { "S" } else { "." }
    row.add(if slot < bay_count { "[{symbol}]".pad_end(bay_width) } else { symbol })
  }

  row.trim_end_chars(ascii_set(". "))
}
