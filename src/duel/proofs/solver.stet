// Why a lead says who can win, and by how much.
part of solver

proof fn best_of_first_moves(position: Position, style: Style, count: Int) {
  require 1 <= count <= position.moves().size

  spec best = search.best_among(position, style, count)
  claim any i in 0..count { lead_by(position, style, position.moves()[i]) == best }
  claim every i in 0..count {
    if style.raises_lead(position.turn) {
      lead_by(position, style, position.moves()[i]) <= best
    } else {
      lead_by(position, style, position.moves()[i]) >= best
    }
  }

  if count > 1 { best_of_first_moves(position, style, count - 1) }
}

// Some move brings a position's lead, and none does better for the team on turn.
internal proof fn best_of_moves(position: Position, style: Style) {
  spec best = lead_to_come(position, style)
  claim position.is_over()
    or any move in position.moves() { lead_by(position, style, move) == best }
  claim every move in position.moves() {
    if style.raises_lead(position.turn) {
      lead_by(position, style, move) <= best
    } else {
      lead_by(position, style, move) >= best
    }
  }

  if not position.is_over() { best_of_first_moves(position, style, position.moves().size) }
}

proof fn favorite_by_lead(position: Position, margin: Int) {
  decreases position.remaining()
  claim can_force_win(:amber, position, margin)
    == (weld_worth * margin + lead_to_come(position, :rivals) > 0)
  claim can_force_win(:cobalt, position, margin)
    == (weld_worth * margin + lead_to_come(position, :rivals) <= 0)

  best_of_moves(position, :rivals)
  prove every move in position.moves() {
    can_force_win(:amber, position.after(move), margin_after(position, margin, move))
        == (weld_worth * margin + lead_by(position, :rivals, move) > 0)
      and can_force_win(:cobalt, position.after(move), margin_after(position, margin, move))
        == (weld_worth * margin + lead_by(position, :rivals, move) <= 0)
  } by {
    favorite_by_lead(position.after(move), margin_after(position, margin, move))
  }
}

// Arms standing are worth less than half a weld, so they never change which goals can be met.
proof fn margin_by_lead(position: Position, margin: Int, goal: Int) {
  decreases position.remaining()

  spec least = weld_worth * goal - weld_worth / 2
  claim can_force_margin(:amber, position, margin, goal)
    == (weld_worth * margin + lead_to_come(position, :rivals) >= least)
  claim can_force_margin(:cobalt, position, margin, goal)
    == (weld_worth * margin + lead_to_come(position, :rivals) <= -least)

  best_of_moves(position, :rivals)
  prove every move in position.moves() {
    can_force_margin(:amber, position.after(move), margin_after(position, margin, move), goal)
        == (weld_worth * margin + lead_by(position, :rivals, move) >= least)
      and can_force_margin(
        :cobalt,
        position.after(move),
        margin_after(position, margin, move),
        goal,
      ) == (weld_worth * margin + lead_by(position, :rivals, move) <= -least)
  } by {
    margin_by_lead(position.after(move), margin_after(position, margin, move), goal)
  }
}

proof fn hope_by_lead(position: Position, margin: Int) {
  decreases position.remaining()
  claim can_win(:amber, position, margin)
    == (weld_worth * margin + lead_to_come(position, :both_for(:amber)) > 0)
  claim can_win(:cobalt, position, margin)
    == (weld_worth * margin + lead_to_come(position, :both_for(:cobalt)) <= 0)

  best_of_moves(position, :both_for(:amber))
  best_of_moves(position, :both_for(:cobalt))
  prove every move in position.moves() {
    can_win(:amber, position.after(move), margin_after(position, margin, move))
        == (weld_worth * margin + lead_by(position, :both_for(:amber), move) > 0)
      and can_win(:cobalt, position.after(move), margin_after(position, margin, move))
        == (weld_worth * margin + lead_by(position, :both_for(:cobalt), move) <= 0)
  } by {
    hope_by_lead(position.after(move), margin_after(position, margin, move))
  }
}

proof fn help_never_hurts(position: Position) {
  decreases position.remaining()
  claim lead_to_come(position, :both_for(:cobalt))
    <= lead_to_come(position, :rivals)
    <= lead_to_come(position, :both_for(:amber))

  best_of_moves(position, :rivals)
  best_of_moves(position, :both_for(:amber))
  best_of_moves(position, :both_for(:cobalt))
  prove every move in position.moves() {
    lead_by(position, :both_for(:cobalt), move)
      <= lead_by(position, :rivals, move)
      <= lead_by(position, :both_for(:amber), move)
  } by {
    help_never_hurts(position.after(move))
  }
}

// An exact verdict's favorite and margin can be read off the lead.
internal proof fn verdict_by_lead(game: Game, verdict: Verdict) {
  require is_exact(verdict, game)

  spec lead = weld_worth * game.margin() + lead_to_come(game.position, :rivals)
  claim (verdict.favorite == :amber) == (lead > 0)
  claim verdict.margin == (lead.abs() + weld_worth / 2) / weld_worth

  favorite_by_lead(game.position, game.margin())
  margin_by_lead(game.position, game.margin(), verdict.margin)
  margin_by_lead(game.position, game.margin(), verdict.margin + 1)
}
