import ./matches { order_of, orders_of, replay_of }

fn started(players: Players, pattern: Str, listed: Str) -> Session {
  Session.new(players, replay_of(pattern, listed), orders_of(listed).size)
}

test "the solver plays up to the person's first turn" {
  expect started(:amber, "SSS.SS", "").orders() == []
  expect started(:both, "SSS.SS", "").orders() == []
  expect started(:cobalt, "SSS.SS", "").orders() == orders_of("5-6")
}

test "listed moves are played first, for both teams" {
  expect started(:amber, "SSS.SS", "1-2").orders() == orders_of("1-2 10-9")
  expect started(:amber, "SSS.SS", "best 8-7").orders() == orders_of("5-6 8-7")
  expect started(:both, "SSS.SS", "1-2").orders() == orders_of("1-2")
}

test "a move is answered by the solver, unless the person plays both teams" {
  var alone = started(:amber, "SSS.SS", ""), both = started(:both, "SSS.SS", "")
  var solver = Solver.new()
  alone.play(edit solver, order_of("1-2"))
  both.play(edit solver, order_of("1-2"))
  expect alone.orders() == orders_of("1-2 10-9") and alone.game().position.turn == :amber
  expect both.orders() == orders_of("1-2") and both.game().position.turn == :cobalt
}

test "a person with no bow to choose waits unasked" {
  var session = started(:cobalt, "SSS", ""), solver = Solver.new()
  session.play(edit solver, :best)
  expect session.is_over() and session.played == 6
  expect session.play(edit solver, :best) fails :match_over
}

test "a forbidden move is refused with its reason, and changes nothing" {
  before = started(:amber, "SSS.SS", "5-6 2-1")
  var session = copy before, solver = Solver.new()
  expect session.play(edit solver, order_of("7-8")) fails :busy
  expect session.play(edit solver, order_of("2-3")) fails :wrong_team
  expect session == before
}

test "undo takes back typed moves one by one, but never a listed one" {
  first = started(:amber, "SSS.SS", "1-2")
  var session = copy first, solver = Solver.new()
  session.play(edit solver, :best)
  second = session
  session.play(edit solver, order_of("1-2"))
  expect session.undo() and session == second
  expect session.undo() and session == first
  expect not session.undo() and session == first
}

test "after a resignation, the solver finishes the match for both teams" {
  var session = started(each(:amber, :both), "SSS.SS", "1-2 10-9")
  expect session.resign() and session.is_over()
  expect session.replay == replay_of("SSS.SS", "1-2 10-9")
  expect session.game().winner() == :cobalt
}

test "the favorite can't resign, and nothing changes" {
  // Amber is ahead by 2, Cobalt by 1, Cobalt on a tie-break, and Cobalt can't even lose.
  (pattern, listed) =
    each(("SSS.SS", ""), ("SSS.SS", "1-2"), ("SSS.SS", "3-2"), ("...........S", "1-2"))
  before = started(:both, pattern, listed)
  var session = copy before
  expect not session.resign() and session == before
}
