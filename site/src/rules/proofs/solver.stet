// Why the moves that the search finds fill the order.
part of solver

// Each move is allowed in its turn, and together they make a sheet that looks like `end`.
spec fn leads_to(start: Sheet, moves: [Move], end: Sheet) -> Bool {
  move = moves.first() else return are_alike(start, end)
  allows(start, move) and every next: Sheet {
    if is_step(start, move, next) { leads_to(next, moves[1..], end) }
  }
}

proof fn leads_on(start: Sheet, moves: [Move], end: Sheet, move: Move, made: Sheet, seen: Sheet) {
  require leads_to(start, moves, end) and is_step(end, move, made) and are_alike(made, seen)
  claim leads_to(start, moves + [move], seen)

  if moves.size == 0 {
    // The search tried the move on a merged sheet, and the player makes it on the real one.
    alike_allow_the_same(end, start, move)
    prove every next: Sheet {
      if is_step(start, move, next) { leads_to(next, [], seen) }
    } by {
      alike_stay_alike(start, end, move, next, made)
    }
  } else {
    prove every next: Sheet {
      if is_step(start, moves[0], next) { leads_to(next, moves[1..] + [move], seen) }
    } by {
      leads_on(next, moves[1..], end, move, made, seen)
    }
  }
}

proof fn leading_there_fills(start: Sheet, moves: [Move], end: Sheet, order: [Stack]) {
  require leads_to(start, moves, end) and has_order(end, order)
  claim fills(start, moves, order)

  if moves.size == 0 {
    // A customer can't tell the two apart.
    alike_have_the_order(end, start, order)
  } else {
    prove every next: Sheet {
      if is_step(start, moves[0], next) { fills(next, moves[1..], order) }
    } by {
      leading_there_fills(next, moves[1..], end, order)
    }
  }
}

proof fn alike_have_the_order(a: Sheet, b: Sheet, order: [Stack]) {
  require are_alike(a, b) and has_order(a, order)
  claim has_order(b, order)
}
