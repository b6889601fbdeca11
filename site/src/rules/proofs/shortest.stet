// Why there's no shorter way than the one that the search finds.
part of solver

// This is `can_fill`, for a baker who may swap the sheet for one that looks alike before each
// move, as the search does.
spec fn could_fill(sheet: Sheet, order: [Stack], moves: Int) -> Bool {
  if moves < 0 { return false }
  has_order(sheet, order) or any next: Sheet {
    could_become(sheet, next) and could_fill(next, order, moves - 1)
  }
}

spec fn could_become(sheet: Sheet, next: Sheet) -> Bool {
  any twin: Sheet {
    are_alike(sheet, twin) and any move: Move { is_step(twin, move, next) }
  }
}

proof fn swapping_is_optional(sheet: Sheet, order: [Stack], moves: Int) {
  require can_fill(sheet, order, moves)
  decreases moves
  claim could_fill(sheet, order, moves)

  prove every next: Sheet {
    if can_fill(next, order, moves - 1) { could_fill(next, order, moves - 1) }
  } by {
    swapping_is_optional(next, order, moves - 1)
  }
}

proof fn alike_are_as_near(a: Sheet, b: Sheet, order: [Stack], moves: Int) {
  require are_alike(a, b) and could_fill(a, order, moves)
  claim could_fill(b, order, moves)

  if has_order(a, order) { alike_have_the_order(a, b, order) }
  prove every twin: Sheet {
    if are_alike(a, twin) { are_alike(b, twin) }
  }
}

// The search has lost nothing: a best way from the start goes through one of these trails, and
// no sheet that it has seen is nearer to the order than the nearest of them.
spec fn is_frontier(start: Sheet, order: [Stack], seen: Set<Sheet>, trails: [Trail]) -> Bool {
  opaque

  is_breadth_first(trails)
    and every trail in trails {
      leads_to(start, trail.moves, trail.sheet) and not has_order(trail.sheet, order)
    }
    and every moves: Int {
      if can_fill(start, order, moves) { any_finishes_by(trails, order, moves) }
    }
    and has_the_nearest(trails, order, seen)
}

spec fn is_breadth_first(trails: [Trail]) -> Bool {
  every later in 0..trails.size {
    every earlier in 0..later {
      0 <= trails[later].moves.size - trails[earlier].moves.size <= 1
    }
  }
}

spec fn any_finishes_by(trails: [Trail], order: [Stack], total: Int) -> Bool {
  any trail in trails { could_fill(trail.sheet, order, total - trail.moves.size) }
}

spec fn any_could_fill(trails: [Trail], order: [Stack], moves: Int) -> Bool {
  any trail in trails { could_fill(trail.sheet, order, moves) }
}

spec fn has_the_nearest(trails: [Trail], order: [Stack], seen: Set<Sheet>) -> Bool {
  every sheet: Sheet {
    every moves: Int {
      if seen.has(sheet) and could_fill(sheet, order, moves) {
        any_could_fill(trails, order, moves)
      }
    }
  }
}

// Whichever sheet like this one the move is made on, what it makes looks like `outcome`.
spec fn is_outcome(sheet: Sheet, move: Move, outcome: Sheet) -> Bool {
  every twin: Sheet {
    every next: Sheet {
      if are_alike(sheet, twin) and is_step(twin, move, next) { are_alike(next, outcome) }
    }
  }
}

spec fn has_outcome(seen: Set<Sheet>, sheet: Sheet, move: Move) -> Bool {
  any outcome: Sheet { seen.has(outcome) and is_outcome(sheet, move, outcome) }
}

spec fn has_every_outcome(seen: Set<Sheet>, sheet: Sheet) -> Bool {
  every move: Move {
    if allows(sheet, move) { has_outcome(seen, sheet, move) }
  }
}

proof fn first_frontier(start: Sheet, order: [Stack], seen: Set<Sheet>, trails: [Trail]) {
  require seen.is_empty() and not has_order(start, order)
  require trails.size == 1 and trails[0].sheet == start and trails[0].moves.is_empty()
  claim is_frontier(start, order, seen, trails)

  prove every moves: Int {
    if can_fill(start, order, moves) { could_fill(start, order, moves) }
  } by {
    swapping_is_optional(start, order, moves)
  }
}

proof fn none_is_shorter(start: Sheet, order: [Stack], seen: Set<Sheet>, trails: [Trail]) {
  require is_frontier(start, order, seen, trails)
  claim if trails.size > 0 { leads_to(start, trails[0].moves, trails[0].sheet) }
  claim every moves: Int {
    if can_fill(start, order, moves) { trails.size > 0 and moves > trails[0].moves.size }
  }
}

proof fn frontier_grows(
  start: Sheet,
  order: [Stack],
  seen: Set<Sheet>,
  trails: [Trail],
  more_seen: Set<Sheet>,
  more: [Trail],
) {
  require is_frontier(start, order, seen, trails)
  require trails.size > 0 and more.size == trails.size + 1 and more[..trails.size] == trails

  spec added = more[trails.size]

  require leads_to(start, added.moves, added.sheet) and not has_order(added.sheet, order)
  require added.moves.size == trails[0].moves.size + 1
  require every sheet: Sheet {
    if more_seen.has(sheet) { seen.has(sheet) or sheet == added.sheet }
  }

  claim is_frontier(start, order, more_seen, more)
}

// A trail can be dropped once every move from it has been tried.
proof fn frontier_moves_on(
  start: Sheet,
  order: [Stack],
  seen: Set<Sheet>,
  trail: Trail,
  rest: [Trail],
) {
  require is_frontier(start, order, seen, [trail] + rest) and has_every_outcome(seen, trail.sheet)
  claim is_frontier(start, order, seen, rest)

  prove every moves: Int {
    if could_fill(trail.sheet, order, moves) {
      any_could_fill(rest, order, moves - 1) and any_could_fill(rest, order, moves)
    }
  } by {
    another_is_nearer(order, seen, trail, rest, moves)
  }

  prove every moves: Int {
    if can_fill(start, order, moves) { any_finishes_by(rest, order, moves) }
  }
}

proof fn another_is_nearer(
  order: [Stack],
  seen: Set<Sheet>,
  trail: Trail,
  rest: [Trail],
  moves: Int,
) {
  require has_the_nearest([trail] + rest, order, seen) and has_every_outcome(seen, trail.sheet)
  require not has_order(trail.sheet, order) and could_fill(trail.sheet, order, moves)
  require moves <= Int.max_value()
  decreases moves
  claim any_could_fill(rest, order, moves - 1) and any_could_fill(rest, order, moves)

  an_outcome_is_nearer(order, seen, trail.sheet, moves)
  if could_fill(trail.sheet, order, moves - 1) {
    another_is_nearer(order, seen, trail, rest, moves - 1)
  }

  prove every other in rest {
    if could_fill(other.sheet, order, moves - 1) { could_fill(other.sheet, order, moves) }
  } by {
    spare_moves_do_no_harm(other.sheet, order, moves - 1, moves)
  }
}

proof fn an_outcome_is_nearer(order: [Stack], seen: Set<Sheet>, sheet: Sheet, moves: Int) {
  require has_every_outcome(seen, sheet)
    and not has_order(sheet, order)
    and could_fill(sheet, order, moves)
  claim any outcome: Sheet { seen.has(outcome) and could_fill(outcome, order, moves - 1) }

  prove every next: Sheet {
    if could_become(sheet, next) and could_fill(next, order, moves - 1) {
      any outcome: Sheet { seen.has(outcome) and could_fill(outcome, order, moves - 1) }
    }
  } by {
    prove every outcome: Sheet {
      if are_alike(next, outcome) { could_fill(outcome, order, moves - 1) }
    } by {
      alike_are_as_near(next, outcome, order, moves - 1)
    }
  }
}

proof fn one_stands_for_all(sheet: Sheet, move: Move, made: Sheet, outcome: Sheet) {
  require is_step(sheet, move, made) and are_alike(made, outcome)
  claim is_outcome(sheet, move, outcome)

  prove every twin: Sheet {
    every next: Sheet {
      if are_alike(sheet, twin) and is_step(twin, move, next) { are_alike(next, outcome) }
    }
  } by {
    alike_stay_alike(sheet, twin, move, made, next)
  }
}

proof fn spare_moves_do_no_harm(sheet: Sheet, order: [Stack], moves: Int, more: Int) {
  require could_fill(sheet, order, moves) and moves <= more
  decreases moves
  claim could_fill(sheet, order, more)

  prove every next: Sheet {
    if could_fill(next, order, moves - 1) { could_fill(next, order, more - 1) }
  } by {
    spare_moves_do_no_harm(next, order, moves - 1, more - 1)
  }
}
