// A breadth-first search for the shortest way to fill an order.
import ./judging
import ./layers { Stack }
import ./sheet { Move, Sheet, alike_allow_the_same, alike_stay_alike, allows, are_alike, is_step }

part proofs/shortest
part proofs/solver

data Trail { sheet: Sheet, moves: List<Move> }

pub fn legal_moves(sheet: Sheet) -> List<Move> {
  claim every move in result { allows(sheet, move) }
  claim every move: Move {
    if allows(sheet, move) { result.has(move) }
  }

  var moves = sheet.parts().map(part => Move.fold(part))
  if sheet.roll_refusal() is none { moves.push(:roll) }
  moves + sheet.parts().map(part => Move.trim(part))
}

pub fn is_solved(sheet: Sheet, order: [Stack]) -> Bool {
  claim result == has_order(sheet, order)

  sheet.rows.any(row => judging.judge(row, order) == :perfect)
}

pub spec fn has_order(sheet: Sheet, order: [Stack]) -> Bool {
  any row in sheet.rows { judging.matches(row, order) }
}

// Each move is allowed in its turn, and after the last, some slice matches the order.
pub spec fn fills(sheet: Sheet, moves: [Move], order: [Stack]) -> Bool {
  move = moves.first() else return has_order(sheet, order)
  allows(sheet, move) and every next: Sheet {
    if is_step(sheet, move, next) { fills(next, moves[1..], order) }
  }
}

// Some way of playing fills the order in this many moves, or fewer.
pub spec fn can_fill(sheet: Sheet, order: [Stack], moves: Int) -> Bool {
  if moves < 0 { return false }
  has_order(sheet, order) or any move: Move {
    any next: Sheet {
      is_step(sheet, move, next) and can_fill(next, order, moves - 1)
    }
  }
}

// Returns none if there's no way within `max_moves`, or if it has looked at `patience` sheets
// without finding one.
pub fn solve(
  start: Sheet,
  order: [Stack],
  max_moves: Int,
  patience: Int = Int.max_value(),
) -> List<Move>? {
  claim if has_order(start, order) { result == [] }
  claim if result is some(moves) {
    fills(start, moves, order) and moves.size <= max(0, max_moves)
  }

  // Nobody can do it in fewer moves.
  claim if result is some(moves) { not can_fill(start, order, moves.size - 1) }
  claim if result is none and patience == Int.max_value() { not can_fill(start, order, max_moves) }

  if is_solved(start, order) { return [] }
  var seen = Set<Sheet>(), waiting = Deque<Trail>()
  waiting.push_back(Trail { sheet: start, moves: [] })
  proof first_frontier(start, order, seen, waiting.items())

  while waiting.pop_front() is some(trail) {
    // A shortest way always goes through a trail that's waiting.
    invariant is_frontier(start, order, seen, waiting.items())

    proof none_is_shorter(start, order, seen, [trail] + waiting.items())
    if trail.moves.size >= max_moves or seen.size >= patience { return none }
    choices = legal_moves(trail.sheet)
    for done, move in choices {
      invariant is_frontier(start, order, seen, [trail] + waiting.items())
      invariant every tried in choices[..done] { has_outcome(seen, trail.sheet, tried) }

      made = trail.sheet.after(move) catch _ { panic("a legal move was refused") }

      // Sheets that look alike stay alike whatever is done to them, so one can stand for all.
      next = made.as_seen()
      proof one_stands_for_all(trail.sheet, move, made, next)
      if seen.has(next) { continue }
      moves = trail.moves + [move]
      proof leads_on(start, trail.moves, trail.sheet, move, made, next)
      proof if has_order(next, order) { leading_there_fills(start, moves, next, order) }
      if is_solved(next, order) { return moves }
      spec (seen_before, rest) = (seen, waiting.items())
      seen.add(next)
      waiting.push_back(Trail { sheet: next, moves })
      proof frontier_grows(
        start,
        order,
        seen_before,
        [trail] + rest,
        seen,
        [trail] + waiting.items(),
      )
    }

    proof frontier_moves_on(start, order, seen, trail, waiting.items())
  }

  none
}
