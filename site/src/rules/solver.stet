// A breadth-first search for the shortest way to fill an order.
import ./judging
import ./layers { Stack }
import ./sheet { Move, Sheet, alike_allow_the_same, alike_stay_alike, allows, are_alike, is_step }

part proofs/solver

data Trail { sheet: Sheet, moves: List<Move> }

pub fn legal_moves(sheet: Sheet) -> List<Move> {
  claim every move in result { allows(sheet, move) }
  claim every move: Move {
    if allows(sheet, move) { result.has(move) }
  }

  var moves = sheet.parts().map(part => Move.fold(part))
  if sheet.roll_refusal() is none { moves.push(:roll) }
  moves + sheet.parts().map(part => Move.trim(part))
}

pub fn is_solved(sheet: Sheet, order: [Stack]) -> Bool {
  claim result == has_order(sheet, order)

  sheet.rows.any(row => judging.judge(row, order) == :perfect)
}

pub spec fn has_order(sheet: Sheet, order: [Stack]) -> Bool {
  any row in sheet.rows { judging.matches(row, order) }
}

// Each move is allowed in its turn, and after the last, some slice matches the order.
pub spec fn fills(sheet: Sheet, moves: [Move], order: [Stack]) -> Bool {
  move = moves.first() else return has_order(sheet, order)
  allows(sheet, move) and every next: Sheet {
    if is_step(sheet, move, next) { fills(next, moves[1..], order) }
  }
}

// Returns none if there's no way within `max_moves`, or if it has looked at `patience` sheets
// without finding one.
pub fn solve(
  start: Sheet,
  order: [Stack],
  max_moves: Int,
  patience: Int = Int.max_value(),
) -> List<Move>? {
  claim if result is some(moves) { fills(start, moves, order) }

  if is_solved(start, order) { return [] }
  var seen = Set<Sheet>(), waiting = Deque<Trail>()
  waiting.push_back(Trail { sheet: start, moves: [] })

  while waiting.pop_front() is some(trail) {
    invariant every other in waiting.items() { leads_to(start, other.moves, other.sheet) }

    if trail.moves.size >= max_moves or seen.size >= patience { return none }
    for move in legal_moves(trail.sheet) {
      invariant every other in waiting.items() { leads_to(start, other.moves, other.sheet) }

      made = trail.sheet.after(move) catch _ { panic("a legal move was refused") }

      // Sheets that look alike stay alike whatever is done to them, so one can stand for all.
      next = made.as_seen()
      if seen.has(next) { continue }
      moves = trail.moves + [move]
      proof leads_on(start, trail.moves, trail.sheet, move, made, next)
      proof if has_order(next, order) { leading_there_fills(start, moves, next, order) }
      if is_solved(next, order) { return moves }
      seen.add(next)
      waiting.push_back(Trail { sheet: next, moves })
    }
  }

  none
}
