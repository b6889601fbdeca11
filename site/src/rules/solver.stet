// A breadth-first search for the shortest way to fill an order.
import ./judging
import ./layers { Stack }
import ./sheet { Move, Sheet, allows }

data Trail { sheet: Sheet, moves: List<Move> }

pub fn legal_moves(sheet: Sheet) -> List<Move> {
  claim every move in result { allows(sheet, move) }
  claim every move: Move {
    if allows(sheet, move) { result.has(move) }
  }

  var moves = sheet.parts().map(part => Move.fold(part))
  if sheet.roll_refusal() is none { moves.push(:roll) }
  moves + sheet.parts().map(part => Move.trim(part))
}

pub fn is_solved(sheet: Sheet, order: [Stack]) -> Bool {
  claim result == has_order(sheet, order)

  sheet.rows.any(row => judging.judge(row, order) == :perfect)
}

spec fn has_order(sheet: Sheet, order: [Stack]) -> Bool {
  any row in sheet.rows { judging.matches(row, order) }
}

// Returns none if there's no way within `max_moves`, or if it has looked at `patience` sheets
// without finding one.
pub fn solve(
  start: Sheet,
  order: [Stack],
  max_moves: Int,
  patience: Int = Int.max_value(),
) -> List<Move>? {
  if is_solved(start, order) { return [] }
  var seen = Set<Sheet>(), waiting = Deque<Trail>()
  waiting.push_back(Trail { sheet: start, moves: [] })

  while waiting.pop_front() is some(trail) {
    if trail.moves.size >= max_moves or seen.size >= patience { return none }
    for move in legal_moves(trail.sheet) {
      // Sheets that look alike stay alike whatever is done to them, so one can stand for all.
      next = (trail.sheet.after(move) catch _ { panic("a legal move was refused") }).as_seen()
      if seen.has(next) { continue }
      moves = trail.moves + [move]
      if is_solved(next, order) { return moves }
      seen.add(next)
      waiting.push_back(Trail { sheet: next, moves })
    }
  }

  none
}
