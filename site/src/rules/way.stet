// A shortest way from a sheet to a slice.
import ./layers { Row }
import ./sheet { Move, Sheet }
import ./solver { can_fill, fills, has_order }

pub type Way { pub readonly start: Sheet, pub readonly slice: Row, pub readonly moves: List<Move> }
  claim fills(@start, @moves, @slice) and not can_fill(@start, @slice, @moves.size - 1)

pub fn Way.find(start: Sheet, slice: Row, max_moves: Size) -> Way? {
  claim (result is not none) == can_fill(start, slice, max_moves)
  claim if result is some(way) {
    way.start == start
      and way.slice == slice
      and way.moves.size <= max_moves
      and can_fill(start, slice, way.moves.size)
      and way.moves.is_empty() == has_order(start, slice)
  }

  Way { start, slice, moves: try solver.solve(start, slice, max_moves) }
}
