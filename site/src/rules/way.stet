// A shortest way from a sheet to a slice.
import ./job { is_reached }
import ./layers { Row }
import ./sheet { Move, Sheet }
import ./solver { can_fill, fills, has_order }

pub type Way { pub readonly start: Sheet, pub readonly slice: Row, pub readonly moves: List<Move> }
  claim fills(@start, @moves, @slice) and not can_fill(@start, @slice, @moves.size - 1)

pub fn Way.find(start: Sheet, slice: Row, max_moves: Size) -> Way? {
  claim (result is not none) == can_fill(start, slice, max_moves)
  claim if result is some(way) {
    way.start == start
      and way.slice == slice
      and way.moves.size <= max_moves
      and can_fill(start, slice, way.moves.size)
      and way.moves.is_empty() == has_order(start, slice)
  }

  moves = try solver.solve(start, slice, max_moves)

  // The search works on merged sheets. Making its moves on the real one shows that each exists.
  var current = start
  for made, move in moves {
    invariant fills(current, moves[made..], slice)
    invariant if can_fill(current, slice, moves.size - made) { can_fill(start, slice, moves.size) }
    invariant if can_fill(current, slice, max_moves - made) { can_fill(start, slice, max_moves) }

    current = current.after(move) catch _ { panic("a legal move was refused") }
  }

  Way { start, slice, moves }
}

// What's left of a shortest way is a shortest way from there.
pub proof fn the_rest_is_shortest(way: Way, sheet: Sheet, made: [Move]) {
  require made.size <= way.moves.size and way.moves[..made.size] == made
  require is_reached(way.start, sheet, made)
  decreases made.size
  claim fills(sheet, way.moves[made.size..], way.slice)
  claim not can_fill(sheet, way.slice, way.moves.size - made.size - 1)

  if made.is_empty() { return }
  earlier = made[..made.size - 1]
  prove every before: Sheet {
    if is_reached(way.start, before, earlier) {
      fills(before, way.moves[earlier.size..], way.slice)
        and not can_fill(before, way.slice, way.moves.size - earlier.size - 1)
    }
  } by {
    the_rest_is_shortest(way, before, earlier)
  }
}
