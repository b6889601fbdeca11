import ./attempt { Attempt }
import ./menu { Order }
import ./sheet { Move, Sheet }
import ./solver { can_fill, fills, has_order }
import ./way { Way, the_rest_is_shortest }

// `remaining` counts the move itself.
pub type Hint = make(move: Move, remaining: Int) | bake | go_back

// This is enough for the book's orders and the specials from their start, and keeps a hopeless
// search short.
const patience = 20_000

// A home-made order can need more patience than that, so it brings its own way. The hint comes from
// that while the player keeps to it, and otherwise from a search.
pub fn next_hint(attempt: Attempt) -> Hint {
  claim is_sound(result, attempt.sheet, attempt.order())

  // It never gives up on someone who has kept to the order's way, and it keeps them on it.
  claim if attempt.order().way is some(way)
      and way.start == attempt.order().sheet
      and way.slice == attempt.order().slice {
    every made in 0..way.moves.size {
      if attempt.moves == way.moves[..made] { result is :make(move, _) and move == way.moves[made] }
    }
  }

  if attempt.order().way is some(way) and is_partway(attempt, way) {
    proof the_rest_is_shortest(way, attempt.sheet, attempt.moves)
    rest = way.moves[attempt.moves.size..].list()
    return :make(rest[0], rest.size)
  }

  search_for_hint(attempt.sheet, attempt.order())
}

fn is_partway(attempt: Attempt, way: Way) -> Bool {
  made = attempt.moves.size
  way.start == attempt.order().sheet
    and way.slice == attempt.order().slice
    and made < way.moves.size
    and way.moves[..made] == attempt.moves
}

// A hint says to bake exactly when a slice matches. Its move begins a way of just that many moves,
// and there's no shorter one.
spec fn is_sound(hint: Hint, sheet: Sheet, order: Order) -> Bool {
  (hint == :bake) == has_order(sheet, order.slice)
    and if hint is :make(move, remaining) {
      not can_fill(sheet, order.slice, remaining - 1) and any way: List<Move> {
        way.first() == move and way.size == remaining and fills(sheet, way, order.slice)
      }
    }
}

// This looks only at the sheet, however it was made, and may give up.
fn search_for_hint(sheet: Sheet, order: Order) -> Hint {
  claim is_sound(result, sheet, order)

  moves = solver.solve(sheet, order.slice, order.par + 2, patience: patience) else return :go_back
  if moves.first() is some(move) { :make(move, moves.size) } else { :bake }
}
