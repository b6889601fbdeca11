import ./menu { Order }
import ./sheet { Move, Sheet }
import ./solver { can_fill, fills, has_order }

// `remaining` counts the move itself.
pub type Hint = make(move: Move, remaining: Int) | bake | go_back

// This is enough for every order from its start, and keeps a hopeless search short.
const patience = 20_000

pub fn hint_for(sheet: Sheet, order: Order) -> Hint {
  claim (result == :bake) == has_order(sheet, order.slice)

  // The move begins a way of just that many moves, and there's no shorter one.
  claim if result is :make(move, remaining) {
    not can_fill(sheet, order.slice, remaining - 1) and any way: List<Move> {
      way.first() == move and way.size == remaining and fills(sheet, way, order.slice)
    }
  }

  moves = solver.solve(sheet, order.slice, order.par + 2, patience: patience) else return :go_back
  if moves.first() is some(move) { :make(move, moves.size) } else { :bake }
}
