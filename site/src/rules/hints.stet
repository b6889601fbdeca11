import ./menu { Order }
import ./sheet { Move, Sheet }
import ./solver

// `remaining` counts the move itself.
pub type Hint = make(move: Move, remaining: Int) | bake | go_back

// This is enough for every order from its start, and keeps a hopeless search short.
const patience = 20_000

pub fn hint_for(sheet: Sheet, order: Order) -> Hint {
  moves = solver.solve(sheet, order.slice, order.par + 2, patience: patience) else return :go_back
  if moves.first() is some(move) { :make(move, moves.size) } else { :bake }
}
