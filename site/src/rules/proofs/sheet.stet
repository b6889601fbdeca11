// Sheets that look alike stay alike whatever is done to them, which the search relies on.
part of sheet

pub proof fn alike_allow_the_same(a: Sheet, b: Sheet, move: Move) {
  require are_alike(a, b) and allows(a, move)
  claim allows(b, move)
}

pub proof fn alike_stay_alike(a: Sheet, b: Sheet, move: Move, next_a: Sheet, next_b: Sheet) {
  require are_alike(a, b) and is_step(a, move, next_a) and is_step(b, move, next_b)
  claim are_alike(next_a, next_b)

  prove every y in 0..next_a.depth() {
    every x in 0..next_a.length() {
      without_repeats(next_a.rows[y][x]) == without_repeats(next_b.rows[y][x])
    }
  } by {
    if move is :fold(flap) { folds_alike(a, b, flap, next_a, next_b, x, y) }
  }
}

proof fn folds_alike(a: Sheet, b: Sheet, flap: Part, next_a: Sheet, next_b: Sheet, x: Int, y: Int) {
  require are_alike(a, b) and is_fold(a, flap, next_a) and is_fold(b, flap, next_b)
  require 0 <= x < next_a.length() and 0 <= y < next_a.depth()
  claim without_repeats(next_a.rows[y][x]) == without_repeats(next_b.rows[y][x])

  span = max(flap.line, a.span(flap.side) - flap.line)
  start = if flap.side is :left | :back { flap.line } else { flap.line - span }
  mirror = 2 * flap.line - 1 - start
  if flap.side.is_lengthwise {
    laid_alike(a, b, start + x, y, mirror - x, y)
  } else {
    laid_alike(a, b, x, start + y, x, mirror - y)
  }
}

proof fn laid_alike(a: Sheet, b: Sheet, x: Int, y: Int, lifted_x: Int, lifted_y: Int) {
  require are_alike(a, b)
  claim without_repeats(square(a, x, y) + square(a, lifted_x, lifted_y).reversed())
    == without_repeats(square(b, x, y) + square(b, lifted_x, lifted_y).reversed())

  layers.halves_decide_the_look(square(a, x, y), square(a, lifted_x, lifted_y))

  // The other sheet's halves look the same, so they join in the same way.
  layers.halves_decide_the_look(square(b, x, y), square(b, lifted_x, lifted_y))
}
