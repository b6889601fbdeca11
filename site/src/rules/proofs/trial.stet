// Why a change of filling can only cost a maker their moves at a roll.
part of trial

// The same moves have been made on both first sheets, and `moves` goes on further on the first.
pub proof fn only_a_roll_can_be_stopped(
  first: Sheet,
  last: Sheet,
  moves: [Move],
  refilled: Sheet,
  remade: Sheet,
  count: Int,
) {
  require have_one_shape(first, refilled) and 0 <= count < moves.size
  require is_reached(first, last, moves) and is_reached(refilled, remade, moves[..count])
  decreases moves.size
  claim allows(remade, moves[count]) or (moves[count] == :roll and not is_covered(remade))

  earlier = moves[..moves.size - 1]
  prove every before: Sheet {
    if is_reached(first, before, earlier) and is_step(before, moves[moves.size - 1], last) {
      allows(remade, moves[count]) or (moves[count] == :roll and not is_covered(remade))
    }
  } by {
    if count < earlier.size {
      only_a_roll_can_be_stopped(first, before, earlier, refilled, remade, count)
    } else {
      shapes_stay_the_same(first, before, refilled, remade, earlier)
    }
  }
}

proof fn shapes_stay_the_same(a: Sheet, last_a: Sheet, b: Sheet, last_b: Sheet, moves: [Move]) {
  require have_one_shape(a, b) and is_reached(a, last_a, moves) and is_reached(b, last_b, moves)
  decreases moves.size
  claim have_one_shape(last_a, last_b)

  if moves.is_empty() { return }
  earlier = moves[..moves.size - 1]
  prove every before_a: Sheet {
    every before_b: Sheet {
      if is_reached(a, before_a, earlier) and is_reached(b, before_b, earlier) {
        have_one_shape(before_a, before_b)
      }
    }
  } by {
    shapes_stay_the_same(a, before_a, b, before_b, earlier)
  }
}
