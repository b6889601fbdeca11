// Comparing a slice with an order. A cut has two faces, each the mirror image of the other, and
// the customer is content if either one shows the order.
import ./layers { Layer, Stack, merged, without_repeats }
import ./sheet { Sheet }

pub type Verdict = perfect | too_short(by: Int) | too_long(by: Int) | wrong_stacks(count: Int)

pub fn judge(slice: [Stack], order: [Stack]) -> Verdict {
  claim (result == :perfect) == matches(slice, order)
  claim if result is :too_short(by) { by > 0 and slice.size + by == order.size }
  claim if result is :too_long(by) { by > 0 and slice.size - by == order.size }
  claim if result is :wrong_stacks(count) {
    slice.size == order.size and count > 0 and count == fewest_crosses(slice, order)
  }

  if slice.size < order.size { return :too_short(order.size - slice.size) }
  if slice.size > order.size { return :too_long(slice.size - order.size) }
  wrong = marks(slice, order).count(is_right => not is_right)
  if wrong == 0 { :perfect } else { :wrong_stacks(wrong) }
}

pub spec fn matches(slice: [Stack], order: [Stack]) -> Bool {
  shows(slice, order) or shows(slice, order.reversed())
}

spec fn shows(slice: [Stack], order: [Stack]) -> Bool {
  slice.size == order.size
    and every x in 0..slice.size { without_repeats(slice[x]) == without_repeats(order[x]) }
}

// Whether each stack of the slice is as ordered, going by the better face. There are no marks for
// a slice of the wrong length.
pub fn marks(slice: [Stack], order: [Stack]) -> List<Bool> {
  claim if slice.size != order.size { result.is_empty() }

  // The marks all go by one face, and there are as many crosses as `judge` says are wrong.
  claim if slice.size == order.size {
    (result == ticks(slice, order) or result == ticks(slice, order.reversed()))
      and crosses(result) == fewest_crosses(slice, order)
  }

  if slice.size != order.size { return [] }
  (near, far) = (compare(slice, order), compare(slice, order.reversed()))
  if far.count(is_right => not is_right) < near.count(is_right => not is_right) {
    far
  } else {
    near
  }
}

spec fn ticks(slice: [Stack], order: [Stack]) -> [Bool] {
  require slice.size == order.size
  claim (crosses(result) == 0) == shows(slice, order)

  range_list(0, slice.size).map(x => without_repeats(slice[x]) == without_repeats(order[x]))
}

spec fn crosses(stacks: [Bool]) -> Int { stacks.count(is_right => not is_right) }

spec fn fewest_crosses(slice: [Stack], order: [Stack]) -> Int {
  require slice.size == order.size

  min(crosses(ticks(slice, order)), crosses(ticks(slice, order.reversed())))
}

fn compare(slice: [Stack], order: [Stack]) -> List<Bool> {
  proved require slice.size == order.size
  claim result == ticks(slice, order)

  List.filled_by(slice.size, x => look_alike(slice[x], order[x]))
}

fn look_alike(a: [Layer], b: [Layer]) -> Bool { merged(a) == merged(b) }

// The row that the knife goes through.
pub fn best_row(sheet: Sheet, order: [Stack]) -> Int {
  claim 0 <= result < sheet.rows.size

  // Nobody who has the order in their pastry loses because it was cut in the wrong place.
  claim every row in sheet.rows {
    if judge(row, order) == :perfect { judge(sheet.rows[result], order) == :perfect }
  }

  if sheet.rows.find_where(row => judge(row, order) == :perfect) is some(y) { return y }
  sheet.rows.find_max_by(row => likeness(row, order)) else panic("a sheet always has a row")
}

// Stacks in the right place count first, and then stacks that are wanted anywhere.
fn likeness(slice: [Stack], order: [Stack]) -> (Int, Int) {
  placed = marks(slice, order).count(is_right => is_right)
  (placed, slice.count(stack => order.any(wanted => look_alike(stack, wanted))))
}

pub fn stars(moves: Size, par: Size) -> Int {
  claim 1 <= result <= 3 and (result == 3) == (moves <= par)
  claim (result == 1) == (moves - par > 2)

  if moves <= par { 3 } else if moves <= par + 2 { 2 } else { 1 }
}
