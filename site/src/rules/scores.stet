// The fewest moves in which each order has been served.
import json { Json }
import ./judging
import ./menu { Order }
import ./special

// Other files can't write `best`, so they can't go around `record` and the claims about it.
pub type Scores { pub readonly best: Map<Text, Size> = Map() }
pub Scores is Json

pub fn Scores.new() -> Scores { Scores {} }

pub fn Scores.record(edit self, id: Str, moves: Size) {
  // Playing again never costs anyone a score that they had.
  claim @best.get(id) == min(moves, (old @best).get(id) else moves)

  // No other order gains, loses or changes a score.
  claim every other: Text { other == id or @best.get(other) == (old @best).get(other) }

  @best[id] = min(moves, @best.get(id) else moves)
}

// This is 0 for an order that hasn't been served.
pub fn Scores.stars(self, order: Order) -> Int {
  claim (result == 0) == not @best.has(order.id)
  claim if @best.get(order.id) is some(best) { result == judging.stars(best, order.par) }

  moves = @best.get(order.id) else return 0
  judging.stars(moves, order.par)
}

pub fn Scores.total_stars(self) -> Int { menu.orders.sum(order => @stars(order)) }

// The next order in the book that's still waiting, going round to the start if need be.
pub fn Scores.next_waiting(self, after: Str = "") -> Order? {
  start = menu.orders.find_where(order => order.id == after).map(index => index + 1) else 0
  (menu.orders[start..] + menu.orders[..start]).first_where(order => not @best.has(order.id))
}

// An id that names no order gets the first one that's waiting.
pub fn Scores.order_for(self, id: Str) -> Order {
  if special.with_id(id) is some(order) { return order }
  if menu.orders.first_where(it => it.id == id) is some(order) { return order }
  @next_waiting() else menu.orders[0]
}
