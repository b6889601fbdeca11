import ./solver

test "each order can be filled in par, and in no fewer moves" {
  set_time_limit(120s)
  order = each(orders)
  moves = solver.solve(order.sheet, order.slice, order.par) else panic("{order.id} can't be filled")
  expect moves.size == order.par

  var sheet = order.sheet
  for move in moves { sheet = sheet.after(move) }
  expect solver.is_solved(sheet, order.slice)
}

test "no two orders share an id" {
  expect Set.of(orders.map(order => order.id)).size == orders.size
}
