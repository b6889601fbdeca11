import ./plain { pastry_of }
import ./solver
import ./spelling { spell_row, spell_rows }

test "each order can be filled in par, and in no fewer moves" {
  set_time_limit(120s)
  order = each(orders)
  moves = solver.solve(order.sheet, order.slice, order.par) else panic("{order.id} can't be filled")
  expect moves.size == order.par

  var sheet = order.sheet
  for move in moves { sheet = sheet.after(move) }
  expect solver.is_solved(sheet, order.slice)
}

test "the plain version of the game agrees with each par" {
  set_time_limit(120s)
  order = each(orders)
  start = pastry_of(spell_rows(order.sheet.rows))
  expect start.fewest_moves(spell_row(order.slice), order.par) == order.par
}

test "no two orders share an id" {
  expect Set.of(orders.map(order => order.id)).size == orders.size
}
