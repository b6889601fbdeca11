import codec
import sha256
import ./plain { pastry_of }
import ./solver
import ./spelling { spell_row, spell_rows }

test "each order can be filled in par, and in no fewer moves" {
  set_time_limit(120s)
  order = each(orders)
  moves = solver.solve(order.sheet, order.slice, order.par) else panic("{order.id} can't be filled")
  expect moves.size == order.par

  var sheet = order.sheet
  for move in moves { sheet = sheet.after(move) }
  expect solver.is_solved(sheet, order.slice)
}

test "the plain version of the game agrees with each par" {
  set_time_limit(120s)
  order = each(orders)
  start = pastry_of(spell_rows(order.sheet.rows))
  expect start.fewest_moves(spell_row(order.slice), order.par) == order.par
}

test "no two orders share an id" {
  expect Set.of(orders.map(order => order.id)).size == orders.size
}

// Addresses and saved scores name an order by its id. So give a changed puzzle a new id. Orders
// can be added or moved without touching this test.
test "each published id still has its puzzle" {
  ids = "turnover finger baton letter kiss odd-couple plait bow-tie bear-claw croissant bridge quilt bookends sunset opera"
  listing = ids.words().list().map(id => {
    order = orders.first_where(it => it.id == id) else panic("{id} has gone")
    "{id}: {spell_rows(order.sheet.rows)} makes {spell_row(order.slice)} in {order.par}"
  })

  expect codec.hex(sha256.sha256(listing.join("\n")))
    == "f3fc5f648340f8da93721cea119e7f2f21add816750d715d7b3554da198ca740"
}
