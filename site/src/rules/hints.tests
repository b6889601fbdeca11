test "following the hints fills each order in par" {
  set_time_limit(120s)
  order = each(menu.orders)
  var current = order.sheet
  for left in reverse 1..=order.par {
    :make(move, remaining) = hint_for(current, order) else panic("there was no move to make")
    expect remaining == left
    current = current.after(move)
  }

  expect hint_for(current, order) == :bake
}
