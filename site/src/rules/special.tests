test "any day's special can be filled in par, and in no fewer moves" (day: Date) {
  set_time_limit(120s)
  order = with_id(id_for(day)) else panic("its id wasn't recognized")
  expect solver.solve(order.sheet, order.slice, 4)?.size == 4 and order.par == 4
}

test "a day always has the same special, and the next day has another" {
  friday = with_id("special-2027-01-08") else panic("there's no special")
  expect friday.name.starts_with("Friday ") and with_id(friday.id) == friday
  expect with_id("special-2027-01-09")?.sheet != friday.sheet
}

expect with_id(each("special-2027-02-30", "special-", "2027-01-08")) is none
