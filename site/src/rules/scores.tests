test "the next order skips those that are served, and goes round to any that were missed" {
  var scores = Scores {}
  scores.record("baton", 2)
  expect scores.next_waiting()?.id == "turnover"
  expect scores.next_waiting(after: "finger")?.id == "letter"
  expect scores.next_waiting(after: "opera")?.id == "turnover"

  for order in menu.orders { scores.record(order.id, order.par) }
  expect scores.next_waiting() is none and scores.total_stars() == 45
}
