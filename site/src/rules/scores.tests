test "the next order skips those that are served, and goes round to any that were missed" {
  var scores = Scores {}
  scores.record("baton", 2)
  expect scores.next_waiting()?.id == "turnover"
  expect scores.next_waiting(after: "finger")?.id == "letter"
  expect scores.next_waiting(after: "opera")?.id == "turnover"

  for order in menu.orders { scores.record(order.id, order.par) }
  expect scores.next_waiting() is none and scores.total_stars() == 45
}

test "the total counts each order in the book by its best score, and nothing else" {
  var scores = Scores {}
  scores.record("turnover", 4)
  scores.record("finger", 9)
  scores.record("finger", 4)
  scores.record("opera", 6)
  scores.record("opera", 7)
  scores.record("special-2027-01-08", 4)
  expect scores.total_stars() == 1 + 2 + 3
}
