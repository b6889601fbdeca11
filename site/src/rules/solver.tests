import ./layers { row_of }
import ./sheet { Part, sheet_of }

test "it finds the only shortest way" {
  expect solve(sheet_of("da db d"), row_of("dadbd"), 4)
    == [:fold(Part { side: :right, line: 2 }), :fold(Part { side: :right, line: 1 })]
}

test "a sheet that's ready needs no moves" {
  expect solve(sheet_of("d / dbd"), row_of("dbd"), 4) == []
}

test "it gives up when there's no way, or when it runs out of moves or patience" {
  expect solve(sheet_of("db d"), row_of("dcd"), 4) is none
  expect solve(sheet_of("da db d"), row_of("dadbd"), 1) is none
  expect solve(sheet_of("da db d"), row_of("dadbd"), 4, patience: 3) is none
}

// The search relies on this.
test "merging layers before a move makes no difference to what's seen after it" (picks: List<u8>) {
  var sheet = sheet_of("db d dc / d da da / dc d d")
  for pick in picks {
    moves = legal_moves(sheet)
    expect moves == legal_moves(sheet.as_seen())
    if moves.is_empty() { return }
    move = moves[Int(pick) % moves.size]
    expect sheet.as_seen().after(move).as_seen() == sheet.after(move).as_seen()
    sheet = sheet.after(move)
  }
}
