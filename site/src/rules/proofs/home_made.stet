// Why two home-made orders share an id exactly when they're the same puzzle.
part of home_made

spec fn as_seen(slice: [Stack]) -> [Stack] { slice.map(stack => without_repeats(stack)) }

// Of a slice's two faces, this is the one that comes first in the alphabet.
spec fn first_face(slice: [Stack]) -> [u8] {
  (near, far) = (row_letters(as_seen(slice)), row_letters(as_seen(slice).reversed()))
  if far < near { far } else { near }
}

spec fn id_of_puzzle(sheet: Sheet, slice: [Stack]) -> [u8] {
  "home-made:" + sheet_letters(sheet.rows) + ":" + first_face(slice)
}

proof fn faces_are_told_apart(a: [Stack], b: [Stack]) {
  require a.size > 0 and b.size > 0
  claim (first_face(a) == first_face(b)) == matches(a, b)

  (seen_a, seen_b) = (as_seen(a), as_seen(b))
  rows_are_told_apart(seen_a, seen_b)
  rows_are_told_apart(seen_a, seen_b.reversed())
  rows_are_told_apart(seen_a.reversed(), seen_b)
  rows_are_told_apart(seen_a.reversed(), seen_b.reversed())
  prove matches(a, b) == (seen_a == seen_b or seen_a == seen_b.reversed())
}

pub proof fn only_the_same_puzzle_shares_an_id(a: Puzzle, b: Puzzle) {
  require a.slice.size > 0 and b.slice.size > 0
  claim (id_of_puzzle(a.layout.sheet, a.slice) == id_of_puzzle(b.layout.sheet, b.slice))
    == (a.layout.sheet == b.layout.sheet and matches(a.slice, b.slice))

  sheets_are_told_apart(a.layout.sheet, b.layout.sheet)
  faces_are_told_apart(a.slice, b.slice)
}
