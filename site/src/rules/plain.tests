// A slow, plain version of the game, which shares no code with the real one. Keep it that way.
// A stack is its letters from the bottom up, and a move is known by the label of its button.

pub data Pastry { rows: List<List<Text>>, rolls: Int = 0 }
pub data Choice { label: Text, makes: Pastry }

pub fn pastry_of(letters: Str) -> Pastry {
  Pastry { rows: letters.split('/').list().map(row => row.words().list().map(it => "{it}")) }
}

// A row or a column is a strip. These are the strips that are left by each fold and trim that
// starts with the first one.
fn choices_from(side: Str, noun: Str, strips: [List<Text>]) -> List<(Text, List<List<Text>>)> {
  var found = List<(Text, List<List<Text>>)>()
  for count in 1..strips.size {
    part = if count == 1 { "{side} {noun}" } else { "{side} {count} {noun}s" }
    found.push(("Trim off the {part}", strips[count..].list()))

    var folded = strips[count..].list()
    for place, lifted in strips[..count].reversed() {
      if place == folded.size { folded.push(lifted.map(_ => Text())) }
      for i, stack in lifted { folded[place][i].add(stack.bytes.reversed().utf8_lossy()) }
    }

    found.push(("Fold over the {part}", folded))
  }

  found
}

fn transposed(strips: [List<Text>]) -> List<List<Text>> {
  List.filled_by(strips[0].size, i => strips.map(strip => strip[i]))
}

pub fn Pastry.choices(self) -> List<Choice> {
  columns = transposed(@rows)
  made = choices_from("back", "row", @rows)
    + choices_from("front", "row", @rows.reversed()).map(it => (it.0, it.1.reversed()))
    + choices_from("left", "column", columns).map(it => (it.0, transposed(it.1)))
    + choices_from("right", "column", columns.reversed())
      .map(it => (it.0, transposed(it.1.reversed())))

  var choices = made.map(((label, rows)) => Choice { label, makes: Pastry { rows, rolls: @rolls } })
  is_covered = @rows.all(row => row.all(stack => stack.ends_with("d")))
  if is_covered and 2 * columns.size <= 12 and @rolls < 3 {
    rows = @rows.map(row => row.flat_map(stack => List.filled(2, stack)))
    choices.push(Choice { label: "Roll", makes: Pastry { rows, rolls: @rolls + 1 } })
  }

  choices
}

fn squashed(stack: Str) -> Text {
  var seen = List<u8>()
  for letter in stack.bytes {
    if seen.last() != letter { seen.push(letter) }
  }

  seen.utf8_lossy()
}

fn face(row: [Text]) -> Text { row.map(stack => squashed(stack)).join(" ") }

pub fn Pastry.inside(self) -> Text { @rows.map(row => face(row)).join(" / ") }

pub fn Pastry.has_slice(self, order: Str) -> Bool {
  @rows.any(row => face(row) == order or face(row.reversed()) == order)
}

// Tries every sequence of moves, without merging any layers on the way.
pub fn Pastry.fewest_moves(self, order: Str, limit: Int) -> Int? {
  var reached: List<Pastry> = [self]
  for moves in 0..=limit {
    if moves > 0 {
      reached = Set.of(reached.flat_map(it => it.choices().map(choice => choice.makes))).into_list()
    }

    if reached.any(it => it.has_slice(order)) { return moves }
  }

  none
}
