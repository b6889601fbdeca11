// How pastry is written in links and in storage, as in "db-d_d-dc" for a sheet of two rows. Links
// and saved scores depend on this, so it mustn't change.
import ./layers { Layer, Row, Stack, read_stack }
import ./layout { Layout }
import ./sheet { Sheet }

part proofs/letters

fn write_stack(stack: [Layer]) -> Text {
  claim result.bytes == stack_letters(stack)

  var letters = ""
  for layer in stack { letters.push_char(layer.letter) }
  letters
}

pub fn write_row(row: [Stack]) -> Text {
  claim result.bytes == row_letters(row)

  row.map(stack => write_stack(stack)).join("-")
}

pub fn write_layout(layout: Layout) -> Text {
  claim result.bytes == sheet_letters(layout.sheet.rows)

  layout.sheet.rows.map(row => write_row(row)).join("_")
}

pub fn read_row(letters: Str) -> Row? {
  var row = List<Stack>()
  for word in letters.split('-') { row.push(try read_stack(word)) }
  row
}

pub fn read_layout(letters: Str) -> Layout? {
  var rows = List<Row>()
  for line in letters.split('_') { rows.push(try read_row(line)) }
  Layout.of(try Sheet.of(rows))
}
