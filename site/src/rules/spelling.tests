// Writes pastry as the source and the page tests do, as in "d db / dc d".
import ./layers { Row, Stack }

pub fn spell_row(row: [Stack]) -> Text {
  row.map(stack => stack.map(layer => "{layer.letter}").join("")).join(" ")
}

pub fn spell_rows(rows: [Row]) -> Text { rows.map(row => spell_row(row)).join(" / ") }
