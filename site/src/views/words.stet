// How the page names moves and rows.
import ../rules/sheet { Move, Part, Sheet }

pub fn row_name(y: Int) -> Char { Char(u8(y) + 'A') }

pub fn move_name(sheet: Sheet, move: Move) -> Text {
  match move {
    :fold(flap) => "Fold over the {part_name(sheet, flap)}"
    :trim(offcut) => "Trim off the {part_name(sheet, offcut)}"
    :roll => "Roll it out"
  }
}

fn part_name(sheet: Sheet, part: Part) -> Text {
  count = if part.side is :left | :back { part.line } else { sheet.span(part.side) - part.line }
  noun = if part.side.is_lengthwise { "column" } else { "row" }
  if count == 1 { "{part.side.name} {noun}" } else { "{part.side.name} {count} {noun}s" }
}
