// How the page speaks of moves and rows.
import ../rules/hints { Hint }
import ../rules/home_made { max_moves }
import ../rules/job { Obstacle }
import ../rules/sheet { Move, Part, Sheet, bench_length, max_rolls }

pub fn row_name(y: Int) -> Char { Char(u8(y) + 'A') }

pub fn move_name(sheet: Sheet, move: Move) -> Text {
  match move {
    :fold(flap) => "Fold over the {part_name(sheet, flap)}"
    :trim(offcut) => "Trim off the {part_name(sheet, offcut)}"
    :roll => "Roll it out"
  }
}

fn part_name(sheet: Sheet, part: Part) -> Text {
  count = if part.side is :left | :back { part.line } else { sheet.span(part.side) - part.line }
  noun = if part.side.is_lengthwise { "column" } else { "row" }
  if count == 1 { "{part.side.name} {noun}" } else { "{part.side.name} {count} {noun}s" }
}

pub fn explain(sheet: Sheet, obstacle: Obstacle) -> Text {
  match obstacle {
    :in_sheet(:no_such_line) => "There's no line there."
    :in_sheet(:filling_exposed) if sheet.is_one_square() =>
      "That filling would stick to the pin. Undo a move, or start over."
    :in_sheet(:filling_exposed) =>
      "That filling would stick to the pin. Cover it or trim it off before you roll."
    :in_sheet(:too_long) =>
      "There's no room to roll. The bench is only {bench_length} squares long."
    :in_sheet(:too_thin) => "The dough would tear. It can only be rolled {max_rolls} times."
    :out_of_moves =>
      "A home-made order can't take more than {max_moves} moves. Undo one to try another."
  }
}

// The count includes the roll.
pub fn explain_dropped(count: Int) -> Text {
  what = match count {
    1 => "a roll was"
    2 => "a roll and the move after it were"
    else => "a roll and the {count - 1} moves after it were"
  }

  "The new filling would stick to the pin, so {what} dropped."
}

// There's no line left to work along.
pub fn advise_on_one_square(sheet: Sheet) -> Text {
  if sheet.roll_refusal() is none {
    "There's only one square left. Roll it out, or undo a move."
  } else {
    "There's only one square left. Undo a move, or start over."
  }
}

pub fn suggest(sheet: Sheet, hint: Hint) -> Text {
  match hint {
    :make(move, 1) => "{move_name(sheet, move)}, and it's ready."
    :make(move, remaining) => "{move_name(sheet, move)}. You can finish in {remaining} moves."
    :bake => "There's nothing left to do but bake it."
    :go_back => "The chef can't see a short way from here. Undo a move, and ask again."
  }
}
