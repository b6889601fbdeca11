// The orders that players make for each other.
import json { Json }
import unicode
import ./judging { matches }
import ./layers { Row, Stack, merged, without_repeats }
import ./layout { Layout }
import ./letters { row_letters, rows_are_told_apart, sheet_letters, sheets_are_told_apart }
import ./menu { Order }
import ./sheet { Sheet }
import ./solver { can_fill, has_order }
import ./way { Way }

part proofs/home_made

pub const max_moves = 5
pub const max_name_length = 30
pub const default_name = "Home-Made Pastry"

// A square starts with two layers at most, and a move can only double the tallest stack.
const max_layers = 64

// A first sheet and the slice to make from it, whatever it's called.
pub data Puzzle { layout: Layout, slice: Row }

// A puzzle under the name that its card and its link have.
pub data Design { puzzle: Puzzle, name: Text }

// A design as it's written in an address or in storage, where anyone may have changed it.
pub data Link { sheet: Text, slice: Text, name: Text }
pub Link is Json

// What's in the name's field, or in a link.
pub type TypedName = blank | given(Text)

// Returns none if it's too long, or has a line break, which the name's field can't hold.
pub fn read_name(typed: Str) -> TypedName? {
  if unicode.trim(typed).is_empty() { return :blank }
  if typed.has('\n') or typed.has('\r') { return none }
  if unicode.grapheme_count(typed) > max_name_length { return none }
  :given(typed)
}

pub fn Design.link(self) -> Link {
  Link {
    sheet: letters.write_layout(@puzzle.layout),
    slice: letters.write_row(@puzzle.slice),
    name: @name,
  }
}

pub fn Link.design(self) -> Design? {
  slice = (try letters.read_row(@slice)).map(stack => merged(stack))
  if slice.any(stack => stack.size > max_layers) { return none }
  Design {
    puzzle: Puzzle { layout: try letters.read_layout(@sheet), slice },
    name: if (try read_name(@name)) is :given(name) { name } else { default_name },
  }
}

// Scores and half-made pastries are saved under this, so it mustn't change.
pub fn Puzzle.id(self) -> Text {
  claim result.bytes == id_of_puzzle(@layout.sheet, @slice)

  seen = @slice.map(stack => merged(stack))
  (near, far) = (letters.write_row(seen), letters.write_row(seen.reversed()))
  "home-made:{letters.write_layout(@layout)}:{if far < near { far } else { near }}"
}

// This takes par on trust, so it's only for showing. An order to play comes from a Solution.
pub fn Design.with_par(self, par: Size) -> Order {
  Order {
    id: @puzzle.id(),
    name: @name,
    customer: "a friend",
    wish: "Dreamed up in the test kitchen.",
    sheet: @puzzle.layout.sheet,
    slice: @puzzle.slice,
    par,
  }
}

// A puzzle that the kitchen could have made, with a shortest way to fill it.
pub type Solution { pub readonly puzzle: Puzzle, way: Way }
  claim @way.start == @puzzle.layout.sheet and @way.slice == @puzzle.slice
  claim 1 <= @way.moves.size <= 5 and can_fill(@way.start, @way.slice, @way.moves.size)

// This can take seconds.
pub fn Puzzle.solve(self) -> Solution? {
  // It makes an order exactly when the kitchen could have made it.
  claim (result is not none)
    == (can_fill(@layout.sheet, @slice, 5) and not has_order(@layout.sheet, @slice))
  claim if result is some(solution) { solution.puzzle == self }

  way = try Way.find(@layout.sheet, @slice, max_moves)
  if way.moves.is_empty() { return none }
  Solution { puzzle: self, way }
}

pub fn Solution.par(self) -> Size { @way.moves.size }

pub fn Solution.order(self, name: Str) -> Order {
  claim result.sheet == @puzzle.layout.sheet
    and result.slice == @puzzle.slice
    and result.name == name
    and result.id.bytes == id_of_puzzle(result.sheet, result.slice)

  // Whatever its link said, it can be filled in par, and in no fewer moves.
  claim 1 <= result.par <= 5
    and can_fill(result.sheet, result.slice, result.par)
    and not can_fill(result.sheet, result.slice, result.par - 1)

  // Its hints have a way to follow.
  claim result.way is some(way)
    and way.start == result.sheet
    and way.slice == result.slice
    and way.moves.size == result.par

  Order { ..Design { puzzle: @puzzle, name }.with_par(@par()), way: @way }
}
