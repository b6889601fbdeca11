// The orders that players make for each other.
import json { Json }
import unicode
import ./judging { matches }
import ./layers { Row, Stack, merged, without_repeats }
import ./layout { Layout }
import ./letters { row_letters, rows_are_told_apart, sheet_letters, sheets_are_told_apart }
import ./menu { Order }
import ./sheet { Sheet }
import ./solver { can_fill, has_order }
import ./way { Way }

part proofs/home_made

pub const max_moves = 5
pub const max_name_length = 30
pub const default_name = "Home-Made Pastry"

// A square starts with two layers at most, and a move can only double the tallest stack.
const max_layers = 64

// What a maker asks for. It's an order only once `solved` has found a way to fill it.
pub data Design { layout: Layout, slice: Row, name: Text }

// A design as it's written in an address or in storage, where anyone may have changed it.
pub data Link { sheet: Text, slice: Text, name: Text }
pub Link is Json

pub fn is_named(typed: Str) -> Bool { not unicode.trim(typed).is_empty() }

// Returns none if it's too long, or has a line break, which the name's field can't hold.
pub fn name_from(typed: Str) -> Text? {
  if not is_named(typed) { return default_name }
  if typed.has('\n') or typed.has('\r') { return none }
  if unicode.grapheme_count(typed) > max_name_length { return none }
  typed
}

pub fn Design.link(self) -> Link {
  Link { sheet: letters.write_layout(@layout), slice: letters.write_row(@slice), name: @name }
}

pub fn Link.design(self) -> Design? {
  slice = (try letters.read_row(@slice)).map(stack => merged(stack))
  if slice.any(stack => stack.size > max_layers) { return none }
  Design { layout: try letters.read_layout(@sheet), slice, name: try name_from(@name) }
}

// Scores and half-made pastries are saved under this, so it mustn't change.
pub fn Design.id(self) -> Text {
  claim result.bytes == id_of_puzzle(@layout.sheet, @slice)

  seen = @slice.map(stack => merged(stack))
  (near, far) = (letters.write_row(seen), letters.write_row(seen.reversed()))
  "home-made:{letters.write_layout(@layout)}:{if far < near { far } else { near }}"
}

// This takes par on trust, so it's only for showing. An order to play comes from `solved`.
pub fn Design.with_par(self, par: Size) -> Order {
  Order {
    id: @id(),
    name: @name,
    customer: "a friend",
    wish: "Dreamed up in the test kitchen.",
    sheet: @layout.sheet,
    slice: @slice,
    par,
  }
}

// This can take seconds.
pub fn Design.solved(self) -> Order? {
  // It's an order exactly when the kitchen could have made it.
  claim (result is not none)
    == (can_fill(@layout.sheet, @slice, 5) and not has_order(@layout.sheet, @slice))
  claim if result is some(order) {
    order.sheet == @layout.sheet
      and order.slice == @slice
      and order.name == @name
      and order.id.bytes == id_of_puzzle(order.sheet, order.slice)
  }

  // Whatever its link said, it can be filled in par, and in no fewer moves.
  claim if result is some(order) {
    1 <= order.par <= 5
      and can_fill(order.sheet, order.slice, order.par)
      and not can_fill(order.sheet, order.slice, order.par - 1)
  }

  // Its hints have a way to follow.
  claim if result is some(order) {
    order.way is some(way)
      and way.start == order.sheet
      and way.slice == order.slice
      and way.moves.size == order.par
  }

  way = try Way.find(@layout.sheet, @slice, max_moves)
  if way.moves.is_empty() { return none }
  Order { ..@with_par(way.moves.size), way }
}
