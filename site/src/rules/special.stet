// The special of the day, which is made up from its date and so is the same for everyone.
import random { Rng }
import time { Date }
import ./layers { Layer, Row, Stack, row_of }
import ./menu { Order }
import ./sheet { Sheet }
import ./solver { can_fill }

const par = 4
const id_prefix = "special-"

const weekdays: List<Text> = [
  "Monday", "Tuesday", "Wednesday", "Thursday", "Friday", "Saturday", "Sunday",
]

const shapes: List<Text> = ["Twist", "Parcel", "Pillow", "Strudel", "Danish", "Lattice"]

pub fn id_for(day: Date) -> Text { "{id_prefix}{day}" }

pub fn with_id(id: Str) -> Order? {
  // Every special can be filled in par, and in no fewer moves.
  claim if result is some(order) {
    can_fill(order.sheet, order.slice, order.par)
      and not can_fill(order.sheet, order.slice, order.par - 1)
  }

  for_day(try Date.parse(try id.strip_prefix(id_prefix)))
}

// Plays at random until that makes a slice that looks good, and can't be made in fewer moves.
fn for_day(day: Date) -> Order {
  var rng = random.new(day.day_number())
  loop {
    start = dotted_sheet(edit rng)
    slice = random_slice(start, edit rng) else continue
    if not is_appetizing(slice) or solver.solve(start, slice, par - 1) is not none { continue }
    return Order {
      id: id_for(day),
      name: "{weekdays[day.weekday() - 1]} {shapes[rng.below(shapes.size)]}",
      customer: "the shop window",
      wish: "Something new each day, to stop them in the street.",
      sheet: start,
      slice,
      par,
    }
  }
}

fn dotted_sheet(edit rng: Rng) -> Sheet {
  var squares = row_of("db db dc dc da da d d d d d d")
  rng.shuffle(edit squares)
  Sheet.of(List.filled_by(3, y => squares.chunk(y, 4).list())) else panic("not a rectangle")
}

fn random_slice(start: Sheet, edit rng: Rng) -> Row? {
  claim if result is some(slice) { can_fill(start, slice, par) }

  var current = start
  for made in 0..par {
    invariant every slice: Row {
      if can_fill(current, slice, par - made) { can_fill(start, slice, par) }
    }

    move = try rng.choice(solver.legal_moves(current))
    current = current.after(move) catch _ { panic("a legal move was refused") }
  }

  rng.choice(current.as_seen().rows)
}

fn is_appetizing(slice: [Stack]) -> Bool {
  3 <= slice.size <= 8 and slice.all(is_wrapped) and slice.any(stack => stack != slice[0])
}

fn is_wrapped(stack: Stack) -> Bool {
  3 <= stack.size <= 7 and stack.first() == Layer.dough and stack.last() == Layer.dough
}
