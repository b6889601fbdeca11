// What a pastry is made of, and how a stack of it looks once it's cut.

pub table Layer | letter: Char | label: Str {
  dough         | 'd'          | "dough"
  butter        | 'b'          | "butter"
  chocolate     | 'c'          | "chocolate"
  almond        | 'a'          | "almond paste"
}

// The layers on one square, from the bottom up.
pub type Stack = List<Layer>

// A line of stacks, from left to right. A slice shows one of these.
pub type Row = List<Stack>

pub fn Layer.is_filling(self) -> Bool { self != :dough }

pub fn has_filling_on_top(stack: [Layer]) -> Bool {
  claim result == (stack.size > 0 and stack[stack.size - 1] is :butter | :chocolate | :almond)

  stack.last() is some(top) and top.is_filling()
}

// The stack as a customer sees it, where touching layers of one kind count as one.
pub fn merged(stack: [Layer]) -> Stack {
  claim result == without_repeats(stack)
  claim without_repeats(result) == result

  var seen = List<Layer>()
  for layer in stack {
    if seen.last() != layer { seen.push(layer) }
  }

  seen
}

pub spec fn without_repeats(stack: [Layer]) -> [Layer] {
  claim result.last() == stack.last() and result.first() == stack.first()

  top = stack.last() else return []
  below = stack[..stack.size - 1]
  if below.last() == top { without_repeats(below) } else { without_repeats(below) + [top] }
}

// Doubling a layer, anywhere in a stack, never changes what the customer sees.
pub proof fn touching_layers_count_as_one(below: [Layer], layer: Layer, above: [Layer]) {
  claim without_repeats(below + [layer, layer] + above) == without_repeats(below + [layer] + above)

  if above.size > 0 {
    touching_layers_count_as_one(below, layer, above[..above.size - 1])
  }
}

// Nothing else is ever hidden from the customer.
pub proof fn different_layers_all_count(stack: [Layer]) {
  require every i in 1..stack.size { stack[i - 1] != stack[i] }
  claim without_repeats(stack) == stack

  if stack.size > 0 { different_layers_all_count(stack[..stack.size - 1]) }
}

// How a folded stack looks depends only on how its two halves looked.
pub proof fn halves_decide_the_look(under: [Layer], lifted: [Layer]) {
  claim without_repeats(under + lifted.reversed())
    == joined(without_repeats(under), without_repeats(lifted).reversed())

  merging_joins(under, lifted.reversed())
  merging_reverses(lifted)
}

pub spec fn joined(below: [Layer], above: [Layer]) -> [Layer] {
  if above.size > 0 and below.last() == above[0] { below + above[1..] } else { below + above }
}

proof fn merging_joins(below: [Layer], above: [Layer]) {
  claim without_repeats(below + above) == joined(without_repeats(below), without_repeats(above))

  if above.size > 0 { merging_joins(below, above[..above.size - 1]) }
}

proof fn merging_reverses(stack: [Layer]) {
  claim without_repeats(stack.reversed()) == without_repeats(stack).reversed()

  if stack.last() is some(top) {
    below = stack[..stack.size - 1]
    merging_reverses(below)
    merging_joins([top], below.reversed())
  }
}

// Reads a row that's written in the source. In "d dbd", the second stack has butter inside.
pub fn row_of(letters: Str) -> Row { letters.trim().split(' ').list().map(word => stack_of(word)) }

pub fn stack_of(letters: Str) -> Stack { read_stack(letters) else panic("not a stack") }

// Returns none if there are no letters, or one of them isn't a layer's.
pub fn read_stack(letters: Str) -> Stack? {
  if letters.is_empty() { return none }
  var stack = List<Layer>()
  for letter in letters.chars {
    stack.push(try Layer.all.first_where(it => it.letter == letter))
  }

  stack
}
