// The scene partway through a move.
import math { pi }
import ../rules/sheet { Move, Part, Sheet, Side }
import ./block { Block, is_facing_us }
import ./camera
import ./easing { ease, mix, phase }
import ./scene { Scene, blocks_of, camera_for, layer_height }
import ./space { Frame, Hinge, Vector }

// `reach` is how far the player has taken the move by hand, and `progress` is how much of the rest
// has played out since they let go. Both run from 0 to 1.
pub data Motion { before: Sheet, move: Move, after: Sheet, reach: F64 = 0.0, progress: F64 = 0.0 }

pub fn Motion.scene(self) -> Scene {
  blocks = match @move {
    :fold(flap) => @folding(flap)
    :trim(offcut) => @trimming(offcut)
    :roll => @rolling()
  }

  var last_camera = camera_for(@after)
  last_camera.focus += @new_origin()
  var lens = camera_for(@before).toward(last_camera, ease(@progress))

  // The camera backs away while a flap is in the air.
  if @move is :fold(_) { lens.scale *= 1.0 - 0.22 * (pi * ease(@progress)).sin() }
  Scene { camera: lens, blocks }
}

// Where the new sheet's back left corner lies on the old sheet's grid.
fn Motion.new_origin(self) -> Vector {
  match @move {
    :fold(part) | :trim(part) => {
      start = if part.side is :left | :back {
        part.line
      } else {
        part.line - @after.span(part.side)
      }

      axis(part.side) * F64(start)
    }
    :roll => Vector {}
  }
}

fn axis(side: Side) -> Vector {
  if side.is_lengthwise { Vector { x: 1.0 } } else { Vector { y: 1.0 } }
}

fn outward(side: Side) -> Vector {
  axis(side) * (if side is :left | :back { -1.0 } else { 1.0 })
}

fn holds(part: Part, block: Block) -> Bool {
  from_line = block.frame.at(0.5, 0.5, 0.0) - axis(part.side) * F64(part.line)
  from_line.dot(outward(part.side)) > 0.0
}

fn Motion.extent(self) -> F64 { mix(@reach, 1.0, ease(phase(@progress, 0.0, 0.8))) }

fn Motion.thickness(self) -> F64 { mix(layer_height(@before), layer_height(@after), @progress) }

// The flap swings over in one piece, high enough to clear everything. Then each of its stacks drops
// onto whatever is beneath it.
fn Motion.folding(self, flap: Part) -> List<Block> {
  hinge = Hinge {
    pivot: axis(flap.side) * F64(flap.line)
      + Vector { z: F64(scene.most_layers(@after)) * @thickness() / 2.0 },
    outward: outward(flap.side),
  }

  angle = pi * @extent()
  all = blocks_of(@before, @thickness())
  staying = all.filter(block => not holds(flap, block))
  var lifted = all.filter(block => holds(flap, block)).map(block => @swung(block, hinge))
  grain = hinge.turn(axis(flap.side), angle)
  if not is_facing_us(grain) {
    lifted.sort_by(block => -block.frame.origin.dot(grain).round_to(3))
  }

  // Whatever is nearer to the eye is painted later.
  is_flap_nearer = is_facing_us(hinge.turn(hinge.outward, angle / 2.0))
  is_bend_nearer = is_facing_us(hinge.outward) and not is_facing_us(lifted[0].frame.up)
  blocks = if is_flap_nearer { staying + lifted } else { lifted + staying }
  if is_bend_nearer { blocks + @bend(flap, hinge) } else { @bend(flap, hinge) + blocks }
}

fn Motion.swung(self, block: Block, hinge: Hinge) -> Block {
  landing = hinge.swing(block.frame, pi).at(0.5, 0.5, F64(block.stack.size))
  gap = landing.z - F64(scene.layers_at(@before, landing)) * @thickness()

  var frame = hinge.swing(block.frame, pi * @extent())
  frame.origin += frame.up.unit() * gap * ease(phase(@progress, 0.7, 1.0))
  Block { ..block, frame }
}

const bend_strips = 8

// Strips of dough that curve round the hinge, and join the flap to the rest until it lands.
fn Motion.bend(self, flap: Part, hinge: Hinge) -> List<Block> {
  step = pi * @extent() / F64(bend_strips)
  if step == 0.0 or @progress > 0.8 { return [] }
  crease = if flap.side.is_lengthwise {
    Vector { y: F64(@before.depth()) }
  } else {
    Vector { x: F64(@before.length()) }
  }

  first = Frame {
    origin: Vector { ..hinge.pivot, z: 0.0 },
    along: hinge.turn(hinge.outward, step / 2.0) * (hinge.pivot.z * step),
    across: crease,
    up: Vector { z: @thickness() },
  }

  strips = List.filled_by(bend_strips, i => Block {
    stack: [:dough],
    frame: hinge.swing(first, step * F64(i)),
  })

  strips.sorted_by(strip => strip.frame.origin.dot(camera.toward_eye))
}

fn Motion.trimming(self, offcut: Part) -> List<Block> {
  var blocks = blocks_of(@before, @thickness())
  for edit block in blocks {
    if not holds(offcut, block) { continue }
    block.frame.origin += outward(offcut.side) * (1.5 * @extent())
    block.opacity = 1.0 - @extent().sqrt()
  }

  blocks
}

// The pin runs from left to right. The dough behind it is stretched, and pushes the rest ahead.
fn Motion.rolling(self) -> List<Block> {
  blocks_of(@before, layer_height(@before)).flat_map(block => @rolled_out(block))
}

// A block becomes two as soon as the pin reaches it.
fn Motion.rolled_out(self, block: Block) -> List<Block> {
  x = block.frame.origin.x
  flattened = phase(@rolled_length(), x, x + 1.0)
  var frame = block.frame
  frame.origin.x += min(x, @rolled_length())
  if flattened == 0.0 { return [Block { ..block, frame }] }

  frame.along.x = mix(0.5, 1.0, flattened)
  frame.up.z = mix(layer_height(@before), layer_height(@after), flattened)
  next = Frame { ..frame, origin: frame.origin + frame.along }
  [Block { ..block, frame }, Block { ..block, frame: next }]
}

fn Motion.rolled_length(self) -> F64 { F64(@before.length()) * ease(@progress) }

// Where the rolling pin touches the back edge of the sheet.
pub fn Motion.pin_place(self) -> Vector {
  Vector { x: 2.0 * @rolled_length(), z: scene.height_of(@after) }
}
