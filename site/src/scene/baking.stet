// The finale, in which a pastry rises, is cut, and opens like a book.
import math { pi }
import ./camera { picture_width }
import ./easing { ease, mix, phase }

// Each of these runs from 0 to 1, in turn.
pub data Baking { rise: F64, cut: F64, open: F64 }

pub fn Baking.at(progress: F64) -> Baking {
  Baking {
    rise: ease(phase(progress, 0.05, 0.5)),
    cut: ease(phase(progress, 0.52, 0.7)),
    open: ease(phase(progress, 0.72, 1.0)),
  }
}

pub type Half = back | front

// A half is drawn as many copies of its outline, which shrink toward its far end. `depth` is 0 for
// the rib at the cut, and `bulge` is 0 in a groove of the crust and 1 on a ridge.
pub data Rib { key number: Int, depth: F64, bulge: F64, transform: Text }

const rib_count = 30
const half_depth = 150.0

// The table is seen at a slant, so distances toward the eye look this much shorter.
const foreshortening = 0.42

// The direction from the spine along the cut, clockwise from the right.
fn Baking.angle(self, half: Half) -> F64 {
  match half {
    :back => mix(0.5, 0.36, @open)
    :front => mix(0.5, pi - 0.36, @open)
  }
}

pub fn Baking.shows_face(self, half: Half) -> Bool { half == :back or @angle(half) > pi / 2.0 }

// The ribs of a pastry of this length, in the order to paint them.
pub fn Baking.ribs(self, half: Half, length: F64) -> List<Rib> {
  ribs = List.filled_by(rib_count, number => {
    depth = F64(number) / F64(rib_count)
    Rib { number, depth, bulge: bulge_at(depth), transform: @plane(half, length, depth) }
  })

  if @shows_face(half) { ribs.reversed() } else { ribs }
}

fn bulge_at(depth: F64) -> F64 { (3.0 * pi * depth).cos().abs() }

// The SVG transform that stands the pastry's outline on the table, at this depth from the cut.
pub fn Baking.plane(self, half: Half, length: F64, depth: F64) -> Text {
  zoom = mix(1.2, 1.0, @open)
  (cos, sin) = (@angle(half).cos() * zoom, @angle(half).sin() * zoom)
  side = if half == :back { 1.0 } else { -1.0 }
  spine_x = picture_width / 2.0 + mix(-0.53 * length, side * 6.0, @open)
  spine_y = mix(375.0 - 0.12 * length, 362.0, @open)

  tall = (1.0 - depth.powi(3)).sqrt() * mix(1.0, 0.93 + 0.07 * bulge_at(depth), @rise)
  wide = mix(0.55, 1.0, tall)
  (along, away) = ((1.0 - wide) * length / 2.0, side * depth * half_depth)
  x = spine_x + along * cos + away * sin
  y = spine_y + (along * sin - away * cos) * foreshortening

  // Ribs that were seen exactly edge on would have gaps between them.
  breadth = max(cos.abs(), 0.12).copysign(cos)
  numbers = [
    wide * breadth,
    wide * sin * foreshortening,
    0.0,
    tall * zoom * mix(0.35, 1.0, @rise),
    x,
    y,
  ]
  "matrix({numbers.map(it => it.to_fixed(3)).join(" ")})"
}
