// An oblique view of the bench, from in front, above and a little to the right. Front faces keep
// their true shape, so the edge of the sheet looks like the diagram on the order card.
import ./easing { mix }
import ./space { Vector }

pub const picture_width = 800.0
pub const picture_height = 540.0

pub const toward_eye = Vector { x: 0.36, y: 1.0, z: 0.66 }

pub data Point { x: F64, y: F64 }

// `focus` is drawn near the middle of the picture, and a square is `scale` units wide.
pub data Camera { focus: Vector, scale: F64 }

// This is off center to leave room for the handles, below the sheet and to its right.
const middle = Point { x: 378.0, y: 246.0 }

// A camera that shows all of a box that has one corner at the origin.
pub fn fitting(size: Vector) -> Camera {
  width = size.x + size.y * toward_eye.x
  height = size.z + size.y * toward_eye.z
  Camera { focus: size / 2.0, scale: min(140.0, min(640.0 / width, 320.0 / height)) }
}

pub fn Camera.toward(self, other: Camera, amount: F64) -> Camera {
  Camera {
    focus: @focus + (other.focus - @focus) * amount,
    scale: mix(@scale, other.scale, amount),
  }
}

fn Camera.offset(self, step: Vector) -> Point {
  Point {
    x: (step.x - step.y * toward_eye.x) * @scale,
    y: (step.y * toward_eye.z - step.z) * @scale,
  }
}

pub fn Camera.project(self, place: Vector) -> Point {
  offset = @offset(place - @focus)
  Point { x: middle.x + offset.x, y: middle.y + offset.y }
}

// The place at this height that's drawn at a point.
pub fn Camera.unproject(self, point: Point, z: F64) -> Vector {
  y = ((point.y - middle.y) / @scale + z - @focus.z) / toward_eye.z
  x = (point.x - middle.x) / @scale + y * toward_eye.x
  Vector { x: @focus.x + x, y: @focus.y + y, z }
}

// The SVG transform that lays the unit square on the parallelogram with these edges.
pub fn Camera.plane(self, corner: Vector, first: Vector, second: Vector) -> Text {
  points = [@offset(first), @offset(second), @project(corner)]
  "matrix({points.map(it => "{it.x.to_fixed(2)} {it.y.to_fixed(2)}").join(" ")})"
}
