// The space above the bench, measured in squares. x runs to the right, y toward the player and z
// up.

pub data Vector { x: F64 = 0.0, y: F64 = 0.0, z: F64 = 0.0 }
pub Vector is vector

pub fn Vector.dot(self, other: Vector) -> F64 { @x * other.x + @y * other.y + @z * other.z }
pub fn Vector.unit(self) -> Vector { self / @dot(self).sqrt() }

// A corner of a box and the three edges that leave it. For a box that's lying on the bench, that's
// the back left corner of its base.
pub data Frame { origin: Vector, along: Vector, across: Vector, up: Vector }

pub fn Frame.at(self, x: F64, y: F64, z: F64) -> Vector {
  @origin + @along * x + @across * y + @up * z
}

// A level line to fold about. `outward` is level too, and points from it to the side that lifts.
pub data Hinge { pivot: Vector, outward: Vector }

pub fn Hinge.turn(self, step: Vector, angle: F64) -> Vector {
  (out, up) = (step.dot(@outward), step.z)
  new_out = out * angle.cos() - up * angle.sin()
  new_up = out * angle.sin() + up * angle.cos()
  step + @outward * (new_out - out) + Vector { z: new_up - up }
}

pub fn Hinge.swing(self, frame: Frame, angle: F64) -> Frame {
  Frame {
    origin: @pivot + @turn(frame.origin - @pivot, angle),
    along: @turn(frame.along, angle),
    across: @turn(frame.across, angle),
    up: @turn(frame.up, angle),
  }
}
