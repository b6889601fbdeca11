// A stack as a solid, and the faces of it that can be seen.
import ../rules/layers { Layer, Stack }
import ./camera { Camera, toward_eye }
import ./space { Frame, Vector }

// The frame is that of the bottom layer.
pub data Block { stack: Stack, frame: Frame, opacity: F64 = 1.0 }

// A flat face fills the unit square. An edge is one unit wide, and one unit high for each layer.
pub type Surface = flat(Layer) | edge(Stack)
pub data Face { surface: Surface, transform: Text, shade: F64 }

const pat_margin = 0.15

// The faces, in the order to paint them. A filling that lies on top is drawn as a smaller pat.
pub fn Block.faces(self, camera: Camera) -> List<Face> {
  if not layers.has_filling_on_top(@stack) { return box_faces(@stack, @frame, camera) }

  below = @stack.size - 1
  pat_frame = Frame {
    origin: @frame.at(pat_margin, pat_margin, F64(below)),
    along: @frame.along * (1.0 - 2.0 * pat_margin),
    across: @frame.across * (1.0 - 2.0 * pat_margin),
    up: @frame.up * 0.7,
  }

  body = box_faces(@stack[..below], @frame, camera)
  pat = box_faces(@stack[below..], pat_frame, camera)
  if is_facing_us(@frame.up) { body + pat } else { pat + body }
}

pub fn is_facing_us(outward: Vector) -> Bool { outward.dot(toward_eye) > 0.0 }

// Of each pair of opposite faces, just one can be seen.
fn box_faces(stack: [Layer], frame: Frame, camera: Camera) -> List<Face> {
  if stack.is_empty() { return [] }
  Frame { origin, along, across, up } = frame
  outermost = if is_facing_us(up) { stack[stack.size - 1] } else { stack[0] }
  [
    face(:edge(stack), origin, along, (across, up), camera),
    face(:edge(stack), origin, across, (along, up), camera),
    face(:flat(outermost), origin, up * F64(stack.size), (along, across), camera),
  ]
}

// The nearer of two parallel faces, one at `origin` and the other `apart` from it.
fn face(
  take surface: Surface,
  origin: Vector,
  apart: Vector,
  edges: (Vector, Vector),
  camera: Camera,
) -> Face {
  (corner, outward) = if is_facing_us(apart) {
    (origin + apart, apart)
  } else {
    (origin, apart * -1.0)
  }

  light = outward.unit().dot(Vector { x: -0.4, y: 0.35, z: 1.0 })
  Face {
    surface,
    transform: camera.plane(corner, edges.0, edges.1),
    shade: max(0.0, 1.0 - light) * 0.17,
  }
}

// The transform for the patch of bench that's under the block.
pub fn Block.shadow(self, camera: Camera) -> Text {
  camera.plane(flattened(@frame.origin), flattened(@frame.along), flattened(@frame.across))
}

fn flattened(vector: Vector) -> Vector { Vector { ..vector, z: 0.0 } }
