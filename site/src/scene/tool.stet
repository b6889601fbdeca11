// The two tools that work along a grid line, and where their handles go.
import ../rules/sheet { Move, Part, Sheet }
import ./camera { Point, picture_width, toward_eye }
import ./scene
import ./space { Vector }

pub type Tool = fold | trim

pub fn Tool.used_on(self, part: Part) -> Move {
  match self {
    :fold => :fold(part)
    :trim => :trim(part)
  }
}

// This is a little over 24 px on a phone that's 390 px wide.
pub const handle_size = 56.0

// The least distance from one handle's middle to the next.
const pitch = handle_size + 1.0
const margin = 10.0

// Each line has a pair of handles, beyond the front edge or the right edge. When the lines are too
// close together for them, the pairs fan out from the middle of that edge.
pub fn handle_place(sheet: Sheet, part: Part) -> Point {
  spacing = if part.side.is_lengthwise { 1.0 } else { toward_eye.z }
  shortfall = max(0.0, pitch - scene.camera_for(sheet).scale * spacing)
  aside = shortfall * (F64(part.line) - F64(sheet.span(part.side)) / 2.0)
  out = pitch * if part.side is :left | :back { 0.5 } else { 1.5 }
  end = line_end(sheet, part)
  if not part.side.is_lengthwise {
    return Point { x: min(end.x + margin, picture_width - 2.0 * pitch) + out, y: end.y + aside }
  }

  // A fan hangs straight down, and far enough from the sheet for its leaders to be followed.
  slant = if shortfall > 0.0 { 0.0 } else { toward_eye.x / toward_eye.z }
  down = margin + 4.0 * shortfall + out
  Point { x: end.x + aside - slant * down, y: end.y + down }
}

// Where a line leaves the sheet, on its way to its handles.
pub fn line_end(sheet: Sheet, part: Part) -> Point {
  (x, y) = if part.side.is_lengthwise {
    (part.line, sheet.depth())
  } else {
    (sheet.length(), part.line)
  }

  scene.camera_for(sheet).project(Vector { x: F64(x), y: F64(y) })
}
