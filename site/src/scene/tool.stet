// The two tools that work along a grid line, and where their handles go.
import ../rules/sheet { Move, Part, Sheet }
import ./camera { Point }
import ./scene
import ./space { Vector }

pub type Tool = fold | trim

pub fn Tool.used_on(self, part: Part) -> Move {
  match self {
    :fold => :fold(part)
    :trim => :trim(part)
  }
}

// Handles shrink when the lines are close together, so that they never overlap.
pub fn handle_size(sheet: Sheet, part: Part) -> F64 {
  spacing = if part.side.is_lengthwise { 1.0 } else { camera.toward_eye.z }
  min(56.0, scene.camera_for(sheet).scale * spacing)
}

// Each line has a pair of handles, beyond the front edge or the right edge.
pub fn handle_place(sheet: Sheet, part: Part) -> Point {
  lens = scene.camera_for(sheet)
  rank = if part.side is :left | :back { 0.5 } else { 1.5 }
  distance = (10.0 + handle_size(sheet, part) * rank) / lens.scale
  line = F64(part.line)
  lens.project(
    if part.side.is_lengthwise {
      Vector { x: line, y: F64(sheet.depth()) + distance / camera.toward_eye.z }
    } else {
      Vector { x: F64(sheet.length()) + distance, y: line }
    }
  )
}

// Where a line leaves the sheet, on its way to its handles.
pub fn line_end(sheet: Sheet, part: Part) -> Point {
  (x, y) = if part.side.is_lengthwise {
    (part.line, sheet.depth())
  } else {
    (sheet.length(), part.line)
  }

  scene.camera_for(sheet).project(Vector { x: F64(x), y: F64(y) })
}
