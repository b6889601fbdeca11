// Which move a drag across the sheet asks for.
import math { pi }
import ../rules/sheet { Move, Part, Sheet, Side }
import ./camera { Point }
import ./scene
import ./space { Vector }
import ./tool { Tool }

// Both ends are on the sheet's grid.
pub data Drag { from: Vector, to: Vector }

// `reach` is how far the drag has taken the move, from 0 to 1.
pub data Intent { move: Move, reach: F64 }

// A shorter drag is a slip, or a change of mind.
const shortest_drag = 0.35

// A press this near the sheet takes hold of its edge.
const grab_margin = 0.6

// The place on the pastry that's seen at a point of the picture, or else the place on the bench.
pub fn place_under(sheet: Sheet, point: Point) -> Vector {
  (lens, thickness) = (scene.camera_for(sheet), scene.layer_height(sheet))
  for level in reverse 1..=scene.most_layers(sheet) {
    place = lens.unproject(point, F64(level) * thickness)
    if scene.layers_at(sheet, place) >= level { return place }
  }

  lens.unproject(point, 0.0)
}

pub fn can_grab(sheet: Sheet, place: Vector) -> Bool {
  -grab_margin < place.x < F64(sheet.length()) + grab_margin
    and -grab_margin < place.y < F64(sheet.depth()) + grab_margin
}

// A drag stays at the height where it began.
pub fn Drag.pull_to(edit self, sheet: Sheet, point: Point) {
  @to = scene.camera_for(sheet).unproject(point, @from.z)
}

pub fn Drag.intent(self, tool: Tool, sheet: Sheet) -> Intent? {
  heading = @heading()
  (from, to) = if heading.is_lengthwise { (@from.x, @to.x) } else { (@from.y, @to.y) }
  span = sheet.span(heading)
  if (to - from).abs() < shortest_drag or span == 1 { return none }

  held = from.floor().to_int_clamped(0, span - 1)
  match tool {
    :fold => {
      // As with paper, the crease falls halfway between where a spot was and where it's taken.
      (first, last) = if to > from { (held + 1, span - 1) } else { (1, held) }
      if first > last { return none }
      line = ((from + to) / 2.0).round().to_int_clamped(first, last)
      Intent {
        move: :fold(Part { side: opposite(heading), line }),
        reach: turn_to_follow(from, to, line),
      }
    }
    :trim => {
      offcut = Part { side: heading, line: if to > from { held } else { held + 1 } }
      if not sheet.has(offcut) { return none }
      Intent { move: :trim(offcut), reach: min((to - from).abs() / 3.0, 0.35) }
    }
  }
}

fn Drag.heading(self) -> Side {
  step = @to - @from
  if step.x.abs() >= step.y.abs() {
    return if step.x > 0.0 { :right } else { :left }
  }

  if step.y > 0.0 { :front } else { :back }
}

table opposite(side: Side) -> Side {
  :left  => :right
  :right => :left
  :back  => :front
  :front => :back
}

// The turn that keeps the held spot above the pointer. It stops short of flat until it's let go.
fn turn_to_follow(from: F64, to: F64, line: Int) -> F64 {
  radius = max(0.5, (F64(line) - from).abs())
  min(0.85, (1.0 - (to - from).abs() / radius).clamp(-1.0, 1.0).acos() / pi)
}
