// What there is to draw on the bench.
import ../rules/sheet { Sheet }
import ./block { Block }
import ./camera { Camera }
import ./space { Frame, Vector }

// The blocks are in the order to paint them.
pub data Scene { camera: Camera, blocks: List<Block> }

pub fn at_rest(sheet: Sheet) -> Scene {
  Scene { camera: camera_for(sheet), blocks: blocks_of(sheet, layer_height(sheet)) }
}

pub fn camera_for(sheet: Sheet) -> Camera {
  camera.fitting(Vector { x: F64(sheet.length()), y: F64(sheet.depth()), z: height_of(sheet) })
}

pub fn height_of(sheet: Sheet) -> F64 { F64(most_layers(sheet)) * layer_height(sheet) }

// Rolling thins the layers by less than half, so that they can still be seen. A very tall pile is
// squashed to fit the picture.
pub fn layer_height(sheet: Sheet) -> F64 {
  min(0.19 * (0.8).powi(sheet.rolls), 2.0 / F64(most_layers(sheet)))
}

pub fn most_layers(sheet: Sheet) -> Int {
  sheet.rows.flat_map(row => row.map(stack => stack.size)).max() else 0
}

pub fn layers_at(sheet: Sheet, place: Vector) -> Int {
  sheet.at(place.x.floor().to_int_clamped(), place.y.floor().to_int_clamped()).size
}

// One block for each square, from the back left to the front right.
pub fn blocks_of(sheet: Sheet, thickness: F64) -> List<Block> {
  var blocks = List<Block>()
  for y, row in sheet.rows {
    for x, stack in row {
      frame = Frame {
        origin: Vector { x: F64(x), y: F64(y) },
        along: Vector { x: 1.0 },
        across: Vector { y: 1.0 },
        up: Vector { z: thickness },
      }

      blocks.push(Block { stack, frame })
    }
  }

  blocks
}
