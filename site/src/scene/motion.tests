import ../rules/layers { Layer }
import ../rules/sheet { sheet_of }
import ../rules/solver

// Where the middle of each layer is in the picture.
fn layers_in(drawn: Scene) -> List<(Layer, camera.Point)> {
  var found = List<(Layer, camera.Point)>()
  for block in drawn.blocks.filter(it => it.opacity > 0.0) {
    for z, layer in block.stack {
      found.push((layer, drawn.camera.project(block.frame.at(0.5, 0.5, F64(z) + 0.5))))
    }
  }

  found
}

fn look_the_same(a: Scene, b: Scene) -> Bool {
  (ours, theirs) = (layers_in(a), layers_in(b))
  ours.size == theirs.size and theirs.all(((layer, place)) => {
    ours.any(((other, at)) => other == layer and (at.x - place.x).hypot(at.y - place.y) < 0.01)
  })
}

// The animation turns solids about a hinge, and the rules rearrange lists, so each checks the
// other.
test "a move carries every layer from where it was to where the rules put it" (picks: [u8; 5]) {
  var before = sheet_of("dbd d dcd / d dad dabd / dcd d d")
  for pick in picks {
    moves = solver.legal_moves(before)
    if moves.is_empty() { return }
    move = moves[Int(pick) % moves.size]
    after = before.after(move)
    expect look_the_same(Motion { before, move, after }.scene(), scene.at_rest(before))
    expect look_the_same(
      Motion { before, move, after, progress: 1.0 }.scene(),
      scene.at_rest(after),
    )
    before = after
  }
}
