import ../rules/layers { stack_of }
import ./camera { picture_height }

test "on a sheet of any shape, the handles are in the picture, in order and apart" {
  (length, depth, height) = (each(1..=12), each(1..=4), each(1, 2, 5, 40))
  rows = List.filled(depth, List.filled(length, stack_of("d".repeat(height))))
  slab = Sheet.of(rows) else panic("not a sheet")
  radius = handle_size / 2.0
  for part in slab.parts() {
    place = handle_place(slab, part)
    expect radius <= place.x <= picture_width - radius
      and radius <= place.y <= picture_height - radius
    for other in slab.parts().filter(it => it != part) {
      step = (handle_place(slab, other).x - place.x, handle_place(slab, other).y - place.y)
      expect max(step.0.abs(), step.1.abs()) > handle_size
      if other.side == part.side and other.line > part.line {
        expect (if part.side.is_lengthwise { step.0 } else { step.1 }) > 0.0
      }
    }
  }
}
