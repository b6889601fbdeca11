// The shapes in a baked pastry's cut face. x runs from its left end, and y is 0 at its base.
import math { pi }
import ../rules/layers { Layer, Row, Stack, merged }
import ./camera { Point }
import ./easing { ease, mix, phase }

pub type Loaf { stacks: Row }

// A filling that runs unbroken through `length` stacks, as the layer at `level` in each.
pub data Seam { filling: Layer, start: Int, length: Int, level: Int }

// Each end is sealed with this much plain crust.
const end_length = 20.0

pub fn Loaf.new(slice: [Stack]) -> Loaf { Loaf { stacks: slice.map(stack => merged(stack)) } }

fn Loaf.stack_width(self) -> F64 { min(170.0, 290.0 / F64(@stacks.size)) }
pub fn Loaf.length(self) -> F64 { @stack_width() * F64(@stacks.size) + 2.0 * end_length }

// More layers stand taller, but never too tall for the picture.
fn Loaf.stack_height(self, index: Int) -> F64 {
  count = F64(@stacks[index.clamp(0, @stacks.size - 1)].size)
  290.0 * count / (count + 2.0)
}

pub fn Loaf.height_at(self, x: F64) -> F64 {
  along = (x - end_length) / @stack_width() - 0.5
  index = along.floor().to_int_clamped()
  dome = 0.88 + 0.12 * (pi * x / @length()).sin()
  dome * mix(@stack_height(index), @stack_height(index + 1), ease(along - along.floor()))
}

// The point that's this share of the way from the base to the top. The layers pinch together at
// the ends, and ripple a little in between.
pub fn Loaf.point(self, x: F64, share: F64) -> Point {
  nearness = phase(min(x, @length() - x), 70.0, 0.0)
  fullness = (1.0 - nearness.pow(2.4)).pow(0.42)
  ripple = 1.6 * (x / 13.0 + share * 11.0).sin() * (pi * share).sin()
  Point { x, y: ripple - @height_at(x) * mix(0.38, share, fullness) }
}

// The points crowd toward each end, where the curve is tightest.
fn curve(from: F64, to: F64, point_at: fn(F64) -> Point) -> Text {
  points = List.filled_by(41, i => point_at(mix(from, to, ease(F64(i) / 40.0))))
  points.map(it => "{it.x.to_fixed(1)},{it.y.to_fixed(1)}").join(" ")
}

pub fn Loaf.outline(self) -> Text {
  "M{curve(0.0, @length(), x => @point(x, 1.0))} {curve(@length(), 0.0, x => @point(x, 0.0))}Z"
}

// A line that follows the layers, between two shares of the length.
pub fn Loaf.contour(self, share: F64, from: F64, to: F64) -> Text {
  "M{curve(from * @length(), to * @length(), x => @point(x, share))}"
}

pub fn Loaf.seams(self) -> List<Seam> {
  var seams = List<Seam>()
  for x, stack in @stacks {
    for level, filling in stack {
      if not filling.is_filling() or @carries_on(x, level) { continue }
      var length = 1
      while @carries_on(x + length, level) { length += 1 }
      seams.push(Seam { filling, start: x, length, level })
    }
  }

  seams
}

// Whether this layer lines up with one of its own kind in the stack to the left.
fn Loaf.carries_on(self, x: Int, level: Int) -> Bool {
  left = @stacks.get(x - 1) else return false
  stack = @stacks.get(x) else return false
  left.size == stack.size and left[level] == stack[level]
}

fn Loaf.ends_of(self, seam: Seam) -> (F64, F64) {
  from = end_length + F64(seam.start) * @stack_width()
  (from + 1.0, from + F64(seam.length) * @stack_width() - 1.0)
}

// The line along a seam where it catches the light.
pub fn Loaf.seam_glint(self, seam: Seam) -> Text {
  (from, to) = @ends_of(seam)
  share = (F64(seam.level) + 0.65) / F64(@stacks[seam.start].size)
  "M{curve(from + 10.0, to - 10.0, x => @point(x, share))}"
}

pub fn Loaf.seam_outline(self, seam: Seam) -> Text {
  (from, to) = @ends_of(seam)
  count = F64(@stacks[seam.start].size)
  (middle, radius) = ((F64(seam.level) + 0.5) / count, 0.5 / count)
  upper = curve(from, to, x => @point(x, middle + radius * rounding(min(x - from, to - x))))
  lower = curve(to, from, x => @point(x, middle - radius * rounding(min(x - from, to - x))))
  "M{upper} {lower}Z"
}

fn rounding(from_end: F64) -> F64 { (1.0 - phase(from_end, 14.0, 0.0).powi(2)).sqrt() }
