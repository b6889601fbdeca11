fn height_scale(progress: F64) -> F64 {
  numbers = Baking.at(progress).plane(:back, 300.0, 0.0)
  numbers.split(' ').list()[3].to_float() else panic("not a matrix")
}

test "a pastry rises to more than twice its height before it's cut" {
  expect height_scale(0.5) > 2.0 * height_scale(0.0) and Baking.at(0.5).cut == 0.0
}

test "the front half shows its face only once it has swung round" {
  expect not Baking.at(0.7).shows_face(:front) and Baking.at(1.0).shows_face(:front)
}
