expect row_of("d dbca") == [[:dough], [:dough, :butter, :chocolate, :almond]]

test "touching layers of one kind merge, and layers that are apart don't" {
  expect merged(stack_of("ddbbbdcadd")) == stack_of("dbdcad")
  expect merged(stack_of("dbdbd")) == stack_of("dbdbd")
  expect merged([]).is_empty()
}

test "only the top layer can be exposed" (filling: Layer) {
  expect has_filling_on_top([:dough, filling]) == (filling != :dough)
  expect not has_filling_on_top([filling, :dough])
}
