import ../rules/layers { row_of }

test "a filling runs on through its neighbors, until the layers stop lining up" {
  expect Loaf(row_of("dbd ddbbd dbdcd dadcd d")).seams() == [
    Seam { filling: :butter, start: 0, length: 2, level: 1 },
    Seam { filling: :butter, start: 2, length: 1, level: 1 },
    Seam { filling: :chocolate, start: 2, length: 2, level: 3 },
    Seam { filling: :almond, start: 3, length: 1, level: 1 },
  ]
}

test "the tallest pastry still fits the picture" {
  expect Loaf(row_of("db".repeat(200))).height_at(100.0) < 300.0
}
