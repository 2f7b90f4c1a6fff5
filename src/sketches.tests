import ./geometry { point }

test "a path keeps only its corners" {
  path = [(0.0, 0.0), (4.0, 0.1), (8.0, 0.0), (8.0, 4.0), (8.0, 8.0)].map(((x, y)) => point(x, y))
  expect corners_of(path) == [path[2], path[4]]
}
