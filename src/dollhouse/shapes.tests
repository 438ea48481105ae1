fn block(low: Point, high: Point) -> Block { Block { bounds: Bounds { low, high }, color: black } }

fn total_area(blocks: [Block]) -> F64 {
  var area = 0.0
  for face in faces_of(blocks) { area += face.rect.area() }
  area
}

test "a block by itself shows six faces" {
  expect total_area([block([0.0, 0.0, 0.0], [1.0, 2.0, 3.0])]) == 22.0
}

test "the faces where two blocks meet are dropped or trimmed" {
  cube = block([0.0, 0.0, 0.0], [1.0, 1.0, 1.0])
  expect total_area([cube, block([1.0, 0.0, 0.0], [2.0, 1.0, 1.0])]) == 10.0
  expect total_area([cube, block([1.0, 0.0, 0.0], [2.0, 3.0, 1.0])]) == 18.0
}

test "only the part of a wall that's above a shelf is in front of it" {
  wall = Rect {
    bounds: Bounds { low: [0.0, 0.0, 0.0], high: [0.0, 4.0, 1.0] },
    axis: 0,
    facing: 1.0,
  }

  shelf = Rect {
    bounds: Bounds { low: [0.0, 3.0, 0.0], high: [1.0, 3.0, 1.0] },
    axis: 1,
    facing: 1.0,
  }

  expect wall.bounds.within(shelf.front()).area() == 1.0
  expect wall.bounds.within(Rect { ..shelf, facing: -1.0 }.front()).area() == 3.0
  expect wall.bounds.overlaps(shelf.front()) and not wall.bounds.overlaps(wall.front())
}
