import ./shapes { black }

fn level(height: F64, facing: F64) -> Rect {
  Rect { bounds: Bounds { low: [0.0, height, 0.0], high: [1.0, height, 1.0] }, axis: 1, facing }
}

const floor = level(0.0, 1.0)
const ceiling = level(1.0, -1.0)

fn from_floor(source: Rect, blocks: [Block] = []) -> View? {
  var nearby = List<Bounds>(), rng = random.new(1)
  view(floor, source, blocks, edit nearby, edit rng)
}

fn shelf(width: F64) -> Block {
  Block { bounds: Bounds { low: [0.0, 0.45, 0.0], high: [width, 0.55, 1.0] }, color: black }
}

// Tables of form factors give 0.1998 for opposite faces of a cube, and 0.2000 for adjacent ones.
// Averaging just four points is good to about 1%.
test "the faces of a cube have their published form factors" {
  wall = Rect {
    bounds: Bounds { low: [0.0, 0.0, 0.0], high: [0.0, 1.0, 1.0] },
    axis: 0,
    facing: 1.0,
  }

  (source, published) = each((ceiling, 0.1998), (wall, 0.2000))
  expect from_floor(source) is some(found)
    and found.sight == :clear
    and (found.seen / published - 1.0).abs() < 0.01
}

test "from a point, the form factor agrees with the closed form for parallel planes" {
  expect (form_factor(floor.point(0.2113, 0.2113), floor, ceiling) - 0.19836962870).abs() < 1e-10
}

test "nothing is seen of a source that faces away, or is behind the receiver" {
  expect from_floor(each(level(1.0, 1.0), level(-1.0, 1.0), level(0.0, -1.0))) is none
}

test "a shelf hides as much as it covers" {
  expect from_floor(ceiling, [shelf(1.0)]) is some(all) and all.sight == :hidden and all.seen == 0.0
  expect from_floor(ceiling, [shelf(0.5)]) is some(half)
    and half.sight == :partial
    and 0.35 < half.seen / half.open < 0.65
}

test "the light tilts toward a source that's off to one side" {
  var beyond = ceiling
  beyond.bounds.low[0] = 0.8
  expect from_floor(beyond) is some(found)
    and found.tilt.0.abs() < 1e-9
    and 0.3 < found.tilt.1 < 1.0
}
