import ./shapes { Bounds }

// It's 8 across and 2 along.
const strip = Surface.new(
  Face {
    rect: Rect {
      bounds: Bounds { low: [0.0, 0.0, 0.0], high: [8.0, 2.0, 0.0] },
      axis: 2,
      facing: 1.0,
    },
    color: black,
    glow: black,
  },
  1.0,
)

fn gray(level: F64) -> Color { Color { x: level, y: level, z: level } }

fn all_patches(patch: Patch) -> List<Patch> {
  if not strip.can_split(patch) { return [patch] }
  [first, second] = strip.halves(patch)
  [patch] + all_patches(first) + all_patches(second)
}

test "halves tile their patch, and every patch has an index of its own" {
  patches = all_patches(Patch {})
  expect patches.map(patch => strip.index(patch)).sorted() == List.filled_by(31, n => n + 1)
  for patch in patches.filter(patch => strip.can_split(patch)) {
    (first, second) = (strip.rect(strip.halves(patch)[0]), strip.rect(strip.halves(patch)[1]))
    expect first.bounds.union(second.bounds) == strip.rect(patch).bounds
    expect first.area() + second.area() == strip.rect(patch).area()
  }
}

test "light that arrives at the whole surface is the same everywhere" {
  map = strip.collect(_ => Received { light: Ramp { mean: gray(3.0) } })
  expect strip.light_at(map, each(0.0, 0.3, 1.0), each(0.0, 0.6, 1.0)) == gray(3.0)
}

test "spreading makes no light, loses none, and leaves none negative" (
  whole: u8,
  left: u8,
  right: u8,
) {
  map = strip.collect(index => Received {
    light: Ramp { mean: gray(F64([whole, left, right][index - 1])) },
    is_split: index == 1,
  })

  var total = 0.0
  for leaf in map[16..] {
    expect leaf.x >= 0.0
    total += leaf.x
  }

  expect map[1].x == F64(whole) + (F64(left) + F64(right)) / 2.0
  expect total == 16.0 * map[1].x
}

test "a ramp over the whole surface reaches each of the smallest patches" {
  ramp = Ramp { mean: gray(10.0), across: gray(8.0), along: gray(2.0) }
  map = strip.collect(index => Received {
    light: if index == 1 { ramp } else { Ramp {} },
    is_split: index < 16,
  })

  expect map[16..].map(leaf => leaf.x) == List.filled_by(16, n => F64(2 + n % 8 * 2 + n / 8 * 2))
}
