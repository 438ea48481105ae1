import random
import ./shapes { Bounds }

// It's 8 across and 2 along.
const strip = Surface.new(
  Face {
    rect: Rect {
      bounds: Bounds { low: [0.0, 0.0, 0.0], high: [8.0, 2.0, 0.0] },
      axis: 2,
      facing: 1.0,
    },
    color: black,
    glow: black,
  },
  1.0,
)

fn gray(level: F64) -> Color { Color { x: level, y: level, z: level } }

fn Surface.all_patches(self, patch: Patch) -> List<Patch> {
  if not @can_split(patch) { return [patch] }
  [first, second] = @halves(patch)
  [patch] + @all_patches(first) + @all_patches(second)
}

fn Surface.collect(self, received: fn(Int) -> Received?) -> LightMap {
  var map = List.filled(@map_size(), black)
  @spread(@gather(received), edit map)
  map
}

fn even(level: F64) -> Ramp { Ramp { mean: gray(level) } }

test "halves tile their patch, and every patch has an index of its own" {
  patches = strip.all_patches(Patch {})
  expect patches.map(patch => strip.index(patch)).sorted() == List.filled_by(31, n => n + 1)
  for patch in patches.filter(patch => strip.can_split(patch)) {
    (first, second) = (strip.rect(strip.halves(patch)[0]), strip.rect(strip.halves(patch)[1]))
    expect first.bounds.union(second.bounds) == strip.rect(patch).bounds
    expect first.area() + second.area() == strip.rect(patch).area()
  }
}

test "light that arrives at the whole surface is the same everywhere" {
  map = strip.collect(index => if index == 1 { [even(3.0); 2] } else { none })
  expect strip.light_at(map, each(0.0, 0.3, 1.0), each(0.0, 0.6, 1.0)) == gray(3.0)
}

test "spreading makes no light, loses none, and leaves none negative" (
  whole: u8,
  left: u8,
  right: u8,
) {
  halves = [even(F64(whole) + F64(left)), even(F64(whole) + F64(right))]
  map = strip.collect(index => if index == 1 { halves } else { none })
  var total = 0.0
  for leaf in map[16..] {
    expect leaf.x >= 0.0
    total += leaf.x
  }

  expect map[1].x == F64(whole) + (F64(left) + F64(right)) / 2.0
  expect total == 16.0 * map[1].x
}

test "a ramp over the whole surface reaches each of the smallest patches" {
  ramp = Ramp { mean: gray(10.0), across: gray(8.0), along: gray(2.0) }
  halves = [ramp.half(true, -1.0), ramp.half(true, 1.0)]
  map = strip.collect(index => if index == 1 {
    halves
  } else if index < 16 {
    [Ramp {}; 2]
  } else {
    none
  })

  expect map[16..].map(leaf => leaf.x) == List.filled_by(16, n => F64(2 + n % 8 * 2 + n / 8 * 2))
}

// The light that arrived at a patch as a whole, and whether its halves got more of their own.
data Arrived { light: Ramp, is_split: Bool }

// A plain version of `gather` and `spread`, which takes one patch at a time.
fn Surface.plain_collect(self, received: fn(Int) -> Arrived) -> LightMap {
  var map = List.filled(@map_size(), black), is_split = List.filled(@map_size(), false)
  _ = @plain_push_and_pull(Patch {}, Ramp {}, received, edit map, edit is_split)
  for depth in 0..@grids.size - 1 {
    for row in 0..@grids[depth].rows {
      for column in 0..@grids[depth].columns {
        patch = Patch { depth: u8(depth), column: u16(column), row: u16(row) }
        if not is_split[@index(patch)] { @plain_spread(patch, edit map) }
      }
    }
  }

  map
}

// Pushes light down to the leaves, and pulls their mean back up.
fn Surface.plain_push_and_pull(
  self,
  patch: Patch,
  from_above: Ramp,
  received: fn(Int) -> Arrived,
  edit map: [Color],
  edit is_split: [Bool],
) -> Color {
  index = @index(patch)
  here = received(index)
  light = from_above + here.light
  var mean = light.mean
  if here.is_split {
    mean = black
    for side, half in @halves(patch) {
      part = light.half(@splits_columns(patch.depth), F64(2 * side - 1))

      // allow(may-not-terminate): each call is a level deeper, and there's one for each grid.
      mean += @plain_push_and_pull(half, part, received, edit map, edit is_split) / 2.0
    }
  }

  is_split[index] = here.is_split
  map[index] = mean
  mean
}

// Tilts a patch's light between its halves, to follow the slope between its neighbors.
fn Surface.plain_spread(self, patch: Patch, edit map: [Color]) {
  grid = @grids[patch.depth]
  (at, count, stride) = if @splits_columns(patch.depth) {
    (Int(patch.column), grid.columns, 1)
  } else {
    (Int(patch.row), grid.rows, grid.columns)
  }

  index = @index(patch)
  (back, ahead) = (Int(at > 0), Int(at < count - 1))
  rise = map[index + ahead * stride] - map[index - back * stride]

  // The limit keeps a bright neighbor from making one half negative.
  limit = map[index] / 2.0
  tilt = (rise / F64(4 * max(back + ahead, 1))).min(limit).max(-limit)
  [first, second] = @halves(patch)
  map[@index(first)] = map[index] - tilt
  map[@index(second)] = map[index] + tilt
}

fn as_bits(light: Color) -> [u64; 3] { [light.x.bits(), light.y.bits(), light.z.bits()] }

fn any_color(edit rng: random.Rng) -> Color {
  Color { x: rng.float(), y: rng.float() - 0.3, z: F64(rng.below(2)) }
}

test "every patch has the plain version's light, however few depths are filled in" (seed: u32) {
  var rng = random.new(seed), face = strip.face
  face.rect.bounds.high = [F64(rng.between(1, 9)), F64(rng.between(1, 9)), 0.0]
  surface = Surface.new(face, 1.0)
  var arrived = List.filled_by(surface.map_size(), index => Arrived {
    light: Ramp {
      mean: any_color(edit rng),
      across: any_color(edit rng),
      along: any_color(edit rng),
    },
    is_split: index < surface.map_size() / 2 and rng.chance(0.7),
  })

  arrived[1].light = Ramp {}  // A beam is always aimed at the halves of a patch.
  var received = Map<Int, Received>()
  for patch in surface.all_patches(Patch {})
      .filter(patch => arrived[surface.index(patch)].is_split) {
    [first, second] = surface.halves(patch)
    received[surface.index(patch)] = [
      arrived[surface.index(first)].light,
      arrived[surface.index(second)].light,
    ]
  }

  expected = surface.plain_collect(index => arrived[index])
  expect surface.collect(index => received.get(index)).map(as_bits) == expected.map(as_bits)

  gathered = surface.gather(index => received.get(index))
  var coarse = List.filled(max(surface.map_size() >> rng.below(4), 2), black)
  surface.spread(gathered, edit coarse)
  for patch in surface.all_patches(Patch {}) {
    expect as_bits(surface.light_on(patch, gathered, coarse))
      == as_bits(expected[surface.index(patch)])
  }
}

test "a patch's corners are the plain fractions of its face, bit for bit" (width: u8, height: u8) {
  var face = strip.face
  face.rect.bounds = Bounds {
    low: [0.1, -0.7, 0.3],
    high: [0.3 * F64(width % 30 + 1), 0.7 * F64(height % 9), 0.3],
  }

  surface = Surface.new(face, 1.0)
  for patch in surface.all_patches(Patch {}) {
    (columns, rows) =
      (F64(surface.grids[patch.depth].columns), F64(surface.grids[patch.depth].rows))
    expect surface.rect(patch).bounds == Bounds {
      low: face.rect.point(F64(patch.column) / columns, F64(patch.row) / rows),
      high: face.rect.point(F64(patch.column + 1) / columns, F64(patch.row + 1) / rows),
    }
  }
}
