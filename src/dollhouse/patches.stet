// A surface is a tree of patches, in which each is halved across its longer side. All the patches
// at one depth are the same shape, so they make a grid.

import ./shapes { Color, Face, Rect, black }

data Grid { columns: Int, rows: Int }

// `grids` has one for each depth, starting with the whole face.
pub type Surface { pub face: Face, grids: List<Grid> }

pub data Patch { depth: u8 = 0, column: u16 = 0, row: u16 = 0 }

// A color for every patch of a surface, by `Surface.index`. Each is the mean of its two halves.
pub type LightMap = List<Color>

// Light that varies evenly over a patch. `across` and `along` are what's added at its far edges.
// Without them, the edges of large patches would show in the picture.
pub data Ramp { mean: Color = black, across: Color = black, along: Color = black }

pub Ramp is vector

// Returns the ramp over the first half of the patch if `side` is -1, or the second if it's 1.
fn Ramp.half(self, splits_columns: Bool, side: F64) -> Ramp {
  if splits_columns {
    Ramp { mean: @mean + @across * (side / 2.0), across: @across / 2.0, along: @along }
  } else {
    Ramp { mean: @mean + @along * (side / 2.0), across: @across, along: @along / 2.0 }
  }
}

// The light that arrived at a patch as a whole, and whether its halves got more of their own.
pub data Received { light: Ramp = Ramp {}, is_split: Bool = false }

// Patches can be split until no side is longer than `finest`, and always at least once.
pub fn Surface.new(face: Face, finest: F64) -> Surface {
  require finest > 0.0

  var grid = Grid { columns: 1, rows: 1 }, grids: List<Grid> = [grid]
  loop {
    width = face.rect.bounds.size(face.rect.across()) / F64(grid.columns)
    height = face.rect.bounds.size(face.rect.along()) / F64(grid.rows)
    if grids.size > 1 and max(width, height) <= finest { return Surface { face, grids } }
    if width >= height { grid.columns *= 2 } else { grid.rows *= 2 }
    grids.push(grid)
  }
}

// One more than the highest index.
pub fn Surface.map_size(self) -> Int { 1 << @grids.size }

pub fn Surface.index(self, patch: Patch) -> Int {
  (1 << patch.depth) + Int(patch.row) * @grids[patch.depth].columns + patch.column
}

pub fn Surface.can_split(self, patch: Patch) -> Bool { patch.depth < @grids.size - 1 }

fn Surface.splits_columns(self, depth: Int) -> Bool {
  @grids[depth + 1].columns > @grids[depth].columns
}

pub fn Surface.halves(self, patch: Patch) -> [Patch; 2] {
  require @can_split(patch)

  Patch { depth, column, row } = patch
  if @splits_columns(depth) {
    first = Patch { depth: depth + 1, column: 2 * column, row }
    [first, Patch { ..first, column: first.column + 1 }]
  } else {
    first = Patch { depth: depth + 1, column, row: 2 * row }
    [first, Patch { ..first, row: first.row + 1 }]
  }
}

pub fn Surface.rect(self, patch: Patch) -> Rect {
  grid = @grids[patch.depth]
  (width, height) = (1.0 / F64(grid.columns), 1.0 / F64(grid.rows))
  var rect = @face.rect
  rect.bounds.low = @face.rect.point(F64(patch.column) * width, F64(patch.row) * height)
  rect.bounds.high = @face.rect.point(F64(patch.column + 1) * width, F64(patch.row + 1) * height)
  rect
}

// Adds up what was received at every depth, which `received` gives by a patch's index. Below the
// patches that weren't split, the light is spread smoothly, and none is gained or lost by that.
pub fn Surface.collect(self, received: fn(Int) -> Received) -> LightMap {
  var map = List.filled(@map_size(), black), is_split = List.filled(@map_size(), false)
  _ = @push_and_pull(Patch {}, Ramp {}, received, edit map, edit is_split)
  for depth in 0..@grids.size - 1 {
    for row in 0..@grids[depth].rows {
      for column in 0..@grids[depth].columns {
        patch = Patch { depth: u8(depth), column: u16(column), row: u16(row) }
        if not is_split[@index(patch)] { @spread(patch, edit map) }
      }
    }
  }

  map
}

// Pushes light down to the leaves, and pulls their mean back up.
fn Surface.push_and_pull(
  self,
  patch: Patch,
  from_above: Ramp,
  received: fn(Int) -> Received,
  edit map: [Color],
  edit is_split: [Bool],
) -> Color {
  index = @index(patch)
  here = received(index)
  light = from_above + here.light
  var mean = light.mean
  if here.is_split {
    mean = black
    for side, half in @halves(patch) {
      part = light.half(@splits_columns(patch.depth), F64(2 * side - 1))

      // allow(may-not-terminate): each call is a level deeper, and there's one for each grid.
      mean += @push_and_pull(half, part, received, edit map, edit is_split) / 2.0
    }
  }

  is_split[index] = here.is_split
  map[index] = mean
  mean
}

// Tilts a patch's light between its halves, to follow the slope between its neighbors.
fn Surface.spread(self, patch: Patch, edit map: [Color]) {
  grid = @grids[patch.depth]
  (at, count, stride) = if @splits_columns(patch.depth) {
    (Int(patch.column), grid.columns, 1)
  } else {
    (Int(patch.row), grid.rows, grid.columns)
  }

  index = @index(patch)
  (back, ahead) = (Int(at > 0), Int(at < count - 1))
  rise = map[index + ahead * stride] - map[index - back * stride]

  // The limit keeps a bright neighbor from making one half negative.
  limit = map[index] / 2.0
  tilt = (rise / F64(4 * max(back + ahead, 1))).min(limit).max(-limit)
  [first, second] = @halves(patch)
  map[@index(first)] = map[index] - tilt
  map[@index(second)] = map[index] + tilt
}

// Returns the light at a point, given as fractions across and along, by blending the four nearest
// of the smallest patches.
pub fn Surface.light_at(self, map: [Color], across: F64, along: F64) -> Color {
  depth = @grids.size - 1
  grid = @grids[depth]
  (left, right, to_right) = nearest_two(across, grid.columns)
  (low, high, to_high) = nearest_two(along, grid.rows)
  leaves = map[1 << depth..]
  low_row = leaves[low * grid.columns + left].mix(leaves[low * grid.columns + right], to_right)
  high_row = leaves[high * grid.columns + left].mix(leaves[high * grid.columns + right], to_right)
  low_row.mix(high_row, to_high)
}

// Returns the cells whose centers are on either side, and how far it is from the first to the
// second.
fn nearest_two(fraction: F64, count: Int) -> (Int, Int, F64) {
  position = (fraction * F64(count) - 0.5).clamp(0.0, F64(count - 1))
  first = position.floor().to_int() else panic("a point on a surface isn't a number")
  (first, min(first + 1, count - 1), position - F64(first))
}
