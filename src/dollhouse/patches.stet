// A surface is a tree of patches, in which each is halved across its longer side. All the patches
// at one depth are the same shape, so they make a grid.

import ./shapes { Bounds, Color, Face, Point, Rect, black }

// The steps go from one column to the next, and from one row to the next.
data Grid { columns: Int, rows: Int, column_step: Point, row_step: Point }

// `grids` has one for each depth, starting with the whole face.
pub type Surface { pub face: Face, pub readonly front: Bounds, grids: List<Grid> }

pub data Patch { depth: u8 = 0, column: u16 = 0, row: u16 = 0 }

// A color for every patch of a surface, by `Surface.index`. Each is the mean of its two halves.
pub type LightMap = List<Color>

// Light that varies evenly over a patch. `across` and `along` are what's added at its far edges.
// Without them, the edges of large patches would show in the picture.
pub data Ramp { mean: Color = black, across: Color = black, along: Color = black }

pub Ramp is vector

// Returns the ramp over the first half of the patch if `side` is -1, or the second if it's 1.
fn Ramp.half(self, splits_columns: Bool, side: F64) -> Ramp {
  if splits_columns {
    Ramp { mean: @mean + @across * (side / 2.0), across: @across / 2.0, along: @along }
  } else {
    Ramp { mean: @mean + @along * (side / 2.0), across: @across, along: @along / 2.0 }
  }
}

// The light that arrived at each half of a patch that was split.
pub type Received = [Ramp; 2]

// Patches can be split until no side is longer than `finest`, and always at least once.
pub fn Surface.new(face: Face, finest: F64) -> Surface {
  require finest > 0.0

  rect = face.rect
  var columns = 1, rows = 1, grids = List<Grid>()
  loop {
    width = rect.bounds.size(rect.across()) / F64(columns)
    height = rect.bounds.size(rect.along()) / F64(rows)
    var grid = Grid { columns, rows, column_step: [0.0; 3], row_step: [0.0; 3] }
    grid.column_step[rect.across()] = width
    grid.row_step[rect.along()] = height
    grids.push(grid)
    if grids.size > 1 and max(width, height) <= finest {
      return Surface { face, front: rect.front(), grids }
    }

    if width >= height { columns *= 2 } else { rows *= 2 }
  }
}

// One more than the highest index.
pub fn Surface.map_size(self) -> Int { 1 << @grids.size }

pub inline fn Surface.index(self, patch: Patch) -> Int {
  (1 << patch.depth) + Int(patch.row) * @grids[patch.depth].columns + patch.column
}

pub inline fn Surface.can_split(self, patch: Patch) -> Bool { patch.depth < @grids.size - 1 }

fn Surface.splits_columns(self, depth: Int) -> Bool {
  @grids[depth + 1].columns > @grids[depth].columns
}

pub inline fn Surface.halves(self, patch: Patch) -> [Patch; 2] {
  require @can_split(patch)

  Patch { depth, column, row } = patch
  if @splits_columns(depth) {
    first = Patch { depth: depth + 1, column: 2 * column, row }
    [first, Patch { ..first, column: first.column + 1 }]
  } else {
    first = Patch { depth: depth + 1, column, row: 2 * row }
    [first, Patch { ..first, row: first.row + 1 }]
  }
}

// Returns the patch that a walk through `whole` comes to once it has finished with `patch`, if it
// takes each first half before the second.
pub inline fn Surface.patch_after(self, patch: Patch, whole: Patch) -> Patch? {
  var depth = patch.depth, column = patch.column, row = patch.row
  while depth > whole.depth {
    if @splits_columns(depth - 1) {
      if column % 2 == 0 { return Patch { depth, column: column + 1, row } }
      column /= 2
    } else {
      if row % 2 == 0 { return Patch { depth, column, row: row + 1 } }
      row /= 2
    }

    depth -= 1
  }

  none
}

pub inline fn Surface.rect(self, patch: Patch) -> Rect {
  Grid { column_step, row_step, .. } = @grids[patch.depth]
  (column, row) = (F64(patch.column), F64(patch.row))
  var rect = @face.rect
  for axis in 0..3 {
    start = @face.rect.bounds.low[axis]
    rect.bounds.low[axis] = start + (column * column_step[axis] + row * row_step[axis])
    rect.bounds.high[axis] =
      start + ((column + 1.0) * column_step[axis] + (row + 1.0) * row_step[axis])
  }

  rect
}

// The mean light on the patches that were reached by splitting, in order of their indexes. The
// first is the whole surface. Below the others the light is spread smoothly, and none is gained or
// lost by that.
pub type Gathered = List<Reached>

pub data Reached { index: Int, mean: Color }

// Adds up what was received at every depth, which `received` gives by a split patch's index.
pub fn Surface.gather(self, received: fn(Int) -> Received?) -> Gathered {
  var gathered = Gathered()
  _ = @push_and_pull(Patch {}, Ramp {}, received, edit gathered)
  gathered.sort_by_int(reached => reached.index)
  gathered
}

// Pushes light down to the leaves, and pulls their mean back up.
fn Surface.push_and_pull(
  self,
  patch: Patch,
  light: Ramp,
  received: fn(Int) -> Received?,
  edit gathered: Gathered,
) -> Color {
  index = @index(patch)
  var mean = light.mean
  if received(index) is some(own) {
    mean = black
    for side, half in @halves(patch) {
      part = light.half(@splits_columns(patch.depth), F64(2 * side - 1)) + own[side]

      // allow(may-not-terminate): each call is a level deeper, and there's one for each grid.
      mean += @push_and_pull(half, part, received, edit gathered) / 2.0
    }
  }

  gathered.push(Reached { index, mean })
  mean
}

// Fills in a light map, or just its first depths if `map` is half that size, a quarter, and so on.
pub simd fn Surface.spread(self, gathered: Gathered, edit map: [Color]) {
  map[1] = gathered[0].mean
  var next = 1
  for depth in 0..u64(map.size).bit_width() - 2 {
    (count, columns) = (1 << depth, @grids[depth].columns)
    if @splits_columns(depth) {
      spread_across(columns, map[count..2 * count], edit map[2 * count..4 * count])
    } else {
      spread_along(columns, map[count..2 * count], edit map[2 * count..4 * count])
    }

    while gathered.get(next) is some(reached) and reached.index < 4 * count {
      map[reached.index] = reached.mean
      next += 1
    }
  }
}

inline fn spread_across(columns: Int, grid: [Color], edit finer: [Color]) {
  for start in 0..grid.size by columns {
    row = grid[start..start + columns]
    edit halves = finer[2 * start..2 * (start + columns)]
    for at, light in row {
      (back, ahead) = (max(at - 1, 0), min(at + 1, columns - 1))
      change = tilt(light, row[ahead] - row[back], ahead - back)
      halves[2 * at] = light - change
      halves[2 * at + 1] = light + change
    }
  }
}

inline fn spread_along(columns: Int, grid: [Color], edit finer: [Color]) {
  rows = grid.size / columns
  for at in 0..rows {
    (back, ahead) = (max(at - 1, 0), min(at + 1, rows - 1))
    (row, behind, in_front) =
      (grid.chunk(at, columns), grid.chunk(back, columns), grid.chunk(ahead, columns))
    edit halves = finer.chunk(at, 2 * columns)
    for column, light in row {
      change = tilt(light, in_front[column] - behind[column], ahead - back)
      halves[column] = light - change
      halves[columns + column] = light + change
    }
  }
}

// Returns the light that a patch moves from its first half to its second, to follow the slope
// between its neighbors. They're `span` patches apart, which is less than 2 at an edge.
inline fn tilt(light: Color, rise: Color, span: Int) -> Color {
  // The limit keeps a bright neighbor from making one half negative.
  limit = light * 0.5
  (rise * if span == 2 { 0.125 } else { 0.25 }).min(limit).max(-limit)
}

// Returns what a whole light map would have for a patch, given only its first depths in `coarse`.
pub inline fn Surface.light_on(self, patch: Patch, gathered: Gathered, coarse: [Color]) -> Color {
  // allow(may-not-terminate): `light_below` only asks about the depth above.
  coarse.get(@index(patch)) else @light_below(patch, gathered, coarse)
}

// This takes three times as long for each depth that `coarse` lacks.
fn Surface.light_below(self, patch: Patch, gathered: Gathered, coarse: [Color]) -> Color {
  index = @index(patch)
  if gathered.get(gathered.partition_point(each => each.index < index)) is some(reached)
      and reached.index == index {
    return reached.mean
  }

  depth = patch.depth - 1
  is_across = @splits_columns(depth)
  (place, count) = if is_across {
    (patch.column, @grids[depth].columns)
  } else {
    (patch.row, @grids[depth].rows)
  }

  at = Int(place / 2)
  (back, ahead) = (max(at - 1, 0), min(at + 1, count - 1))
  var lights = [black; 3]
  for side, neighbor in [back, at, ahead] {
    var above = Patch { ..patch, depth }
    if is_across { above.column = u16(neighbor) } else { above.row = u16(neighbor) }

    // allow(may-not-terminate): each call is a level higher, and the top one is always gathered.
    lights[side] = @light_on(above, gathered, coarse)
  }

  change = tilt(lights[1], lights[2] - lights[0], ahead - back)
  if place % 2 == 0 { lights[1] - change } else { lights[1] + change }
}

// Returns the light at a point, given as fractions across and along, by blending the four nearest
// of the smallest patches.
pub fn Surface.light_at(self, map: [Color], across: F64, along: F64) -> Color {
  depth = @grids.size - 1
  grid = @grids[depth]
  (left, right, to_right) = nearest_two(across, grid.columns)
  (low, high, to_high) = nearest_two(along, grid.rows)
  leaves = map[1 << depth..]
  low_row = leaves[low * grid.columns + left].mix(leaves[low * grid.columns + right], to_right)
  high_row = leaves[high * grid.columns + left].mix(leaves[high * grid.columns + right], to_right)
  low_row.mix(high_row, to_high)
}

// Returns the cells whose centers are on either side, and how far it is from the first to the
// second.
fn nearest_two(fraction: F64, count: Int) -> (Int, Int, F64) {
  position = (fraction * F64(count) - 0.5).clamp(0.0, F64(count - 1))
  first = position.floor().to_int() else panic("a point on a surface isn't a number")
  (first, min(first + 1, count - 1), position - F64(first))
}
