// The house is made of blocks that line up with the axes, so all of its faces do too. x runs to the
// right, y up, and z toward the viewer.

import vectors { Axis, Vec3 }

pub type Point = [F64; 3]

// Red, green and blue, in x, y and z.
pub type Color = Vec3<F64>

pub const black = Color { x: 0.0, y: 0.0, z: 0.0 }

pub data Bounds { low: Point, high: Point }

// `color` is the share of light that it reflects, and `glow` is the light that it gives off.
pub data Block { bounds: Bounds, color: Color, glow: Color = black }

// A rectangle that's flat along `axis`. `facing` is 1 if it looks up that axis, or -1 if down.
pub data Rect { bounds: Bounds, axis: Axis, facing: F64 }

pub data Face { rect: Rect, color: Color, glow: Color }

pub fn Bounds.size(self, axis: Axis) -> F64 { @high[axis] - @low[axis] }

// These take one instruction, because they don't pass a NaN on.
pub inline fn quick_min(a: F64, b: F64) -> F64 {
  if a < b { a } else { b }
}

pub inline fn quick_max(a: F64, b: F64) -> F64 {
  if a > b { a } else { b }
}

pub inline fn Bounds.union(self, other: Bounds) -> Bounds {
  var both = self
  for axis in 0..3 {
    both.low[axis] = quick_min(@low[axis], other.low[axis])
    both.high[axis] = quick_max(@high[axis], other.high[axis])
  }

  both
}

// Bounds that only touch don't overlap.
pub inline fn Bounds.overlaps(self, other: Bounds) -> Bool {
  var overlaps = true
  for axis in 0..3 {
    overlaps &= (@low[axis] < other.high[axis]) & (other.low[axis] < @high[axis])
  }

  overlaps
}

// Returns the part that's inside `other`, which has to overlap it.
pub inline fn Bounds.within(self, other: Bounds) -> Bounds {
  var part = self
  for axis in 0..3 {
    part.low[axis] = quick_max(@low[axis], other.low[axis])
    part.high[axis] = quick_min(@high[axis], other.high[axis])
  }

  part
}

// Returns the area of three sides that meet at a corner, which is the area of bounds that are flat.
pub inline fn Bounds.area(self) -> F64 {
  (x, y, z) = (@size(0), @size(1), @size(2))
  x * y + y * z + z * x
}

// The axes that a rectangle's columns and rows are counted along.
pub fn Rect.across(self) -> Axis { (@axis + 1) % 3 }

pub fn Rect.along(self) -> Axis { (@axis + 2) % 3 }

// Returns 0 for the rectangle's own axis, 1 for the one across, and 2 for the one along.
pub inline fn Rect.role_of(self, axis: Axis) -> Axis {
  if axis >= @axis { axis - @axis } else { axis + 3 - @axis }
}

pub fn Rect.plane(self) -> F64 { @bounds.low[@axis] }

pub inline fn Rect.area(self) -> F64 { @bounds.area() }

// Returns the point that's these fractions of the way across and along.
pub fn Rect.point(self, across: F64, along: F64) -> Point {
  var point = @bounds.low
  point[@across()] += across * @bounds.size(@across())
  point[@along()] += along * @bounds.size(@along())
  point
}

// Returns all of the space that's in front of the rectangle.
pub fn Rect.front(self) -> Bounds {
  var space = Bounds { low: [-F64.infinity(); 3], high: [F64.infinity(); 3] }
  if @facing > 0.0 { space.low[@axis] = @plane() } else { space.high[@axis] = @plane() }
  space
}

// Returns what's left once `cover` has hidden all of the rectangle, or a strip along one edge. It's
// left whole if the rest wouldn't be a rectangle.
fn Rect.uncovered(self, cover: Bounds) -> Rect? {
  Bounds { low, high } = @bounds
  is_against = if @facing > 0.0 {
    cover.low[@axis] <= @plane() < cover.high[@axis]
  } else {
    cover.low[@axis] < @plane() <= cover.high[@axis]
  }

  if not is_against { return self }

  var rest = self
  for (spanned, cut) in [(@across(), @along()), (@along(), @across())] {
    if cover.low[spanned] > low[spanned] or cover.high[spanned] < high[spanned] { continue }
    hides_start = cover.low[cut] <= low[cut] < cover.high[cut]
    hides_end = cover.low[cut] < high[cut] <= cover.high[cut]
    if hides_start and hides_end { return none }
    if hides_start { rest.bounds.low[cut] = cover.high[cut] }
    if hides_end { rest.bounds.high[cut] = cover.low[cut] }
  }

  rest
}

fn exposed_part(side: Rect, blocks: [Block]) -> Rect? {
  var rect = side
  loop {
    before = rect
    for block in blocks { rect = try rect.uncovered(block.bounds) }
    if rect == before { return rect }
  }
}

// Returns the blocks' faces, trimmed where blocks meet, so that the dark of a joint doesn't bleed
// into the patches beside it.
pub fn faces_of(blocks: [Block]) -> List<Face> {
  var faces = List<Face>()
  for block in blocks {
    for axis in 0..3 {
      for (facing, plane) in [(-1.0, block.bounds.low[axis]), (1.0, block.bounds.high[axis])] {
        var side = Rect { bounds: block.bounds, axis, facing }
        side.bounds.low[axis] = plane
        side.bounds.high[axis] = plane
        if exposed_part(side, blocks) is some(rect) {
          faces.push(Face { rect, color: block.color, glow: block.glow })
        }
      }
    }
  }

  faces
}
