// How much of one rectangle another can see.
//
// It looks from four spots on the receiver, along four lines from each, and works on all 16 lines
// side by side. plain_sight.tests has the same arithmetic in the same order, one line at a time.

import masks
import math { pi, tau }
import vectors
import ./dice { Dice, fraction }
import ./obstacles { Nearby, Obstacles }
import ./shapes { Bounds, Rect, quick_max, quick_min }

pub type Sight = clear | partial | hidden

// Form factors: the share of a receiver's view that a source fills, averaged over the receiver.
// `open` is what it would be with nothing in the way. `sight` is only what the rays found.
// `tilt` is how much more than the mean is seen at the far edges, across and along, as a fraction.
pub data View { open: F64, seen: F64, sight: Sight, tilt: (F64, F64) }

// A number for each line. Line `4 * n + spot` is that spot's nth.
type Lines = [F64; 16]

// For each line, how far through a rectangle it is along the rectangle's own axis, which is always
// 0, then across, and then along.
type Fractions = [Lines; 3]

fn fractions_by(place_of: fn(Int, Int) -> (F64, F64)) -> Fractions {
  var fractions = [[0.0; 16]; 3]
  for line in 0..16 {
    (fractions[1][line], fractions[2][line]) = place_of(line % 4, line / 4)
  }

  fractions
}

// Gauss's two-point rule, in each direction.
const spots = fractions_by((spot, _) => ([0.2113, 0.7887][spot % 2], [0.2113, 0.7887][spot / 2]))

const corner_list = [(0.0, 0.0), (1.0, 0.0), (1.0, 1.0), (0.0, 1.0)]
const corners = fractions_by((_, n) => corner_list[n])
const next_corners = fractions_by((_, n) => corner_list[(n + 1) % 4])

// A spot casts a ray at each quarter of the source, and aims at its own quarter of that, so that
// between them they cover a grid of 16. These are the cells of that grid.
const cells = fractions_by((spot, quarter) => {
  part = spot ^ quarter
  (F64(quarter % 2 * 2 + part / 2), F64(quarter / 2 * 2 + part % 2))
})

// Returns the lines from the spots to these places on the source, as x, y and z.
inline fn lines_to(source: Rect, places: Fractions, from: [Lines; 3]) -> [Lines; 3] {
  var lines = [[0.0; 16]; 3]
  for axis in 0..3 {
    (low, size, role) = (source.bounds.low[axis], source.bounds.size(axis), source.role_of(axis))
    for k in 0..16 {
      lines[axis][k] = low + places[role][k] * size - from[axis][k]
    }
  }

  lines
}

// What's the same in all the views from one receiver to the parts of one plane. `lit` is the part
// of the receiver that's in front of that plane, and `weight` is how much each spot counts.
pub type Outlook { lit: Rect, from: [Lines; 3], front: Bounds, weight: F64, is_whole: Bool }

// `front` is the space in front of the receiver, and `source_front` that in front of the sources.
// The receiver has to overlap that.
pub inline fn Outlook.new(receiver: Rect, front: Bounds, source_front: Bounds) -> Outlook {
  lit = Rect { ..receiver, bounds: receiver.bounds.within(source_front) }
  Outlook {
    lit,
    from: lines_to(lit, spots, [[0.0; 16]; 3]),
    front,
    weight: lit.area() / receiver.area() / 4.0,
    is_whole: lit.bounds == receiver.bounds,
  }
}

// Returns none if the source is behind the receiver. It may also return none for a view that's
// hidden, if `open` times `stake` would be less than 1. Call it from a `simd` function.
pub inline fn Outlook.view(
  self,
  source: Rect,
  stake: F64,
  obstacles: Obstacles,
  edit dice: Dice,
) -> View? {
  if not source.bounds.overlaps(@front) { return none }
  shining = Rect { ..source, bounds: source.bounds.within(@front) }
  var shares = [1.0; 4]
  if obstacles.near(@lit.bounds.union(shining.bounds)) is some(nearby) {
    rays = lines_to(shining, targets(edit dice), @from)

    // A ray that's level on some axis can lead to 0 / 0, where the shortcuts give other answers.
    if masks.bitmask_x16(k => rays[0][k] * rays[1][k] * rays[2][k] == 0.0) != 0 {
      blocked =
        blocked_rays(@from, rays, obstacles, nearby, (a, b) => min(a, b), (a, b) => max(a, b))
      shares = shares_in_sight(rays, blocked, @lit, shining)
    } else {
      match blocked_rays(@from, rays, obstacles, nearby, quick_min, quick_max) {
        0 => {}
        0xffff => {
          if is_surely_faint(@lit, shining, stake) { return none }
          shares = [0.0; 4]
        }
        blocked => shares = shares_in_sight(rays, blocked, @lit, shining)
      }
    }
  }

  factors = form_factors(@from, @lit, shining)
  var open = 0.0, seen = 0.0
  for spot in 0..4 {
    open += factors[spot]
    seen += factors[spot] * shares[spot]
  }

  sight: Sight = if seen == open { :clear } else if seen == 0.0 { :hidden } else { :partial }
  tilt = if sight == :clear and @is_whole and open > 0.0 { tilt_of(factors) } else { (0.0, 0.0) }

  View { open: open * @weight, seen: seen * @weight, sight, tilt }
}

// Whether the form factor times `stake` is less than 1, from anywhere on the receiver. It's at most
// the source's area times two cosines, over pi times the square of the gap between them.
inline fn is_surely_faint(receiver: Rect, source: Rect, stake: F64) -> Bool {
  (ours, theirs) = (receiver.bounds, source.bounds)
  var gap_squared = 0.0, reach_squared = 0.0, reaches = [0.0; 3]
  for axis in 0..3 {
    (ahead, behind) = (theirs.low[axis] - ours.high[axis], ours.low[axis] - theirs.high[axis])
    gap = quick_max(quick_max(ahead, behind), 0.0)
    gap_squared += gap * gap
    reaches[axis] =
      quick_max(theirs.high[axis] - ours.low[axis], ours.high[axis] - theirs.low[axis])
    reach_squared += reaches[axis] * reaches[axis]
  }

  // The margin is far more than rounding can add to Lambert's formula, unless the source is a
  // sliver.
  margin = 1e-6
  most = source.area() * reaches[receiver.axis] * reaches[source.axis]
  (most * stake < (1.0 - margin * (1.0 + stake)) * pi * gap_squared * gap_squared)
    & (source.area() > margin * margin * reach_squared)
}

// Fits a plane to the form factors at the spots, and flattens it if a corner would be negative.
inline fn tilt_of(factors: [F64; 4]) -> (F64, F64) {
  [a, b, c, d] = factors
  scale = F64(3).sqrt() / (a + b + c + d)
  (across, along) = ((b + d - a - c) * scale, (c + d - a - b) * scale)
  excess = max(across.abs() + along.abs(), 1.0)
  (across / excess, along / excess)
}

// Lambert's formula, which is exact from a point to a polygon that's above its horizon.
inline fn form_factors(from: [Lines; 3], receiver: Rect, source: Rect) -> [F64; 4] {
  (rays, next_rays) = (lines_to(source, corners, from), lines_to(source, next_corners, from))
  var normals = [[0.0; 16]; 3], sines = [0.0; 16], angles = [0.0; 16]
  for k in 0..16 {
    ray = vectors.vec3(rays[0][k], rays[1][k], rays[2][k])
    next = vectors.vec3(next_rays[0][k], next_rays[1][k], next_rays[2][k])
    normal = ray.cross(next)
    (normals[0][k], normals[1][k], normals[2][k]) = (normal.x, normal.y, normal.z)
    sines[k] = normal.length()
    angles[k] = sines[k].atan2(ray.dot(next))
  }

  var terms = [0.0; 16], factors = [0.0; 4]
  for k in 0..16 {
    terms[k] = share_of(angles[k] * normals[receiver.axis][k], sines[k])
  }

  for k in 0..4 {
    factors[k] = (terms[k] + terms[4 + k] + terms[8 + k] + terms[12 + k]).abs() / tau
  }

  factors
}

// Rounding can leave a sliver of a face in front of another. Its edges may then have no length, and
// its rays no weight, and they count for nothing.
inline fn share_of(part: F64, whole: F64) -> F64 {
  if whole > 0.0 { part / whole } else { 0.0 }
}

// Picks a place in each of the cells.
inline fn targets(edit dice: Dice) -> Fractions {
  var rolls = [[u64(0); 16]; 2], rolling = dice
  for spot in 0..4 {
    for quarter in 0..4 {
      rolls[0][4 * quarter + spot] = rolling.roll()
      rolls[1][4 * quarter + spot] = rolling.roll()
    }
  }

  dice = rolling
  var places = [[0.0; 16]; 3]
  for k in 0..16 { places[1][k] = (cells[1][k] + fraction(rolls[0][k])) / 4.0 }
  for k in 0..16 { places[2][k] = (cells[2][k] + fraction(rolls[1][k])) / 4.0 }
  places
}

// Weighs each ray by the light that it would carry.
inline fn shares_in_sight(
  rays: [Lines; 3],
  blocked: u16,
  receiver: Rect,
  source: Rect,
) -> [F64; 4] {
  var weights = [0.0; 16], arriving = [0.0; 16], shares = [0.0; 4]
  for k in 0..16 {
    length_squared = rays[0][k] * rays[0][k] + rays[1][k] * rays[1][k] + rays[2][k] * rays[2][k]
    weights[k] =
      (rays[receiver.axis][k] * rays[source.axis][k]).abs() / (length_squared * length_squared)
  }

  for k in 0..16 {
    arriving[k] = if (u64(blocked) >> k) & 1 == 0 { weights[k] } else { 0.0 }
  }

  for k in 0..4 {
    all = weights[k] + weights[4 + k] + weights[8 + k] + weights[12 + k]
    shares[k] = share_of(arriving[k] + arriving[4 + k] + arriving[8 + k] + arriving[12 + k], all)
  }

  shares
}

// Returns a bit for each line from `from` to `from + ray` that passes through an obstacle.
inline fn blocked_rays(
  from: [Lines; 3],
  rays: [Lines; 3],
  obstacles: Obstacles,
  nearby: Nearby,
  lesser: fn(F64, F64) -> F64,
  greater: fn(F64, F64) -> F64,
) -> u16 {
  var inverse = [[0.0; 16]; 3]
  for axis in 0..3 {
    for k in 0..16 { inverse[axis][k] = 1.0 / rays[axis][k] }
  }

  var blocked: u16 = 0
  _ = obstacles.any(nearby, obstacle => {
    var enters = [0.0; 16], leaves = [1.0; 16]
    for axis in 0..3 {
      (low, high) = (obstacle.low[axis], obstacle.high[axis])
      for k in 0..16 {
        at_low = (low - from[axis][k]) * inverse[axis][k]
        at_high = (high - from[axis][k]) * inverse[axis][k]
        enters[k] = greater(lesser(at_low, at_high), enters[k])
        leaves[k] = lesser(greater(at_low, at_high), leaves[k])
      }
    }

    blocked |= masks.bitmask_x16(k => enters[k] < leaves[k])
    blocked == 0xffff
  })

  blocked
}
