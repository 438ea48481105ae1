// A plain version of sight.stet, which takes one block, ray and edge at a time. The fast one has to
// agree with it bit for bit.

import math { tau }
import random
import vectors
import ./shapes { Block, Bounds, Point, Rect }
import ./sight { Sight, View }

// Gauss's two-point rule, in each direction.
const spots: [(F64, F64); 4] = [
  (0.2113, 0.2113),
  (0.7887, 0.2113),
  (0.2113, 0.7887),
  (0.7887, 0.7887),
]

// Returns the part of a rectangle that's in front of `other`, if there is any.
fn in_front_of(rect: Rect, other: Rect) -> Rect? {
  var part = rect
  axis = other.axis
  if other.facing > 0.0 {
    if rect.bounds.high[axis] <= other.plane() { return none }
    part.bounds.low[axis] = max(rect.bounds.low[axis], other.plane())
  } else {
    if rect.bounds.low[axis] >= other.plane() { return none }
    part.bounds.high[axis] = min(rect.bounds.high[axis], other.plane())
  }

  part
}

fn area(rect: Rect) -> F64 {
  rect.bounds.size(rect.across()) * rect.bounds.size(rect.along())
}

// Returns none if the two don't face each other. `nearby` is scratch space.
pub fn view(
  receiver: Rect,
  source: Rect,
  blocks: [Block],
  edit nearby: List<Bounds>,
  edit rng: random.Rng,
) -> View? {
  lit = try in_front_of(receiver, source)
  shining = try in_front_of(source, receiver)
  between = lit.bounds.union(shining.bounds)
  nearby.clear()
  for block in blocks {
    if block.bounds.overlaps(between) { nearby.push(block.bounds) }
  }

  var factors = [0.0; 4], open = 0.0, seen = 0.0
  for spot, (across, along) in spots {
    from = lit.point(across, along)
    factor = form_factor(from, lit, shining)
    share = share_in_sight(from, spot, lit, shining, nearby, edit rng)
    factors[spot] = factor
    open += factor
    seen += factor * share
  }

  weight = area(lit) / area(receiver) / F64(spots.size)
  sight: Sight = if seen == open { :clear } else if seen == 0.0 { :hidden } else { :partial }
  tilt = if sight == :clear and lit == receiver and open > 0.0 {
    tilt_of(factors)
  } else {
    (0.0, 0.0)
  }

  View { open: open * weight, seen: seen * weight, sight, tilt }
}

// Fits a plane to the form factors at the spots, and flattens it if a corner would be negative.
fn tilt_of(factors: [F64; 4]) -> (F64, F64) {
  [a, b, c, d] = factors
  scale = F64(3).sqrt() / (a + b + c + d)
  (across, along) = ((b + d - a - c) * scale, (c + d - a - b) * scale)
  excess = max(across.abs() + along.abs(), 1.0)
  (across / excess, along / excess)
}

// Lambert's formula, which is exact from a point to a polygon that's above its horizon.
pub fn form_factor(from: Point, receiver: Rect, source: Rect) -> F64 {
  var rays = [vectors.Vec3<F64>.zero(); 4]
  for index, (across, along) in [(0.0, 0.0), (1.0, 0.0), (1.0, 1.0), (0.0, 1.0)] {
    corner = source.point(across, along)
    rays[index] = vectors.vec3(corner[0] - from[0], corner[1] - from[1], corner[2] - from[2])
  }

  var sum = 0.0
  for index, ray in rays {
    next = rays[(index + 1) % 4]
    normal = ray.cross(next)
    sine = normal.length()
    if sine > 0.0 {
      sum += sine.atan2(ray.dot(next)) * normal.component(receiver.axis) / sine
    }
  }

  sum.abs() / tau
}

// Casts a ray at each quarter of the source, and weighs it by the light that it would carry. Each
// spot aims at its own quarter of those, so that between them they cover a grid of 16.
fn share_in_sight(
  from: Point,
  spot: Int,
  receiver: Rect,
  source: Rect,
  obstacles: [Bounds],
  edit rng: random.Rng,
) -> F64 {
  if obstacles.is_empty() { return 1.0 }

  var all = 0.0, arriving = 0.0
  for quarter in 0..4 {
    part = spot ^ quarter
    across = (F64(quarter % 2 * 2 + part / 2) + rng.float()) / 4.0
    along = (F64(quarter / 2 * 2 + part % 2) + rng.float()) / 4.0
    to = source.point(across, along)
    ray = [to[0] - from[0], to[1] - from[1], to[2] - from[2]]
    length_squared = ray[0] * ray[0] + ray[1] * ray[1] + ray[2] * ray[2]
    weight = (ray[receiver.axis] * ray[source.axis]).abs() / (length_squared * length_squared)
    all += weight
    if not is_blocked(from, ray, obstacles) { arriving += weight }
  }

  if all > 0.0 { arriving / all } else { 0.0 }
}

// Whether the line from `from` to `from + ray` passes through an obstacle.
fn is_blocked(from: Point, ray: Point, obstacles: [Bounds]) -> Bool {
  inverse = [1.0 / ray[0], 1.0 / ray[1], 1.0 / ray[2]]
  obstacles.any(obstacle => {
    var enters = 0.0, leaves = 1.0
    for axis in 0..3 {
      at_low = (obstacle.low[axis] - from[axis]) * inverse[axis]
      at_high = (obstacle.high[axis] - from[axis]) * inverse[axis]
      enters = max(enters, min(at_low, at_high))
      leaves = min(leaves, max(at_low, at_high))
    }

    enters < leaves
  })
}
