import random
import ./piles
import ./plain_sight
import ./shapes { Bounds, Color, Point }

fn gray(level: F64) -> Color { Color { x: level, y: level, z: level } }

fn block(low: Point, high: Point, color: F64, glow: F64 = 0.0) -> Block {
  Block { bounds: Bounds { low, high }, color: gray(color), glow: gray(glow) }
}

// Six walls around the space from 0 to 8 on each axis.
fn closed_room(color: F64, glow: F64) -> List<Block> {
  List.filled_by(6, side => {
    var wall = block([0.0, 0.0, 0.0], [8.0, 8.0, 8.0], color, glow)
    wall.bounds.low[side / 2] = if side % 2 == 0 { -1.0 } else { 8.0 }
    wall.bounds.high[side / 2] = wall.bounds.low[side / 2] + 1.0
    wall
  })
}

// The light that leaves the room's floor, at a point that's given as fractions of x and z.
fn Lighting.on_floor(self, x: F64, z: F64) -> F64 {
  index = @surfaces.find_where(surface => {
    rect = surface.face.rect
    rect.axis == 1 and rect.facing > 0.0 and rect.plane() == 0.0
  }) else panic("there's no floor")

  @surfaces[index].light_at(@maps[index], z, x).x
}

const rough = Quality { tolerance: 0.02, finest: 1.0, bounces: 3 }

// Each bounce reflects half of the last one's light, so there's 1 + 1/2 + 1/4 + 1/8 everywhere.
test "a room that glows evenly is as bright as theory says" {
  lighting = solve(closed_room(0.5, 1.0), rough, 2)
  for (x, z) in [(0.5, 0.5), (0.1, 0.6), (0.9, 0.9)] {
    expect (lighting.on_floor(x, z) / 1.875 - 1.0).abs() < 0.03
  }
}

const lamp = block([3.5, 6.0, 3.5], [4.5, 7.0, 4.5], 0.0, 100.0)

test "a table casts a shadow, which only bounced light reaches" {
  blocks = closed_room(0.5, 0.0) + [lamp, block([2.0, 2.0, 2.0], [6.0, 2.5, 6.0], 0.5)]
  direct = solve(blocks, Quality { ..rough, bounces: 1 }, 2)
  expect direct.on_floor(0.5, 0.5) == 0.0 and direct.on_floor(0.02, 0.5) > 0.1
  expect solve(blocks, Quality { ..rough, bounces: 2 }, 2).on_floor(0.5, 0.5) > 0.01
}

test "no light gets into a closed room" {
  outside = block([3.0, 12.0, 3.0], [5.0, 13.0, 5.0], 0.0, 1000.0)
  expect solve(closed_room(0.9, 0.0) + [outside], rough, 2).on_floor(0.5, 0.5) == 0.0
}

test "the fingerprint is the same for any number of workers, and shows a change of one bit" {
  blocks = closed_room(0.5, 0.0) + [lamp]
  var alone = solve(blocks, rough, 1)
  expected = alone.fingerprint()
  expect solve(blocks, rough, 7).fingerprint() == expected

  alone.maps[3][2].z = F64.from_bits(alone.maps[3][2].z.bits() ^ 1)
  expect alone.fingerprint() != expected
}

// A plain version of `estimate`, for one source. It works out every view in full.
fn Bounce.plain_estimate(
  self,
  blocks: [Block],
  beam: Beam,
  source: Patch,
  half: Patch,
  edit share: Share,
  edit rng: random.Rng,
) {
  from = @surfaces[beam.from]
  to = @surfaces[beam.to]
  light = @light_on(beam.from, source)
  if light == black { return }

  (shining, lit) = (from.rect(source), to.rect(half))
  var scratch = List<Bounds>()
  view = plain_sight.view(lit, shining, blocks, edit scratch, edit rng) else return
  error = light.max_abs_component() * view.open * doubt(view.sight) * lit.area().sqrt()
  if error > @tolerance and shining.area() > lit.area() and from.can_split(source) {
    for part in from.halves(source) {
      // allow(may-not-terminate): each call halves the source, until it can't be split.
      @plain_estimate(blocks, beam, part, half, edit share, edit rng)
    }
  } else if error > @tolerance and to.can_split(half) {
    share.too_rough.push(source)
  } else {
    mean = light * view.seen
    share.light += Ramp { mean, across: mean * view.tilt.0, along: mean * view.tilt.1 }
  }
}

fn as_bits(share: Share) -> (List<u64>, List<Patch>) {
  Ramp { mean, across, along } = share.light
  (
    [mean, across, along].flat_map(light => [light.x, light.y, light.z].map(level => level.bits())),
    share.too_rough,
  )
}

test "a beam's estimates are the plain version's, bit for bit" (seed: u32) {
  var choices = random.new(seed)
  blocks = piles.any_pile(edit choices, 2 + choices.below(8))
  surfaces = shapes.faces_of(blocks).map(face => Surface.new(face, 1.5))
  unshot = surfaces.map(
    surface => Unshot.new(surface, [Reached { index: 1, mean: gray(9.0) }], surface.face.color)
  )
  obstacles = Obstacles.new(blocks)
  bounce = Bounce { obstacles, surfaces, unshot, tolerance: [0.1, 0.003][choices.below(2)] }
  var dice = Dice.new(seed), rng = random.new(seed)
  for _ in 0..30 {
    (from, to) = (choices.below(surfaces.size), choices.below(surfaces.size))
    sources: List<Patch> = if choices.chance(0.5) {
      [Patch {}]
    } else {
      copy surfaces[from].halves(Patch {})[..]
    }

    beam = Beam { from: u32(from), to: u32(to), patch: Patch {}, sources }
    for half in surfaces[to].halves(beam.patch) {
      var share = Share {}, expected = Share {}
      bounce.estimate(beam, half, edit share, edit dice)
      for source in sources {
        bounce.plain_estimate(blocks, beam, source, half, edit expected, edit rng)
      }

      expect as_bits(share) == as_bits(expected)
    }
  }
}

test "any pile of blocks is lit the same on any number of workers, and no light is NaN" (
  seed: u32,
) {
  var rng = random.new(seed)
  blocks = piles.any_pile(edit rng, 2 + rng.below(5))
  quality = Quality { tolerance: 0.3, finest: 2.0, bounces: 2 }
  alone = solve(blocks, quality, 1)
  expect solve(blocks, quality, 3).fingerprint() == alone.fingerprint()
  for map in alone.maps {
    expect map.all(light => [light.x, light.y, light.z].all(level => level.is_finite()))
  }
}
