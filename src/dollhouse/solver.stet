// Hierarchical radiosity, as tasks. In each bounce, every surface shines the light that it last
// received on every surface that faces it. Each pair starts with their largest patches, and splits
// them only where one estimate for a whole patch would be too rough.
//
// Each patch that's split is a lock, which guards its halves. Many tasks add light to them, and a
// sum of floats depends on its order, so it's the runtime that makes the lighting repeat bit for
// bit.

import codec
import cores
import lockstep { Outcome, Request, Step }
import parallel
import sha256
import ./dice { Dice }
import ./obstacles { Obstacles }
import ./patches { Gathered, LightMap, Patch, Ramp, Reached, Received, Surface }
import ./shapes { Block, Color, black }
import ./sight { Outlook, Sight }

// `cores.each` starts at most 256 threads.
pub type Workers = Int where 1 <= it <= 256

pub data Quality {
  // The most light that one estimate may be wrong by, times the width of the patch that gets it.
  tolerance: F64,
  // Patches that are no longer than this aren't split.
  finest: F64,
  bounces: Int,
}

// `maps` has the light that leaves each of the surfaces.
pub data Lighting {
  surfaces: List<Surface>,
  maps: List<LightMap>,
  task_count: Int = 0,
  step_count: Int = 0,
}

// Light that's on its way from some patches of one surface to the two halves of another's patch.
data Beam { from: u32, to: u32, patch: Patch, sources: List<Patch> }

// What one half gets from a beam, and the sources that have to be aimed at its own halves instead.
data Share { light: Ramp = Ramp {}, too_rough: List<Patch> = [] }

data Delivery { from: u32, to: u32, patch: Patch, shares: [Share; 2] }

// The scheduler moves tasks about while the other workers wait for it, so they're kept small.
type Task =
  | shine(surface: u32)     // Starts a beam to each surface that faces this one.
  | aim(Beam)               // Casts the rays, which is the slow part, and holds no locks.
  | deliver(Box<Delivery>)  // Splits the patch, which it has locked.

locked port Trade = lockstep.Runtime<Task, Received>

type TradeStep = Step<Task, Received>

// The light that a surface has yet to pass on, which is `tint` times what it has gathered. Its
// smallest patches are most of a light map and are seldom a source, so `coarse` leaves them out.
data Unshot { gathered: Gathered, coarse: LightMap, tint: Color }

const depths_left_out = 3

// A light map of up to this size is kept whole, since the smallest surfaces are split the furthest.
const small_map = 1024

// What a bounce's tasks read.
data Bounce { obstacles: read Obstacles, surfaces: [Surface], unshot: [Unshot], tolerance: F64 }

pub fn solve(blocks: [Block], quality: Quality, workers: Workers) -> Lighting {
  surfaces = shapes.faces_of(blocks).map(face => Surface.new(face, quality.finest))
  obstacles = Obstacles.new(blocks)
  everywhere: Gathered = [Reached { index: 1, mean: Color { x: 1.0, y: 1.0, z: 1.0 } }]
  var unshot = surfaces.map(surface => Unshot.new(surface, everywhere, surface.face.glow))
  var history = List.filled(surfaces.size, List<Gathered>()), task_count = 0, step_count = 0
  for _ in 0..quality.bounces {
    outcome = Bounce { obstacles, surfaces, unshot, tolerance: quality.tolerance }.run(workers)
    unshot.parallel_each((index, edit light) => {
      light.gathered = surfaces[index].gather(patch => outcome.values.get(lock_name(index, patch)))
      light.tint = surfaces[index].face.color
      surfaces[index].spread(light.gathered, edit light.coarse)
    })

    for index, light in unshot { history[index].push(light.gathered) }
    task_count += outcome.task_count
    step_count += outcome.step_count
  }

  unshot = []  // The light maps can use its memory.
  maps = parallel.filled_by(surfaces.size, index => light_map(surfaces[index], history[index]))
  Lighting { surfaces, maps, task_count, step_count }
}

fn lock_name(surface: Int, patch_index: Int) -> Int { (surface << 32) + patch_index }

fn Unshot.new(surface: Surface, gathered: Gathered, tint: Color) -> Unshot {
  size = surface.map_size()
  var coarse = List.filled(max(size >> depths_left_out, min(size, small_map)), black)
  surface.spread(gathered, edit coarse)
  Unshot { gathered, coarse, tint }
}

inline fn Bounce.light_on(self, surface: Int, patch: Patch) -> Color {
  unshot = @unshot[surface]
  @surfaces[surface].light_on(patch, unshot.gathered, unshot.coarse) * unshot.tint
}

// Returns a surface's glow, and what it reflects of the light that it gathered in each bounce.
simd fn light_map(surface: Surface, bounces: [Gathered]) -> LightMap {
  var map = List.filled(surface.map_size(), surface.face.glow), arrived = LightMap()
  for gathered in bounces {
    if gathered.all(reached => reached.mean == black) { continue }
    arrived.grow_to(map.size, black)
    surface.spread(gathered, edit arrived)
    for at, edit light in map { light += arrived[at] * surface.face.color }
  }

  map
}

fn Bounce.run(self, workers: Workers) -> Outcome<Received> {
  roots = List.filled_by(@surfaces.size, index => Request<Task> { state: :shine(u32(index)) })
  with Trade = lockstep.new<Task, Received>(roots, workers) {
    cores.each(workers, _ => {
      lockstep.work(Trade, _ => [Ramp {}; 2], (task, step) => @run_step(task, edit step))
    })

    Trade.take_outcome()
  }
}

fn Bounce.run_step(self, take task: Task, edit step: TradeStep) -> Request<Task>? {
  match take task {
    :shine(from) => @shine(from, edit step)
    :aim(beam) => return @aim(beam, edit step)
    :deliver(delivery) => @deliver(take delivery.value, edit step)
  }

  none
}

// A unit of work is one source patch to aim. Any other step counts as one unit.
fn aiming(take beam: Beam) -> Request<Task> {
  Request { work: beam.sources.size, state: :aim(beam) }
}

fn Bounce.shine(self, from: u32, edit step: TradeStep) {
  source = @surfaces[from]
  if @light_on(from, Patch {}) == black { return }
  for to, receiver in @surfaces {
    if receiver.face.rect.bounds.overlaps(source.front)
        & source.face.rect.bounds.overlaps(receiver.front) {
      step.spawn(aiming(Beam { from, to: u32(to), patch: Patch {}, sources: [Patch {}] }))
    }
  }
}

fn Bounce.aim(self, beam: Beam, edit step: TradeStep) -> Request<Task>? {
  receiver = @surfaces[beam.to]
  halves = receiver.halves(beam.patch)
  var dice = Dice.new(step.number), shares = [Share {}, Share {}]
  for side, half in halves { @estimate(beam, half, edit shares[side], edit dice) }

  if shares.all(share => share.light.mean == black and share.too_rough.is_empty()) { return none }
  delivery = Delivery { from: beam.from, to: beam.to, patch: beam.patch, shares }
  Request {
    state: :deliver(Box.of(delivery)),
    locks: [lock_name(beam.to, receiver.index(beam.patch))],
  }
}

// How much of an estimate may be wrong. It's least for what seems hidden, but rays can miss a gap.
table doubt(sight: Sight) -> F64 {
  :clear   => 0.25
  :partial => 1.0
  :hidden  => 0.1
}

// Adds the light from a beam's sources to a half's share. Where an estimate is too rough, the
// larger patch is split.
simd fn Bounce.estimate(self, beam: Beam, half: Patch, edit share: Share, edit dice: Dice) {
  (from, to) = (@surfaces[beam.from], @surfaces[beam.to])
  lit = to.rect(half)
  if not lit.bounds.overlaps(from.front) { return }

  outlook = Outlook.new(lit, to.front, from.front)
  width = lit.area().sqrt()
  stake_if_hidden = doubt(:hidden) * width / @tolerance
  for whole in beam.sources {
    var next: Patch? = whole
    while next is some(source) {
      next = from.patch_after(source, whole)
      light = @light_on(beam.from, source)
      if light == black { continue }

      (shining, brightness) = (from.rect(source), light.max_abs_component())
      view =
        outlook.view(shining, brightness * stake_if_hidden, @obstacles, edit dice) else continue
      is_too_rough = brightness * view.open * doubt(view.sight) * width > @tolerance
      if is_too_rough and shining.area() > lit.area() and from.can_split(source) {
        next = from.halves(source)[0]
      } else if is_too_rough and to.can_split(half) {
        share.too_rough.push(source)
      } else {
        mean = light * view.seen
        share.light += Ramp { mean, across: mean * view.tilt.0, along: mean * view.tilt.1 }
      }
    }
  }
}

fn Bounce.deliver(self, take delivery: Delivery, edit step: TradeStep) {
  Delivery { from, to, patch, .. } = delivery
  receiver = @surfaces[to]
  lock = lock_name(to, receiver.index(patch))
  for side, half in receiver.halves(patch) {
    edit share = delivery.shares[side]
    step.value(lock)[side] += share.light
    if not share.too_rough.is_empty() {
      step.spawn(aiming(Beam { from, to, patch: half, sources: share.too_rough.take() }))
    }
  }
}

// A hash of every bit of the lighting.
pub fn Lighting.fingerprint(self) -> Text {
  var hash = sha256.Sha256.new()
  for map in @maps {
    var bytes = List<u8>()
    for light in map {
      for channel in [light.x, light.y, light.z] { bytes.put_le64(channel.bits()) }
    }

    hash.add(bytes)
  }

  codec.hex(hash.digest())
}
