import random
import ./house
import ./piles
import ./plain_sight
import ./shapes { Block, Bounds, black }

fn level(height: F64, facing: F64) -> Rect {
  Rect { bounds: Bounds { low: [0.0, height, 0.0], high: [1.0, height, 1.0] }, axis: 1, facing }
}

const floor = level(0.0, 1.0)
const ceiling = level(1.0, -1.0)

// By default there's so much at stake that no view is left out.
fn view(
  receiver: Rect,
  source: Rect,
  obstacles: Obstacles,
  edit dice: Dice,
  stake: F64 = F64.infinity(),
) -> View? {
  if not receiver.bounds.overlaps(source.front()) { return none }
  Outlook.new(receiver, receiver.front(), source.front()).view(source, stake, obstacles, edit dice)
}

fn from_floor(source: Rect, blocks: [Block] = []) -> View? {
  var dice = Dice.new(1)
  view(floor, source, Obstacles.new(blocks), edit dice)
}

fn shelf(width: F64) -> Block {
  Block { bounds: Bounds { low: [0.0, 0.45, 0.0], high: [width, 0.55, 1.0] }, color: black }
}

// Tables of form factors give 0.1998 for opposite faces of a cube, and 0.2000 for adjacent ones.
// Averaging just four points is good to about 1%.
test "the faces of a cube have their published form factors" {
  wall = Rect {
    bounds: Bounds { low: [0.0, 0.0, 0.0], high: [0.0, 1.0, 1.0] },
    axis: 0,
    facing: 1.0,
  }

  (source, published) = each((ceiling, 0.1998), (wall, 0.2000))
  expect from_floor(source) is some(found)
    and found.sight == :clear
    and (found.seen / published - 1.0).abs() < 0.01
}

test "from a point, the form factor agrees with the closed form for parallel planes" {
  from = lines_to(floor, spots, [[0.0; 16]; 3])
  expect (form_factors(from, floor, ceiling)[0] - 0.19836962870).abs() < 1e-10
}

test "nothing is seen of a source that faces away, or is behind the receiver" {
  expect from_floor(each(level(1.0, 1.0), level(-1.0, 1.0), level(0.0, -1.0))) is none
}

test "a shelf hides as much as it covers" {
  expect from_floor(ceiling, [shelf(1.0)]) is some(all) and all.sight == :hidden and all.seen == 0.0
  expect from_floor(ceiling, [shelf(0.5)]) is some(half)
    and half.sight == :partial
    and 0.35 < half.seen / half.open < 0.65
}

test "the light tilts toward a source that's off to one side" {
  var beyond = ceiling
  beyond.bounds.low[0] = 0.8
  expect from_floor(beyond) is some(found)
    and found.tilt.0.abs() < 1e-9
    and 0.3 < found.tilt.1 < 1.0
}

// Returns a face of one of the blocks, or some part of it.
fn any_rect(faces: [shapes.Face], edit rng: random.Rng) -> Rect {
  var rect = faces[rng.below(faces.size)].rect
  (columns, rows) = (1 << rng.below(4), 1 << rng.below(4))
  (column, row) = (rng.below(columns), rng.below(rows))
  rect.bounds = Bounds {
    low: rect.point(F64(column) / F64(columns), F64(row) / F64(rows)),
    high: rect.point(F64(column + 1) / F64(columns), F64(row + 1) / F64(rows)),
  }

  rect
}

fn as_bits(view: View) -> (Sight, [u64; 4]) {
  (view.sight, [view.open.bits(), view.seen.bits(), view.tilt.0.bits(), view.tilt.1.bits()])
}

// The plain version could share a mistake, so this goes by what any view has to be. It's false of a
// NaN.
fn is_possible(view: View) -> Bool {
  0.0 <= view.seen <= view.open <= 1.0 and view.tilt.0.abs() + view.tilt.1.abs() <= 1.0 + 1e-15
}

fn check_against_plain(blocks: [Block], faces: [shapes.Face], seed: Int, count: Int) {
  obstacles = Obstacles.new(blocks)
  var choices = random.new(seed), scratch = List<Bounds>()
  var dice = Dice.new(seed), rng = random.new(seed)
  for _ in 0..count {
    (receiver, source) = (any_rect(faces, edit choices), any_rect(faces, edit choices))
    expected = plain_sight.view(receiver, source, blocks, edit scratch, edit rng)
    var same_dice = copy dice
    expect view(receiver, source, obstacles, edit dice).map(as_bits) == expected.map(as_bits)
    if expected is some(found) { expect is_possible(found) }

    // A view is only left out if it's faint, so never at a stake that would make it count.
    if expected is some(found) and found.open > 0.0 {
      expect view(receiver, source, obstacles, edit same_dice, 1.0 / found.open) is not none
    }
  }
}

const house_faces = shapes.faces_of(house.blocks())

test "views in the house are the plain version's, bit for bit" {
  check_against_plain(house.blocks(), house_faces, 1, 3000)
}

fn check_pile(seed: u32) {
  var rng = random.new(seed)
  blocks = piles.any_pile(edit rng, 1 + rng.below(10))
  check_against_plain(blocks, shapes.faces_of(blocks), seed, 60)
}

test "views in any pile of blocks are the plain version's, bit for bit" (seed: u32) {
  check_pile(seed)
}

// In pile 773 a sliver's rays have no weight, and in pile 1068 its edges have no length.
test "a sliver that rounding leaves in front of a face gets a number for its light" {
  check_pile(each(773, 1068))
}
