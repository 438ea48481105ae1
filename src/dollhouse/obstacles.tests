import random
import ./piles

test "just the blocks that overlap a box are found, however many there are" (seed: u32, count: u8) {
  var rng = random.new(seed)
  blocks = piles.any_pile(edit rng, count)
  obstacles = Obstacles.new(blocks)
  for Block { bounds: box, .. } in piles.any_pile(edit rng, 10) {
    var found = List<Bounds>()
    nearby = obstacles.near(box)
    if nearby is some(some_blocks) {
      _ = obstacles.any(some_blocks, bounds => {
        found.push(bounds)
        false
      })
    }

    expect found == obstacles.bounds.filter(bounds => bounds.overlaps(box))
    expect (nearby is not none) == blocks.any(block => block.bounds.overlaps(box))
  }
}
