// Random scenes, for comparing the solver's parts with their plain versions.

import random
import ./shapes { Block, Bounds, Color, black }

// The blocks are on a coarse grid, so that many touch, overlap or share a plane. Its spacing may be
// one that floats can't hold exactly.
pub fn any_pile(edit rng: random.Rng, count: Int) -> List<Block> {
  spacing = [1.0, 0.3, 0.7][rng.below(3)]
  List.filled_by(count, index => {
    var bounds = Bounds { low: [0.0; 3], high: [0.0; 3] }
    for axis in 0..3 {
      low = rng.between(-6, 6)
      bounds.low[axis] = F64(low) * spacing
      bounds.high[axis] = F64(low + [1, 1, 2, 4, 9][rng.below(5)]) * spacing
    }

    color = Color { x: rng.float(), y: rng.float(), z: F64(rng.below(2)) / 2.0 }
    glow = if index == 0 or rng.chance(0.2) { color * 20.0 } else { black }
    Block { bounds, color: if rng.chance(0.2) { black } else { color }, glow }
  })
}
