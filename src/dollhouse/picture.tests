import ./shapes { Block, Bounds }
import ./solver { Quality }

fn panel(x: F64, y: F64, z: F64, glow: Color) -> Block {
  Block {
    bounds: Bounds { low: [x, y, z - 1.0], high: [x + 200.0, y + 200.0, z] },
    color: black,
    glow,
  }
}

test "nearer surfaces hide farther ones, whichever comes first, and the top row is first" {
  upper_half = panel(-50.0, 42.0, 20.0, Color { x: 0.0, y: 0.0, z: 99.0 })
  right_half = panel(45.0, -50.0, 30.0, Color { x: 99.0, y: 0.0, z: 0.0 })
  blocks = each([upper_half, right_half], [right_half, upper_half])
  lighting = solver.solve(blocks, Quality { tolerance: 1.0, finest: 100.0, bounces: 0 }, 1)
  expect draw(lighting, 2) == [[0, 0, 255, 255, 0, 0], [0, 0, 0, 255, 0, 0]]
}
