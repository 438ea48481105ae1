// A made-up doll's house at dusk, with its front off. It has a kitchen and a parlor, a bedroom and
// a bathroom above them, and a nursery under a stepped roof. Sizes are in centimeters.

import ./shapes { Block, Bounds, Color }

type Span = (F64, F64)

fn rgb(r: F64, g: F64, b: F64) -> Color { Color { x: r, y: g, z: b } }

const white = rgb(0.8, 0.78, 0.72)
const pine = rgb(0.66, 0.46, 0.24)
const walnut = rgb(0.3, 0.15, 0.07)
const iron = rgb(0.07, 0.07, 0.08)
const red = rgb(0.66, 0.09, 0.07)
const yellow = rgb(0.82, 0.64, 0.14)
const blue = rgb(0.1, 0.24, 0.62)
const green = rgb(0.1, 0.42, 0.2)
const lamplight = rgb(1.0, 0.82, 0.58)
const depth: Span = (0.0, 30.0)

fn block(x: Span, y: Span, z: Span, color: Color) -> Block {
  Block { bounds: Bounds { low: [x.0, y.0, z.0], high: [x.1, y.1, z.1] }, color }
}

fn light(x: Span, y: Span, z: Span, glow: Color) -> Block {
  Block { ..block(x, y, z, shapes.black), glow }
}

pub fn blocks() -> List<Block> {
  playroom() + kitchen() + parlor() + bedroom() + bathroom() + roof() + nursery()
}

// The table that the house stands on, the wall behind it, and a window that's out of the picture.
fn playroom() -> List<Block> {
  [
    block((-26.0, 112.0), (-2.0, 0.0), (-12.0, 58.0), rgb(0.34, 0.22, 0.14)),
    block((-26.0, 112.0), (0.0, 108.0), (-13.0, -12.0), rgb(0.2, 0.25, 0.36)),
    light((-70.0, -20.0), (80.0, 130.0), (110.0, 111.0), rgb(7.0, 8.0, 11.0)),
  ]
}

type Side = left | right

// A room's walls, floor and ceiling are 1 thick, and inside its spans.
fn room(x: Span, y: Span, wall: Color, floor: Color, door: Side) -> List<Block> {
  inner_x: Span = (x.0 + 1.0, x.1 - 1.0)
  inner_y: Span = (y.0 + 1.0, y.1 - 1.0)
  left: Span = (x.0, inner_x.0)
  right: Span = (inner_x.1, x.1)
  (open, solid) = if door == :left { (left, right) } else { (right, left) }
  lintel = y.0 + 19.0
  [
    block(x, (y.0, inner_y.0), depth, floor),
    block(x, (inner_y.1, y.1), depth, white),
    block(inner_x, inner_y, (0.0, 1.0), wall),
    block(solid, inner_y, depth, wall),
    block(open, inner_y, (0.0, 14.0), wall),
    block(open, (lintel, inner_y.1), (14.0, 24.0), wall),
    block(open, inner_y, (24.0, 30.0), wall),
  ]
}

fn hanging_lamp(x: F64, ceiling: F64, power: F64) -> List<Block> {
  [
    block((x - 0.25, x + 0.25), (ceiling - 4.0, ceiling), (15.75, 16.25), iron),
    light((x - 1.5, x + 1.5), (ceiling - 6.0, ceiling - 4.0), (14.5, 17.5), lamplight * power),
  ]
}

// Four panes of evening sky, on the back wall.
fn window(x: Span, y: Span) -> List<Block> {
  (middle_x, middle_y) = ((x.0 + x.1) / 2.0, (y.0 + y.1) / 2.0)
  [
    light(x, y, (1.0, 1.25), rgb(0.16, 0.34, 1.0)),
    block((middle_x - 0.25, middle_x + 0.25), y, (1.25, 1.5), white),
    block(x, (middle_y - 0.25, middle_y + 0.25), (1.25, 1.75), white),
    block((x.0 - 1.0, x.1 + 1.0), (y.0 - 1.0, y.0), (1.0, 2.5), white),
  ]
}

fn table_on_legs(x: Span, y: Span, z: Span, color: Color) -> List<Block> {
  var parts: List<Block> = [block(x, (y.1 - 1.0, y.1), z, color)]
  for leg_x in [x.0, x.1 - 1.0] {
    for leg_z in [z.0, z.1 - 1.0] {
      parts.push(block((leg_x, leg_x + 1.0), (y.0, y.1 - 1.0), (leg_z, leg_z + 1.0), color))
    }
  }

  parts
}

fn kitchen() -> List<Block> {
  room((0.0, 42.0), (0.0, 28.0), rgb(0.8, 0.68, 0.32), rgb(0.55, 0.22, 0.12), :right)
    + hanging_lamp(21.0, 27.0, 42.0)
    + window((17.0, 27.0), (12.0, 19.0))
    + table_on_legs((14.0, 28.0), (1.0, 9.0), (14.0, 24.0), pine)
    + [
      block((3.0, 12.0), (1.0, 10.0), (1.0, 8.0), iron),  // stove
      block((6.5, 8.5), (10.0, 27.0), (1.0, 3.0), iron),
      light((5.0, 10.0), (3.0, 5.0), (8.0, 8.25), rgb(6.0, 1.4, 0.2)),
      block((31.0, 40.0), (1.0, 21.0), (1.0, 7.0), rgb(0.3, 0.55, 0.5)),  // dresser
      block((8.0, 12.0), (1.0, 5.5), (17.0, 21.0), red),                  // stools
      block((30.0, 34.0), (1.0, 5.5), (17.0, 21.0), red),
      block((19.0, 21.0), (9.0, 12.0), (18.0, 20.0), blue),  // jug
    ]
}

fn parlor() -> List<Block> {
  brick = rgb(0.5, 0.2, 0.13)
  room((42.0, 90.0), (0.0, 28.0), rgb(0.28, 0.52, 0.36), pine, :left)
    + hanging_lamp(72.0, 27.0, 34.0)
    + [
      block((55.0, 58.0), (1.0, 11.0), (1.0, 6.0), brick),  // fireplace
      block((66.0, 69.0), (1.0, 11.0), (1.0, 6.0), brick),
      block((54.0, 70.0), (11.0, 13.0), (1.0, 7.0), white),
      light((60.0, 64.0), (1.0, 4.0), (2.5, 4.5), rgb(14.0, 3.6, 0.5)),
      block((57.0, 67.0), (16.0, 23.0), (1.0, 1.5), yellow),  // picture
      block((58.0, 66.0), (17.0, 22.0), (1.5, 1.75), blue),
      block((52.0, 74.0), (1.0, 1.25), (11.0, 26.0), rgb(0.7, 0.62, 0.48)),  // rug
      block((78.0, 85.0), (1.0, 5.5), (11.0, 24.0), red),                    // sofa
      block((85.0, 88.0), (1.0, 12.0), (11.0, 24.0), red),
      block((78.0, 88.0), (1.0, 8.0), (24.0, 26.0), red),
      block((78.0, 88.0), (1.0, 8.0), (9.0, 11.0), red),
      block((45.0, 50.0), (1.0, 21.0), (1.0, 5.0), walnut),  // clock
      block((46.0, 49.0), (16.5, 19.5), (5.0, 5.25), white),
    ]
}

fn bedroom() -> List<Block> {
  room((0.0, 54.0), (28.0, 56.0), rgb(0.76, 0.44, 0.46), pine, :right)
    + window((20.0, 32.0), (41.0, 50.0))
    + hanging_lamp(35.0, 55.0, 22.0)
    + [
      block((1.0, 2.5), (29.0, 42.0), (11.0, 26.0), walnut),  // bed
      block((2.5, 9.0), (31.0, 35.0), (11.0, 26.0), white),
      block((3.0, 7.5), (35.0, 36.5), (13.0, 24.0), white),
      block((9.0, 24.0), (31.0, 35.5), (10.5, 26.5), blue),
      block((24.0, 25.5), (29.0, 37.5), (11.0, 26.0), walnut),
      block((6.0, 12.0), (29.0, 37.0), (2.0, 8.0), pine),  // bedside lamp
      block((8.5, 9.5), (37.0, 41.0), (4.5, 5.5), iron),
      light((7.5, 10.5), (41.0, 44.0), (3.5, 6.5), rgb(9.0, 5.6, 2.4)),
      block((38.0, 44.25), (29.0, 50.0), (1.0, 9.0), walnut),  // wardrobe
      block((44.75, 51.0), (29.0, 50.0), (1.0, 9.0), walnut),
    ]
}

fn bathroom() -> List<Block> {
  room((54.0, 90.0), (28.0, 56.0), rgb(0.36, 0.62, 0.74), white, :left)
    + hanging_lamp(72.0, 55.0, 26.0)
    + [
      block((70.0, 88.0), (30.5, 37.0), (19.0, 20.0), white),  // bath
      block((70.0, 88.0), (30.5, 37.0), (10.0, 11.0), white),
      block((70.0, 71.0), (30.5, 37.0), (11.0, 19.0), white),
      block((87.0, 88.0), (30.5, 37.0), (11.0, 19.0), white),
      block((71.0, 87.0), (30.5, 35.5), (11.0, 19.0), rgb(0.2, 0.55, 0.7)),
      block((72.0, 74.0), (29.0, 30.5), (11.0, 19.0), yellow),
      block((84.0, 86.0), (29.0, 30.5), (11.0, 19.0), yellow),
      block((61.0, 63.0), (29.0, 37.0), (2.0, 4.0), white),  // basin
      block((58.0, 66.0), (37.0, 39.0), (1.0, 7.0), white),
      block((59.0, 65.0), (42.0, 50.0), (1.0, 1.5), rgb(0.6, 0.66, 0.7)),
      block((77.0, 83.0), (40.0, 48.0), (1.0, 2.0), red),  // towel
    ]
}

// Each course of tiles overlaps the one below, and has a strip of the back wall behind it.
fn roof() -> List<Block> {
  tiles = rgb(0.6, 0.16, 0.11)
  var parts: List<Block> = [
    block((6.0, 84.0), (56.0, 57.0), depth, pine),
    block((36.0, 54.0), (84.0, 88.0), (0.0, 32.0), tiles),
    block((70.0, 75.0), (72.0, 86.0), (12.0, 18.0), rgb(0.5, 0.36, 0.28)),  // chimney
  ]

  for course in 0..7 {
    inset = 6.0 * F64(course)
    y: Span = (56.0 + 4.0 * F64(course), 60.0 + 4.0 * F64(course))
    parts.push(block((inset - 4.0, inset + 6.0), y, (0.0, 32.0), tiles))
    parts.push(block((84.0 - inset, 94.0 - inset), y, (0.0, 32.0), tiles))
    parts.push(block((inset + 6.0, 84.0 - inset), y, (0.0, 1.0), white))
  }

  parts
}

fn nursery() -> List<Block> {
  hanging_lamp(45.0, 80.0, 40.0) + window((40.0, 50.0), (62.0, 70.0)) + [
    block((44.75, 45.25), (80.0, 84.0), (15.75, 16.25), iron),
    block((27.0, 31.0), (57.0, 61.0), (20.0, 24.0), blue),  // toy bricks
    block((32.0, 36.0), (57.0, 61.0), (21.0, 25.0), yellow),
    block((29.5, 33.5), (61.0, 65.0), (20.5, 24.5), green),
    block((52.0, 63.0), (58.0, 62.0), (20.0, 24.0), green),  // toy engine
    block((59.0, 63.0), (62.0, 65.0), (20.0, 24.0), yellow),
    block((53.0, 54.5), (62.0, 64.5), (21.25, 22.75), iron),
    block((53.0, 55.5), (57.0, 59.5), (19.5, 24.5), iron),
    block((59.5, 62.0), (57.0, 59.5), (19.5, 24.5), iron),
  ]
}
