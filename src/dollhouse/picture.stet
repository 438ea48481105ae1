// Draws lit surfaces as they look from in front of the house.

import parallel
import vectors { Axis }
import ./patches { Surface }
import ./shapes { Bounds, Color, Point, black }
import ./solver { Lighting }

// The picture is a square on the plane of the house's open front. The eye looks straight at that
// plane, so that upright edges stay upright.
const eye: Point = [49.0, 47.0, 190.0]
const frame_z = 30.0
const frame_left = -7.0
const frame_top = 94.0
const frame_size = 104.0

// Returns `size` rows of `size` pixels, with a byte each for red, green and blue.
pub fn draw(lighting: Lighting, size: Int) -> List<List<u8>> {
  require size >= 1

  pixel = frame_size / F64(size)
  parallel.filled_by(size, row => {
    var sums = List.filled(size, black)
    for down in [0.25, 0.75] {
      y = frame_top - (F64(row) + down) * pixel
      candidates = surfaces_at_height(lighting.surfaces, y)
      for column, edit sum in sums {
        for right in [0.25, 0.75] {
          x = frame_left + (F64(column) + right) * pixel
          sum += on_screen(
            light_along([x - eye[0], y - eye[1], frame_z - eye[2]], lighting, candidates)
          )
        }
      }
    }

    sums.flat_map(
      sum => [sum.x, sum.y, sum.z].map(level => u8((level / 4.0 * 256.0).to_int_clamped(0, 255)))
    )
  })
}

// Returns the surfaces that face the eye, and cross the line of the frame that's at height `y`.
fn surfaces_at_height(surfaces: [Surface], y: F64) -> List<Int> {
  var found = List<Int>()
  for index, surface in surfaces {
    rect = surface.face.rect
    if (eye[rect.axis] - rect.plane()) * rect.facing <= 0.0 { continue }
    near = eye[1] + (y - eye[1]) * (rect.bounds.high[2] - eye[2]) / (frame_z - eye[2])
    far = eye[1] + (y - eye[1]) * (rect.bounds.low[2] - eye[2]) / (frame_z - eye[2])
    if min(near, far) <= rect.bounds.high[1] and rect.bounds.low[1] <= max(near, far) {
      found.push(index)
    }
  }

  found
}

// Returns the light that leaves the first surface that a ray from the eye meets.
fn light_along(ray: Point, lighting: Lighting, candidates: [Int]) -> Color {
  var nearest = F64.infinity(), light = black
  for index in candidates {
    surface = lighting.surfaces[index]
    rect = surface.face.rect
    distance = (rect.plane() - eye[rect.axis]) / ray[rect.axis]
    if not (0.0 < distance < nearest) { continue }

    across = fraction_at(rect.bounds, rect.across(), ray, distance)
    along = fraction_at(rect.bounds, rect.along(), ray, distance)
    if 0.0 <= across <= 1.0 and 0.0 <= along <= 1.0 {
      nearest = distance
      light = surface.light_at(lighting.maps[index], across, along)
    }
  }

  light
}

// How far through `bounds` a ray is, on one axis, once it has gone `distance`.
fn fraction_at(bounds: Bounds, axis: Axis, ray: Point, distance: F64) -> F64 {
  (eye[axis] + distance * ray[axis] - bounds.low[axis]) / bounds.size(axis)
}

// Squeezes any brightness into the range from 0 to 1, as film does, and applies a screen's gamma.
fn on_screen(light: Color) -> Color {
  light.map(level => (1.0 - (-1.6 * level).exp()).pow(1.0 / 2.2))
}
