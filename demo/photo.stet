// A made-up photograph for a coupon: patches of light and shade, dithered by error diffusion.

import random
import ./picture { Picture }

pub const height = 200

const white = 255

// Adds a photograph across the whole paper. The same seed always gives the same one.
pub fn add(edit paper: Picture, seed: Int) {
  var rng = random.new(seed)
  width = paper.roll.width
  phase = 6.0 * rng.float()

  // There's a spare column at each side and a spare row below, for the error to spill into.
  stride = width + 2
  var levels = List.filled_by(stride * (height + 1), i => {
    brightness(i % stride, i / stride, phase) + rng.below(16)
  })

  // Floyd and Steinberg's method: each dot passes its rounding error on to four neighbors.
  for y in 0..height {
    for at in y * stride + 1..=y * stride + width {
      rounded = if levels[at] < white / 2 { 0 } else { white }
      error = replace(edit levels[at], rounded) - rounded
      levels[at + 1] += error * 7 / 16
      levels[at + stride - 1] += error * 3 / 16
      levels[at + stride] += error * 5 / 16
      levels[at + stride + 1] += error / 16
    }
  }

  paper.draw(height, (x, y) => levels[y * stride + x + 1] == 0)
}

fn brightness(x: Int, y: Int, phase: F64) -> Int {
  wave = (F64(x) / 47.0 + phase).sin() + (F64(x + 3 * y) / 71.0 + 2.0 * phase).sin()
  (135.0 + 65.0 * wave).to_int_clamped(0, white)
}
