// The shop's logo: a steaming cup in a ring, on a halftone glow.

import ./picture { Picture }

const radius = 72

// The thresholds of a 4 by 4 ordered dither.
const dither = [[0, 8, 2, 10], [12, 4, 14, 6], [3, 11, 1, 9], [15, 7, 13, 5]]

pub fn add(edit paper: Picture) {
  middle = paper.roll.width / 2
  paper.draw(2 * radius, (x, y) => darkness(x - middle, y - radius) > dither[y % 4][x % 4])
}

// From 0 for white to 16 for black, at a point that's measured from the ring's center.
fn darkness(x: Int, y: Int) -> Int {
  from_center = distance(x, y)
  if from_center >= radius + 4 { return max(0, 9 - distance(x, 2 * y) / 20) }
  if radius - 6 <= from_center < radius or is_cup(x, y) or is_steam(x, y) { 16 } else { 0 }
}

fn is_cup(x: Int, y: Int) -> Bool {
  is_bowl = -6 <= y < 34 and distance(x + 4, (y + 6) * 4 / 5) < 36
  is_handle = x > 24 and 7 <= distance(x - 35, y - 9) < 13
  is_saucer = 37 <= y < 43 and (x + 4).abs() < 77 - y
  is_bowl or is_handle or is_saucer
}

fn is_steam(x: Int, y: Int) -> Bool {
  sway = 4.0 * (F64(y) / 5.0).sin()
  -48 <= y < -13 and [-21, -4, 13].any(wisp => (F64(x - wisp) - sway).abs() < 2.5)
}

fn distance(x: Int, y: Int) -> Int { (x * x + y * y).isqrt() }
