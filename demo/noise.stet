// A made-up bad line.

import random

// Returns what arrives of a frame or an answer. With the given chance, it's lost, cut short or has
// one byte changed.
pub fn carry(take bytes: List<u8>, chance: F64, edit rng: random.Rng) -> List<u8> {
  if bytes.is_empty() or not rng.chance(chance) { return bytes }

  at = rng.below(bytes.size)
  match rng.below(3) {
    0 => bytes.clear()
    1 => bytes.truncate(at)
    else => bytes[at] ^= u8(rng.between(1, 255))
  }

  bytes
}
