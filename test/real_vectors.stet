// Compares the packer and the printer with the plain ones, on this processor's vector instructions.
// The streams include damaged ones, and ones that no packer would write.

import ../tests/in_turn

const rounds = 3000

fn main() -> u8 {
  for seed in 0..rounds {
    if not in_turn.printer_matches(u64(seed)) {
      Log.line("the printer differs from the plain one, with seed {seed}")
      return 1
    }

    if not in_turn.packer_matches(u64(seed)) {
      Log.line("the packer differs from the plain one, with seed {seed}")
      return 1
    }
  }

  0
}
