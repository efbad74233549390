// EAN-13 bar codes.

import ./lettering
import ./picture { Picture }

// The twelve digits that come before the check digit.
pub type Number = Int where 0 <= it < 1_000_000_000_000

const dots_per_bar = 3
const bar_height = 64

// Each digit's seven bars in the standard's set A. Set C is its negative, and set B is C's mirror.
const set_a: List<Text> = [
  "...##.#", "..##..#", "..#..##", ".####.#", ".#...##",
  ".##...#", ".#.####", ".###.##", ".##.###", "...#.##",
]

// The first digit has no bars. It's told by which sets the next six are written in.
const left_sets: List<Text> = [
  "AAAAAA", "AABABB", "AABBAB", "AABBBA", "ABAABB",
  "ABBAAB", "ABBBAA", "ABABAB", "ABABBA", "ABBABA",
]

// Adds a centered bar code, with its digits below it.
pub fn add(edit paper: Picture, number: Number) {
  digits = with_check_digit(number)
  bars = bars_for(digits)
  left = (paper.roll.width - bars.size * dots_per_bar) / 2
  paper.draw(bar_height, (x, _) => bars.get((x - left).floor_div(dots_per_bar)) == true)
  paper.feed(4)
  lettering.add_line(edit paper, digits, 2)
}

fn with_check_digit(number: Number) -> Text {
  digits = number.zero_pad(12)
  var total = 0
  for i, digit in digits.bytes {
    total += Int(digit - '0') * if i % 2 == 0 { 1 } else { 3 }
  }

  "{digits}{(-total).floor_mod(10)}"
}

// Returns the 95 bars, with true for black.
fn bars_for(digits: Str) -> List<Bool> {
  require digits.size == 13, digits.bytes.all(digit => digit.is_digit())

  var bars = black_in("#.#")
  for i, set in left_sets[digits[0] - '0'].bytes {
    bars.append(
      if set == 'A' { in_set_a(digits[1 + i]) } else { in_set_c(digits[1 + i]).reversed() }
    )
  }

  bars.append(black_in(".#.#."))
  for digit in digits[7..].bytes { bars.append(in_set_c(digit)) }
  bars + black_in("#.#")
}

fn in_set_a(digit: u8) -> List<Bool> { black_in(set_a[digit - '0']) }
fn in_set_c(digit: u8) -> List<Bool> { in_set_a(digit).map(is_black => not is_black) }
fn black_in(sketch: Str) -> List<Bool> { sketch.bytes.map(bar => bar == '#') }
