// Made-up receipts.

import random
import ./bar_code
import ./lettering { add_line }
import ./logo
import ./photo
import ./picture { Picture, Roll }

const body_scale = 2
const total_scale = 3

// How many rows an item takes, and how many the total and the rule above it take.
const item_height = lettering.line_height * body_scale
const total_height = item_height + lettering.line_height * total_scale

data Item { name: Str, cents: Int }

const menu = [
  Item { name: "ESPRESSO", cents: 240 },
  Item { name: "FLAT WHITE", cents: 360 },
  Item { name: "JASMINE TEA", cents: 295 },
  Item { name: "CARDAMOM BUN", cents: 385 },
  Item { name: "LEMON DRIZZLE CAKE", cents: 420 },
  Item { name: "LEEK AND POTATO SOUP", cents: 650 },
  Item { name: "QUICHE OF THE DAY", cents: 775 },
  Item { name: "HOUSE BEANS 250G", cents: 1150 },
]

// The top of every receipt.
pub fn heading(roll: Roll) -> Picture {
  var paper = Picture { roll }
  paper.feed(16)
  logo.add(edit paper)
  paper.feed(12)
  add_line(edit paper, "THE SLOW DRIP", 4)
  add_line(edit paper, "96 BAUD STREET", body_scale)
  paper
}

// The rest of a receipt. The same seed always gives the same sale.
pub fn sale(roll: Roll, seed: Int) -> Picture {
  var rng = random.new(seed), paper = Picture { roll }
  add_rule(edit paper)
  add_items(edit paper, rng.sample(menu, 3 + rng.below(5)), edit rng)
  paper.feed(16)
  bar_code.add(edit paper, rng.below(1_000_000_000_000))
  paper.feed(8)
  add_line(edit paper, "THANK YOU FOR WAITING", body_scale)
  paper.feed(24)
  paper
}

// A whole receipt with as many items as fit in `height` rows. It needs 400, or 600 with a coupon.
pub fn of_height(roll: Roll, height: Size, has_coupon: Bool, edit rng: random.Rng) -> Picture {
  var ending = Picture { roll }
  ending.feed(8)
  bar_code.add(edit ending, rng.below(1_000_000_000_000))
  if has_coupon { photo.add(edit ending, rng.below(1_000_000)) }

  var paper = heading(roll)
  room = height - paper.height() - ending.height() - total_height
  items = List.filled_by(room / item_height, _ => menu[rng.below(menu.size)])
  add_items(edit paper, items, edit rng)
  paper.dots.append(ending.dots)
  paper.feed(height - paper.height())
  paper
}

// Adds a line for each item, and then a rule and their total.
fn add_items(edit paper: Picture, items: [Item], edit rng: random.Rng) {
  var total = 0
  for item in items {
    quantity = 1 + rng.below(3)
    add_amount(edit paper, "{quantity} {item.name}", quantity * item.cents, body_scale)
    total += quantity * item.cents
  }

  add_rule(edit paper)
  add_amount(edit paper, "TOTAL", total, total_scale)
}

fn add_rule(edit paper: Picture) {
  // allow(slow-guard): checking a line's letters costs far less than drawing them.
  add_line(edit paper, "-".repeat(lettering.columns(paper.roll, body_scale) - 2), body_scale)
}

// Adds a line with a label at the left and an amount at the right, and a column spare at each side.
fn add_amount(edit paper: Picture, label: Str, cents: Int, scale: Int) {
  amount = "{cents / 100}.{(cents % 100).zero_pad(2)}"
  label_size = lettering.columns(paper.roll, scale) - 2 - amount.size

  // allow(slow-guard): checking a line's letters costs far less than drawing them.
  add_line(edit paper, label.pad_end(label_size) + amount, scale)
}
