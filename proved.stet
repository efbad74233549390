// Laws about a packer and a printer together, which only proofs use. Those of the checked line are
// in line_proved.stet, which is imported here so that `stet add` copies it with the package.

import ./line_proved
import ./proofs/joining { all_or_nothing, joined_prints }
import ./rowpack { pack, Packer, PartialRow, Printer, Refused, RowSize, unpack }

// Whether the printer has the row that the packer may copy from. A new packer needs none, so it's
// in step with any printer of its width, even one that has just refused a stream.
pub spec fn are_in_step(till: Packer, device: Printer) -> Bool {
  till.width() == device.width()
    and (till.last_row().is_empty() or till.last_row() == device.last_row())
}

// Each call leaves the two in step, so the paper is right after any series of them.
pub fn send(edit till: Packer, edit device: Printer, dots: [u8], edit paper: List<u8>)
    fails PartialRow | Refused {
  claim if are_in_step(old till, old device) and dots.size % till.width() == 0 {
    succeeds and paper == old paper + dots and are_in_step(till, device)
  }

  var stream = List<u8>()
  till.pack(dots, edit stream)
  device.print(stream, edit paper)
}

// A refusal leaves the printer with no row. If the till carries on with the same packer, no wrong
// dot is printed: either the call is refused whole, or it prints and the two are in step again.
pub fn carry_on(edit till: Packer, edit device: Printer, dots: [u8], edit paper: List<u8>)
    fails PartialRow | Refused {
  proved require till.width() == device.width() and device.last_row().is_empty()
  claim if succeeds {
    paper == old paper + dots and (dots.is_empty() or are_in_step(till, device))
  } else {
    paper == old paper and device.last_row().is_empty()
  }

  spec above = till.last_row()
  var stream = List<u8>()
  till.pack(dots, edit stream)
  proof all_or_nothing(stream, dots, above, till.width())
  device.print(stream, edit paper)
}

// Two streams from `pack` can be joined into one, which prints both pictures.
pub fn print_joined(logo: [u8], body: [u8], row_size: RowSize) -> List<u8>
    fails PartialRow | Refused {
  claim if logo.size % row_size == 0 and body.size % row_size == 0 {
    succeeds and result == logo + body
  }

  (first, second) = (pack(logo, row_size), pack(body, row_size))
  proof joined_prints(first, logo, second, body, row_size)
  unpack(first + second, row_size)
}
