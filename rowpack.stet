// Packs rows of dots into as few bytes as its packet format allows, for a receipt printer on a slow
// serial line, and simulates that printer. packet.stet describes the format.

pub module

import ./packet
import ./printer

pub type RowSize = packet.RowSize

pub type Printer = printer.Printer
pub type Refused = printer.Refused
pub type Reason = printer.Reason
