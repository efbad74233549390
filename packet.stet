// The packet format, which the packer and the printer share.
//
// A row is a series of packets that fill it exactly, from left to right. A stream is a series of
// rows, with nothing between them. Each packet begins with a one-byte header:
//
//   0nnnnnnn   copy n + 1 bytes from the same place in the row above
//   10nnnnnn   n + 1 literal bytes follow
//   11nnnnnn   one byte follows, which is repeated n + 1 times

// The width of a row in bytes, each of which holds eight dots.
pub type RowSize = Size where it >= 1

// How many bytes of a row one packet covers.
pub type Count = Int where 1 <= it <= 128

pub table Kind | first_header: u8 | max_count: Count {
  above        | 0x00             | 128
  literal      | 0x80             | 64
  repeat       | 0xc0             | 64
}

pub data Header { kind: Kind, count: Count } where count <= kind.max_count

// Every byte is a valid header.
pub fn Header.from_byte(byte: u8) -> Header {
  claim result.byte() == byte

  kind: Kind = if byte < 0x80 { :above } else if byte < 0xc0 { :literal } else { :repeat }
  Header { kind, count: Int(byte - kind.first_header) + 1 }
}

pub fn Header.byte(self) -> u8 { @kind.first_header + u8(@count - 1) }

// How many bytes follow the header.
pub fn Header.payload_size(self) -> Size {
  match @kind {
    :above => 0
    :literal => @count
    :repeat => 1
  }
}
