test with_check_digit {
  400_638_133_393 => "4006381333931"
  590_123_412_345 => "5901234123457"
  0               => "0000000000000"
}

test "the bars of a well-known sample" {
  left = "0001011 0100111 0110011 0010011 0111101 0011101"
  right = "1100110 1101100 1000010 1011100 1001110 1000100"
  expected = "101 {left} 01010 {right} 101".replace(" ", "")
  expect bars_for("5901234123457") == expected.bytes.map(bar => bar == '1')
}
