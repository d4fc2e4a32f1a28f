test "each character stays, unless it's a backslash, a quote or a control character" {
  for point in 0..0x11_0000 {
    character = Char.of(u32(point)) else continue
    expected = match point {
      0x22 => `\"`
      0x5c => `\\`
      0..=0x1f | 0x7f => "\\x{point.hex(2)}"
      0x80..=0x9f => "\\xc2\\x{point.hex(2)}"
      else => "{character}"
    }

    expect escaped("{character}") == expected
  }
}

test "a byte that isn't part of valid UTF-8 is shown in hex, and its neighbors stay" {
  byte = u8(each(0x80..0x100))
  expect escaped(concat(["é", [byte], "é"])) == "é\\x{byte.hex(2)}é"
}
