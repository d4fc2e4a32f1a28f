// What a message has to be like, whatever the names in it. Only claims use these.

// Whether UTF-8 has none of U+0000 to U+001F and U+007F to U+009F.
pub spec fn has_no_control(text: [u8]) -> Bool {
  every i, byte in text {
    byte >= 0x20 and byte != 0x7f and (byte != 0xc2 or i + 1 < text.size and text[i + 1] >= 0xa0)
  }
}

// The name that a reader finds after a message's first quote.
pub spec fn name_in(message: [u8]) -> [u8] {
  quote = message.find('"') else return []
  unescaped(message[quote + 1..])
}

// The bytes that a text stands for, up to any closing quote.
pub spec fn unescaped(text: [u8]) -> [u8] {
  if text.size == 0 or text[0] == '"' { return [] }
  if text[0] != '\\' { return [text[0]] + unescaped(text[1..]) }
  if text.size >= 2 and text[1] != 'x' { return [text[1]] + unescaped(text[2..]) }
  if text.size < 4 { return [] }
  [u8.wrap(16 * digit_value(text[2]) + digit_value(text[3]))] + unescaped(text[4..])
}

spec fn digit_value(digit: u8) -> Int {
  if digit <= '9' { Int(digit) - Int('0') } else { Int(digit) - Int('a') + 10 }
}

// Whether a text can go between quotes, as it has no bare quote and no escape that's cut off.
pub spec fn is_quotable(text: [u8]) -> Bool {
  if text.size == 0 { return true }
  if text[0] != '\\' { return text[0] != '"' and is_quotable(text[1..]) }
  if text.size >= 2 and text[1] != 'x' { return is_quotable(text[2..]) }
  text.size >= 4 and is_quotable(text[4..])
}
