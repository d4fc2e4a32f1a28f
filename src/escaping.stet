// Writes a name or a file so that it can't cut or garble the line that it's shown in.

part proofs/escaping

import ./message_rules { has_no_control, is_quotable, name_in, unescaped }

// Puts a backslash before each backslash and quote, and writes \x and two hex digits for each byte
// that's in a control character or isn't part of valid UTF-8. All else stays.
export fn escaped(text: [u8]) -> Text {
  claim has_no_control(result)
  claim is_quotable(result) and unescaped(result) == text
  claim never panics
  claim terminates

  var shown = "", at = 0
  while at < text.size {
    invariant 0 <= at <= text.size and has_no_control(shown)
    invariant is_quotable(shown) and unescaped(shown) == text[..at]
    decreases text.size - at

    spec before = shown.bytes
    spec start = at
    byte = text[at]
    if byte is '\\' | '"' {
      shown.push('\\')
      shown.push(byte)
      at += 1
    } else if printable_at(text, at) is some(plain) {
      proof plain_text_reads_as_itself(plain)
      shown.add(plain)
      at += plain.size
    } else {
      shown.add("\\x{byte.hex(2)}")
      at += 1
    }

    spec piece = shown.bytes[before.size..]
    prove shown.bytes == before + piece
    prove is_quotable(piece) and unescaped(piece) == text[start..at]
    proof pieces_read_in_turn(before, piece)
  }

  shown
}

const plain_ascii = ascii_set_where(c => c is ' '..='~' and c != '\\' and c != '"')

// Returns the run of plain ASCII or else the character that starts here, unless it's a control
// character or isn't valid UTF-8.
fn printable_at(text: [u8], at: Int) -> Str? {
  end = text.skip(at, plain_ascii)
  if end > at { return text[at..end].utf8() }

  (_, size) = try text.decode_char(at)
  character = text[at..at + size]
  if character is [0..=0x1f | 0x7f] | [0xc2, 0x80..=0x9f] { none } else { character.utf8() }
}
