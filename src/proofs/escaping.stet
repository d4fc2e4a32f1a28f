// Why an escaped name can be read back from a message.

part of escaping

proof fn plain_text_reads_as_itself(text: [u8]) {
  require every byte in text { byte != '\\' and byte != '"' }
  claim is_quotable(text) and unescaped(text) == text

  if text.size > 0 { plain_text_reads_as_itself(text[1..]) }
}

proof fn pieces_read_in_turn(a: [u8], b: [u8]) {
  require is_quotable(a)
  claim is_quotable(a + b) == is_quotable(b)
  claim unescaped(a + b) == unescaped(a) + unescaped(b)
  decreases a.size

  if a.size > 0 {
    size = if a[0] != '\\' { 1 } else if a[1] != 'x' { 2 } else { 4 }
    prove (a + b)[size..] == a[size..] + b
    pieces_read_in_turn(a[size..], b)
  }
}

pub proof fn name_is_found(message: [u8], shown: [u8]) {
  require is_quotable(shown)
  require message.find('"') is some(quote) and message[quote + 1..].starts_with(shown + ['"'])
  claim name_in(message) == unescaped(shown)

  if message.find('"') is some(quote) {
    rest = message[quote + 1 + shown.size..]
    pieces_read_in_turn(shown, rest)
  }
}
