test "a plain file may have any character but a backslash, a colon or a control character" {
  for point in 0..0x11_0000 {
    character = Char.of(u32(point)) else continue
    is_barred = point is 0x5c | 0x3a | 0..=0x1f | 0x7f..=0x9f
    expect is_plain("a{character}b") == not is_barred
    expect is_plain("{character}b") == not (is_barred or character == '/')
    expect is_plain("a{character}") == not (is_barred or character is '/' | '.' | ' ')
  }
}

test "each part of a plain file has something in it, and ends in neither a dot nor a space" {
  // This tries every file of up to seven slashes, dots, spaces and letters.
  var files: List<Text> = [""]
  for _ in 0..=7 {
    for file in files {
      expect is_plain(file) == file.split('/')
        .all(part => part != "" and not part.ends_with(".") and not part.ends_with(" "))
    }

    files = files.flat_map(file => ["/", ".", " ", "é"].map(last => file + last))
  }
}
