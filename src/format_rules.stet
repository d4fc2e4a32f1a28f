// FORMAT.md as a definition, which the verifier is proved to follow. It has its own numbers and
// calls none of the library's code, so that one slip can't change both.

pub spec type Part = strings | text | sprites | sounds | animations | steps | index

// Where the header has a table's offset. Its count follows.
pub spec fn directory_entry(part: Part) -> Int {
  match part {
    :strings => 12
    :text => 20
    :sprites => 28
    :sounds => 36
    :animations => 44
    :steps => 52
    :index => 60
  }
}

// The bytes that this many of a table's records take.
pub spec fn bytes_for(part: Part, count: Int) -> Int {
  match part {
    :strings => 8 * count
    :text => 4 * count
    :sprites => 24 * count
    :sounds | :animations | :steps | :index => 12 * count
  }
}

// The field at an offset, or -1 if that isn't wholly inside the block.
pub spec fn word(block: [u8], at: Int) -> Int {
  if 0 <= at and at + 4 <= block.size { block.load_le32(at) } else { -1 }
}

pub spec fn start(block: [u8], part: Part) -> Int { word(block, directory_entry(part)) }
pub spec fn count(block: [u8], part: Part) -> Int { word(block, directory_entry(part) + 4) }
pub spec fn row(block: [u8], part: Part, i: Int) -> Int { start(block, part) + bytes_for(part, i) }
pub spec fn end(block: [u8], part: Part) -> Int { row(block, part, count(block, part)) }

// Whether one of a table's records starts at this offset.
pub spec fn is_record(block: [u8], part: Part, offset: Int) -> Bool {
  distance = offset - start(block, part)
  0 <= distance and offset < end(block, part) and match part {
    :strings => distance % 8 == 0
    :text => distance % 4 == 0
    :sprites => distance % 24 == 0
    :sounds | :animations | :steps | :index => distance % 12 == 0
  }
}

pub spec fn is_well_formed(block: [u8]) -> Bool {
  has_good_preamble(block)
    and has_good_directory(block)
    and has_good_strings(block)
    and has_good_names_and_files(block, :sprites)
    and has_good_names_and_files(block, :sounds)
    and has_good_animations(block)
    and has_good_index(block)
}

pub spec fn has_good_preamble(block: [u8]) -> Bool {
  word(block, 0) == 'B' + 256 * ('A' + 256 * ('K' + 256 * 'T'))
    and word(block, 4) == 1
    and word(block, 8) == block.size
    and block.size >= 68
}

pub spec fn has_good_directory(block: [u8]) -> Bool {
  start(block, :strings) == 68
    and start(block, :text) == end(block, :strings)
    and start(block, :sprites) == end(block, :text)
    and start(block, :sounds) == end(block, :sprites)
    and start(block, :animations) == end(block, :sounds)
    and start(block, :steps) == end(block, :animations)
    and start(block, :index) == end(block, :steps)
    and block.size == end(block, :index)
    and count(block, :index)
      == count(block, :sprites) + count(block, :sounds) + count(block, :animations)
}

// The text of the string whose record is at this offset.
pub spec fn text_of(block: [u8], string: Int) -> [u8] {
  from = word(block, string)
  to = from + word(block, string + 4)
  if 0 <= from <= to <= block.size { block[from..to] } else { [] }
}

// Where the texts of the first n strings end, with their zeros.
pub spec fn texts_end(block: [u8], n: Int) -> Int {
  if n == 0 { return start(block, :text) }
  string = row(block, :strings, n - 1)
  size = word(block, string + 4)
  word(block, string) + size + 4 - size % 4
}

pub spec fn is_good_string(block: [u8], i: Int) -> Bool {
  string = row(block, :strings, i)
  text = text_of(block, string)
  word(block, string) == texts_end(block, i)
    and is_record(block, :text, word(block, string))
    and texts_end(block, i + 1) <= end(block, :text)
    and is_utf8(text)
    and not text.has(0)
    and is_zeros(block, word(block, string) + word(block, string + 4), texts_end(block, i + 1))
    and (i == 0 or text_of(block, row(block, :strings, i - 1)).less(text))
}

pub spec fn is_zeros(block: [u8], from: Int, to: Int) -> Bool {
  0 <= from <= to <= block.size and every byte in block[from..to] { byte == 0 }
}

pub spec fn has_good_strings(block: [u8]) -> Bool {
  (every i in 0..count(block, :strings) { is_good_string(block, i) })
    and texts_end(block, count(block, :strings)) == end(block, :text)
}

// Whether the field here is the offset of a string.
pub spec fn links_to_string(block: [u8], at: Int) -> Bool {
  is_record(block, :strings, word(block, at))
}

// Whether the fields here are a kind, and the offset of an asset of that kind.
pub spec fn links_to_asset(block: [u8], at: Int) -> Bool {
  kind = word(block, at)
  target = word(block, at + 4)
  (kind == 0 and is_record(block, :sprites, target))
    or (kind == 1 and is_record(block, :sounds, target))
    or (kind == 2 and is_record(block, :animations, target))
}

pub spec fn has_good_name_and_file(block: [u8], part: Part, i: Int) -> Bool {
  links_to_string(block, row(block, part, i)) and links_to_string(block, row(block, part, i) + 4)
}

pub spec fn has_good_names_and_files(block: [u8], part: Part) -> Bool {
  every i in 0..count(block, part) { has_good_name_and_file(block, part, i) }
}

// Where the steps of the first n animations end.
pub spec fn steps_end(block: [u8], n: Int) -> Int {
  if n == 0 { return start(block, :steps) }
  animation = row(block, :animations, n - 1)
  word(block, animation + 4) + 12 * word(block, animation + 8)
}

// This is about step j of the animation at this offset.
pub spec fn is_good_step(block: [u8], animation: Int, j: Int) -> Bool {
  step = word(block, animation + 4) + 12 * j
  links_to_asset(block, step) and (word(block, step) != 2 or word(block, step + 4) < animation)
}

pub spec fn is_good_animation(block: [u8], i: Int) -> Bool {
  animation = row(block, :animations, i)
  steps = word(block, animation + 4)
  links_to_string(block, animation)
    and steps == steps_end(block, i)
    and (is_record(block, :steps, steps) or steps == end(block, :steps))
    and steps_end(block, i + 1) <= end(block, :steps)
    and every j in 0..word(block, animation + 8) { is_good_step(block, animation, j) }
}

pub spec fn has_good_animations(block: [u8]) -> Bool {
  (every i in 0..count(block, :animations) { is_good_animation(block, i) })
    and steps_end(block, count(block, :animations)) == end(block, :steps)
}

pub spec fn is_good_entry(block: [u8], i: Int) -> Bool {
  entry = row(block, :index, i)
  links_to_string(block, entry)
    and (i == 0 or word(block, row(block, :index, i - 1)) < word(block, entry))
    and links_to_asset(block, entry + 4)
    and word(block, word(block, entry + 8)) == word(block, entry)
}

pub spec fn has_good_index(block: [u8]) -> Bool {
  every i in 0..count(block, :index) { is_good_entry(block, i) }
}
