// A slow and obvious verifier, written from FORMAT.md. It shares nothing with the library's.

import ./plain_reader { word }

type Refused { path: Text }

// Returns the path to the block's first bad field, if it has one.
pub fn first_bad_field(block: [u8]) -> Text? {
  check_block(block) catch refused { return refused.path }
  none
}

fn need(is_good: Bool, path: Str) {
  if not is_good { fail Refused { path } }
}

// The offset of every record in a table, and where the table starts and ends.
data Listing { records: List<Int>, start: Int, end: Int }

fn check_block(block: [u8]) {
  need(block.starts_with("BAKT"), "header.magic")
  need(block.le32(4) == 1, "header.version")
  need(block.size >= 68 and word(block, 8) == block.size, "header.size")

  var tables = Map<Text, Listing>(), end = 68
  for i, (name, size) in [
    ("strings", 8),
    ("text", 4),
    ("sprites", 24),
    ("sounds", 12),
    ("animations", 12),
    ("steps", 12),
    ("index", 12),
  ] {
    start = word(block, 12 + 8 * i)
    count = word(block, 16 + 8 * i)
    need(start == end, "header.{name}.offset")
    end += count * size
    need(end <= block.size, "header.{name}.count")
    tables[name] = Listing { records: List.filled_by(count, n => start + n * size), start, end }
  }

  by_kind = [tables["sprites"].records, tables["sounds"].records, tables["animations"].records]
  need(tables["index"].records.size == by_kind.flatten().size, "header.index.count")
  need(end == block.size, "header.size")

  strings = check_strings(block, tables["strings"].records, tables["text"])
  for (name, file) in [("sprites", "image"), ("sounds", "file")] {
    for i, at in tables[name].records {
      need(strings.has(word(block, at)), "{name}[{i}].name")
      need(strings.has(word(block, at + 4)), "{name}[{i}].{file}")
    }
  }

  check_animations(block, strings, by_kind, tables["steps"])
  check_index(block, strings, by_kind, tables["index"].records)
}

// Returns each string by its record's offset.
fn check_strings(block: [u8], records: [Int], space: Listing) -> Map<Int, List<u8>> {
  var strings = Map<Int, List<u8>>(), next = space.start
  for i, at in records {
    need(word(block, at) == next, "strings[{i}].text")
    start = next
    end = start + word(block, at + 4)
    next = (end + 1).round_up(4)
    need(next <= space.end, "strings[{i}].size")

    text = copy block[start..end]
    need(text.find_invalid_utf8() is none, "strings[{i}].text")
    for j in start..next { need((block[j] == 0) == (j >= end), "strings[{i}].text") }
    need(strings.all((_, earlier) => earlier < text), "strings[{i}].text")
    strings[at] = text
  }

  need(next == space.end, "header.text.count")
  strings
}

fn check_animations(
  block: [u8],
  strings: Map<Int, List<u8>>,
  by_kind: [List<Int>],
  steps: Listing,
) {
  var used = 0
  for i, at in by_kind[2] {
    need(strings.has(word(block, at)), "animations[{i}].name")
    need(word(block, at + 4) == (steps.records.get(used) else steps.end), "animations[{i}].steps")
    need(used + word(block, at + 8) <= steps.records.size, "animations[{i}].step_count")
    for j in 0..word(block, at + 8) {
      kind = word(block, steps.records[used])
      need(kind <= 2, "animations[{i}].steps[{j}].kind")
      allowed = if kind == 2 { by_kind[2][..i] } else { by_kind[kind][..] }
      need(allowed.has(word(block, steps.records[used] + 4)), "animations[{i}].steps[{j}].target")
      used += 1
    }
  }

  need(used == steps.records.size, "header.steps.count")
}

fn check_index(block: [u8], strings: Map<Int, List<u8>>, by_kind: [List<Int>], entries: [Int]) {
  for i, at in entries {
    name = word(block, at)
    need(strings.has(name), "index[{i}].name")
    need(entries[..i].all(other => strings[word(block, other)] < strings[name]), "index[{i}].name")
    kind = word(block, at + 4)
    need(kind <= 2, "index[{i}].kind")
    target = word(block, at + 8)
    need(by_kind[kind].has(target) and word(block, target) == name, "index[{i}].target")
  }
}
