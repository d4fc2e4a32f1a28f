// Checks an untrusted block in one pass. Each field is judged only by fields that have already
// passed, so the first one that fails is the first that's bad.

must not panic

import ./bad_field { BadField, Holder, Row }
import ./layout { Table }

pub fn verify(block: [u8]) fails BadField {
  check_preamble(block)
  tables = read_tables(block)
  check_strings(block, tables)
}

fn check_preamble(block: [u8]) fails BadField {
  claim if succeeds { layout.header_size <= block.size }

  magic = block.le32(0) else fail BadField(:header, :magic, :truncated)
  if magic != layout.magic { fail BadField(:header, :magic, :wrong_magic) }
  version = block.le32(4) else fail BadField(:header, :version, :truncated)
  if version != layout.version { fail BadField(:header, :version, :unknown_version) }
  size = block.le32(8) else fail BadField(:header, :size, :truncated)
  if size != block.size or size < layout.header_size { fail BadField(:header, :size, :wrong_size) }
}

// A place in a block, or a number of its records.
type Offset = Int where 0 <= it <= 0xffff_ffff

// The part of the block that one table takes.
data Extent { start: Offset, count: Offset, end: Offset }

data Tables {
  strings: Extent,
  text: Extent,
  sprites: Extent,
  sounds: Extent,
  animations: Extent,
  steps: Extent,
  index: Extent,
}

fn read_tables(block: [u8]) -> Tables fails BadField {
  require layout.header_size <= block.size <= 0xffff_ffff

  strings = read_extent(block, :strings, layout.header_size)
  text = read_extent(block, :text, strings.end)
  sprites = read_extent(block, :sprites, text.end)
  sounds = read_extent(block, :sounds, sprites.end)
  animations = read_extent(block, :animations, sounds.end)
  steps = read_extent(block, :steps, animations.end)
  index = read_extent(block, :index, steps.end)
  if index.count != sprites.count + sounds.count + animations.count {
    fail BadField(:directory(:index), :count, :wrong_count)
  }

  if index.end != block.size { fail BadField(:header, :size, :left_over) }
  Tables { strings, text, sprites, sounds, animations, steps, index }
}

// Reads the header's entry for a table, which has to begin at `start`.
inline fn read_extent(block: [u8], table: Table, start: Offset) -> Extent fails BadField {
  at = layout.directory_start + Int(table) * 8
  if block.load_le32(at) != start { fail BadField(:directory(table), :offset, :misplaced) }
  count = Int(block.load_le32(at + 4))
  end = start + count * table.record_size
  if end > block.size { fail BadField(:directory(table), :count, :overrun) }
  Extent { start, count, end }
}

fn row(table: Table, position: Size) -> Holder { :row(Row { table, position }) }

// No two strings share any text, so a hostile block can't have the same bytes read over and over.
fn check_strings(block: [u8], tables: Tables) fails BadField {
  var start = tables.text.start, previous = block[..0]
  for i in 0..tables.strings.count {
    holder = row(:strings, i)
    at = tables.strings.start + i * Table.strings.record_size
    if block.load_le32(at) != start { fail BadField(holder, :text, :misplaced) }
    size = Int(block.load_le32(at + 4))
    end = start + layout.padded_size(size)
    if end > tables.text.end { fail BadField(holder, :size, :overrun) }

    text = block[start..start + size]
    if not layout.is_storable(text) { fail BadField(holder, :text, :bad_text) }
    if not block[start + size..end].all(byte => byte == 0) {
      fail BadField(holder, :text, :unterminated)
    }

    if i > 0 and not previous.less(text) { fail BadField(holder, :text, :out_of_order) }
    (start, previous) = (end, text)
  }

  if start != tables.text.end { fail BadField(:directory(:text), :count, :left_over) }
}
