// Finds and reads a block's records, for verifying and limiting. Nothing here judges the block, so
// each caller has to prove that what it reads lies inside.

import ./layout { Slot, Table }

// Reads a field of the record at this offset. It's widened, so sums of fields are exact.
pub inline fn load(block: [u8], record: Int, slot: Slot) -> Int {
  proved require 0 <= record <= block.size - slot.offset - layout.word_size

  block.load_le32(record + slot.offset)
}

// Where the header has a table's offset and count.
inline fn extent_at(table: Table) -> Int {
  layout.directory_start + Int(table) * layout.extent_size
}

pub inline fn start_of(block: [u8], table: Table) -> Int {
  proved require block.size >= layout.header_size

  load(block, extent_at(table), :extent_offset)
}

pub inline fn count_of(block: [u8], table: Table) -> Int {
  proved require block.size >= layout.header_size

  load(block, extent_at(table), :extent_count)
}

pub inline fn record_at(block: [u8], table: Table, position: Size) -> Int {
  proved require block.size >= layout.header_size

  start_of(block, table) + position * table.record_size
}

pub inline fn position_of(block: [u8], table: Table, record: Size) -> Int {
  proved require block.size >= layout.header_size

  (record - start_of(block, table)) / table.record_size
}

// The offset of one step of the animation at this offset.
pub inline fn step_at(block: [u8], animation: Int, position: Size) -> Int {
  proved require 0 <= animation <= block.size - Table.animations.record_size

  load(block, animation, :animation_steps) + position * Table.steps.record_size
}
