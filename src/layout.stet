// The shape of a block, which FORMAT.md describes in full.

pub const magic: u32 = 0x544b_4142  // This is "BAKT" as a little-endian number.
pub const version: u32 = 1
pub const word_size = 4
pub const directory_start = 12
pub const extent_size = 8  // An extent is one table's offset and count.
pub const header_size = 68

// The header's size field is a u32, and a block is a whole number of words.
pub const max_block_size = 0xffff_fffc

// No block has room for more, since each asset takes an index entry and a record of 12 bytes or
// more.
pub const max_asset_count = max_block_size / 24

// The tables of a block, in the order that they're stored.
pub table Table | record_size: Int {
  strings       | 8
  text          | 4
  sprites       | 24
  sounds        | 12
  animations    | 12
  steps         | 12
  index         | 12
}

// Where each field is in its record. A sprite, a sound and an animation all begin with their name.
pub table Slot         | offset: Int {
  header_magic         | 0
  header_version       | 4
  header_block_size    | 8
  extent_offset        | 0
  extent_count         | 4
  string_text          | 0
  string_size          | 4
  asset_name           | 0
  sprite_image         | 4
  sprite_x             | 8
  sprite_y             | 12
  sprite_width         | 16
  sprite_height        | 20
  sound_file           | 4
  sound_volume         | 8
  animation_steps      | 4
  animation_step_count | 8
  step_kind            | 0
  step_target          | 4
  step_hold_ms         | 8
  entry_name           | 0
  entry_kind           | 4
  entry_target         | 8
}

// A kind of asset. A block stores it as its position here.
pub table Kind | home: Table {
  sprite       | :sprites
  sound        | :sounds
  animation    | :animations
}

// The bytes that a string takes in the text table, with the zeros that end and pad it.
pub fn padded_size(text_size: Size) -> Int { (text_size / word_size + 1) * word_size }

// A zero byte would make the game see a shorter name through a C string than through its size.
pub fn is_storable(text: [u8]) -> Bool { not text.has(0) and text.utf8() is not none }
