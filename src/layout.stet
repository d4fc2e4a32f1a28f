// The shape of a block, which FORMAT.md describes in full.

pub const magic: u32 = 0x544b_4142  // This is "BAKT" as a little-endian number.
pub const version: u32 = 1
pub const word_size = 4
pub const directory_start = 12
pub const header_size = 68

// The header's size field is a u32, and a block is a whole number of words.
pub const max_block_size = 0xffff_fffc

// No block has room for more, since each asset takes an index entry and a record of 12 bytes or
// more.
pub const max_asset_count = max_block_size / 24

// The tables of a block, in the order that they're stored.
pub table Table | record_size: Int {
  strings       | 8
  text          | 4
  sprites       | 24
  sounds        | 12
  animations    | 12
  steps         | 12
  index         | 12
}

// A kind of asset. A block stores it as its position here.
pub table Kind | home: Table {
  sprite       | :sprites
  sound        | :sounds
  animation    | :animations
}

// The bytes that a string takes in the text table, with the zeros that end and pad it.
pub fn padded_size(text_size: Size) -> Int { (text_size / word_size + 1) * word_size }

// A zero byte would make the game see a shorter name through a C string than through its size.
pub fn is_storable(text: [u8]) -> Bool { not text.has(0) and text.utf8() is not none }
