// Reads a block for the models, with FORMAT.md's numbers and none of the library's code.

pub fn word(block: [u8], at: Int) -> Int { block.load_le32(at) }

// The text of the string that the field at this offset links to.
pub fn string(block: [u8], field: Int) -> [u8] {
  record = word(block, field)
  block[word(block, record)..word(block, record) + word(block, record + 4)]
}
