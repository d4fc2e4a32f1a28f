// Holds a block of good form to a game's limits, taking its records as they're stored.

must not panic

import ./bad_field { Field, Holder, Row }
import ./format_rules as rules
import ./layout { Table }
import ./limits { Bound, Breach, Limit, Limits, is_plain }

pub fn check(block: [u8], limits: Limits) fails Breach {
  proved require rules.is_well_formed(block)

  plain: List<Bool> = if limits.plain_files { judge_strings(block) } else { [] }
  check_sprites(block, limits, plain)
  check_sounds(block, limits, plain)
}

// Fields are widened as they're read, so their sums are exact.
inline fn word(block: [u8], at: Int) -> Int { block.load_le32(at) }

inline fn start_of(block: [u8], table: Table) -> Int {
  word(block, layout.directory_start + Int(table) * 8)
}

inline fn count_of(block: [u8], table: Table) -> Int {
  word(block, layout.directory_start + Int(table) * 8 + 4)
}

inline fn record_at(block: [u8], table: Table, position: Int) -> Int {
  start_of(block, table) + position * table.record_size
}

inline fn position_of(block: [u8], table: Table, offset: Int) -> Int {
  (offset - start_of(block, table)) / table.record_size
}

inline fn text_at(block: [u8], string: Int) -> [u8] {
  start = word(block, string)
  block[start..start + word(block, string + 4)]
}

// Returns whether each string is a plain file name. Any number of records may share a long one, so
// reading it for each of them would take quadratic time.
fn judge_strings(block: [u8]) -> List<Bool> {
  proved require rules.is_well_formed(block)

  List.filled_by(
    count_of(block, :strings),
    i => is_plain(text_at(block, record_at(block, :strings, i))),
  )
}

inline fn check_file(block: [u8], at: Int, plain: [Bool], holder: Holder, field: Field)
    fails Breach {
  if not plain[position_of(block, :strings, word(block, at))] {
    fail Breach { holder, field, reason: :not_plain }
  }
}

inline fn check_amount(amount: Int, limit: Limit, given: u32?, holder: Holder, field: Field)
    fails Breach {
  if given is some(most) and amount > most {
    fail Breach { holder, field, reason: :over(Bound { limit, most }) }
  }
}

fn check_sprites(block: [u8], limits: Limits, plain: [Bool]) fails Breach {
  proved require rules.is_well_formed(block)

  for i in 0..count_of(block, :sprites) {
    holder = Holder.row(Row { table: :sprites, position: i })
    at = record_at(block, :sprites, i)
    if limits.plain_files { check_file(block, at + 4, plain, holder, :image) }
    right = word(block, at + 8) + word(block, at + 16)
    bottom = word(block, at + 12) + word(block, at + 20)
    check_amount(right, :width, limits.width, holder, :width)
    check_amount(bottom, :height, limits.height, holder, :height)
  }
}

fn check_sounds(block: [u8], limits: Limits, plain: [Bool]) fails Breach {
  proved require rules.is_well_formed(block)

  for i in 0..count_of(block, :sounds) {
    holder = Holder.row(Row { table: :sounds, position: i })
    at = record_at(block, :sounds, i)
    if limits.plain_files { check_file(block, at + 4, plain, holder, :file) }
    check_amount(word(block, at + 8), :volume, limits.volume, holder, :volume)
  }
}
