// Checks an untrusted block in one pass. Each field is judged only by fields that have already
// passed, so the first one that fails is the first that's bad.

must not panic

import ./bad_field { BadField, Field, Holder, Problem, Row, StepRow }
import ./field_rules
import ./format_rules as rules
import ./layout { Kind, Table }

pub fn verify(block: [u8]) fails BadField {
  claim succeeds == rules.is_well_formed(block)
  claim if fails bad { field_rules.is_first_bad_field(block, bad) }

  check_preamble(block)
  tables = read_tables(block)
  check_strings(block, tables)
  check_sprites(block, tables)
  check_sounds(block, tables)
  check_animations(block, tables)
  check_index(block, tables)
}

fn check_preamble(block: [u8]) fails BadField {
  claim succeeds == rules.has_good_preamble(block)
  claim if fails bad { field_rules.is_first_in_preamble(block, bad) }
  claim if succeeds { layout.header_size <= block.size <= 0xffff_ffff }

  magic = block.le32(0) else fail BadField(:header, :magic, :truncated)
  if magic != layout.magic { fail BadField(:header, :magic, :wrong_magic) }
  version = block.le32(4) else fail BadField(:header, :version, :truncated)
  if version != layout.version { fail BadField(:header, :version, :unknown_version) }
  size = block.le32(8) else fail BadField(:header, :size, :truncated)
  if size != block.size or size < layout.header_size { fail BadField(:header, :size, :wrong_size) }
}

// A place in a block, or a number of its records.
type Offset = Int where 0 <= it <= 0xffff_ffff

// The part of the block that one table takes.
data Extent { start: Offset, count: Offset, end: Offset }

data Tables {
  strings: Extent,
  text: Extent,
  sprites: Extent,
  sounds: Extent,
  animations: Extent,
  steps: Extent,
  index: Extent,
}

spec fn Extent.describes(self, block: [u8], part: rules.Part) -> Bool {
  @start == rules.start(block, part)
    and @count == rules.count(block, part)
    and @end == rules.end(block, part)
    and @end <= block.size
}

// Whether these are the tables that the block's header gives.
spec fn Tables.describe(self, block: [u8]) -> Bool {
  @strings.describes(block, :strings)
    and @text.describes(block, :text)
    and @sprites.describes(block, :sprites)
    and @sounds.describes(block, :sounds)
    and @animations.describes(block, :animations)
    and @steps.describes(block, :steps)
    and @index.describes(block, :index)
}

fn read_tables(block: [u8]) -> Tables fails BadField {
  require layout.header_size <= block.size <= 0xffff_ffff
  claim succeeds == rules.has_good_directory(block)
  claim if fails bad { field_rules.is_first_in_directory(block, bad) }
  claim if succeeds { result.describe(block) }

  strings = read_extent(block, :strings, layout.header_size)
  text = read_extent(block, :text, strings.end)
  sprites = read_extent(block, :sprites, text.end)
  sounds = read_extent(block, :sounds, sprites.end)
  animations = read_extent(block, :animations, sounds.end)
  steps = read_extent(block, :steps, animations.end)
  index = read_extent(block, :index, steps.end)
  if index.count != sprites.count + sounds.count + animations.count {
    fail BadField(:directory(:index), :count, :wrong_count)
  }

  if index.end != block.size { fail BadField(:header, :size, :left_over) }
  Tables { strings, text, sprites, sounds, animations, steps, index }
}

// Reads the header's entry for a table, which has to begin at `start`.
inline fn read_extent(block: [u8], table: Table, start: Offset) -> Extent fails BadField {
  at = layout.directory_start + Int(table) * 8
  if block.load_le32(at) != start { fail BadField(:directory(table), :offset, :misplaced) }
  count = Int(block.load_le32(at + 4))
  end = start + count * table.record_size
  if end > block.size { fail BadField(:directory(table), :count, :overrun) }
  Extent { start, count, end }
}

fn row(table: Table, position: Size) -> Holder { :row(Row { table, position }) }

// No two strings share any text, so a hostile block can't have the same bytes read over and over.
fn check_strings(block: [u8], tables: Tables) fails BadField {
  proved require tables.describe(block)
  claim succeeds == rules.has_good_strings(block)
  claim if fails bad { field_rules.is_first_in_strings(block, bad) }

  var start = tables.text.start, previous = block[..0]
  for i in 0..tables.strings.count {
    invariant start == rules.texts_end(block, i)
    invariant tables.text.start <= start <= tables.text.end and (start - tables.text.start) % 4 == 0
    invariant i == 0 or previous == rules.text_of(block, rules.row(block, :strings, i - 1))
    invariant every k in 0..i { rules.is_good_string(block, k) }

    holder = row(:strings, i)
    at = tables.strings.start + i * Table.strings.record_size
    if block.load_le32(at) != start { fail BadField(holder, :text, :misplaced) }
    size = Int(block.load_le32(at + 4))
    end = start + layout.padded_size(size)
    if end > tables.text.end { fail BadField(holder, :size, :overrun) }

    text = block[start..start + size]
    if not layout.is_storable(text) { fail BadField(holder, :text, :bad_text) }
    if not block[start + size..end].all(byte => byte == 0) {
      fail BadField(holder, :text, :unterminated)
    }

    if i > 0 and not previous.less(text) { fail BadField(holder, :text, :out_of_order) }
    (start, previous) = (end, text)
  }

  if start != tables.text.end { fail BadField(:directory(:text), :count, :left_over) }
}

// Whether one of a table's records starts at this offset.
inline fn Extent.has_record_at(self, offset: u32, table: Table) -> Bool {
  @start <= offset < @end and (offset - @start) % table.record_size == 0
}

inline fn Tables.has_asset_at(self, offset: u32, kind: Kind) -> Bool {
  match kind {
    :sprite => @sprites.has_record_at(offset, :sprites)
    :sound => @sounds.has_record_at(offset, :sounds)
    :animation => @animations.has_record_at(offset, :animations)
  }
}

// Explains an offset that doesn't lead to the record that it should.
fn bad_link(block: [u8], offset: u32) -> Problem {
  if offset % layout.word_size != 0 { return :misaligned }
  if offset >= block.size { :outside_block } else { :wrong_target }
}

// Reads a field that has to be the offset of a string.
inline fn read_string(block: [u8], tables: Tables, at: Int, holder: Holder, field: Field) -> u32
    fails BadField {
  offset = block.load_le32(at)
  if not tables.strings.has_record_at(offset, :strings) {
    fail BadField(holder, field, bad_link(block, offset))
  }

  offset
}

// Reads a `kind` and the `target` after it, which has to be the offset of an asset of that kind.
inline fn read_target(block: [u8], tables: Tables, at: Int, holder: Holder) -> (Kind, u32)
    fails BadField {
  kind = Kind.all.get(block.load_le32(at)) else fail BadField(holder, :kind, :unknown_kind)
  target = block.load_le32(at + 4)
  if not tables.has_asset_at(target, kind) {
    fail BadField(holder, :target, bad_link(block, target))
  }

  (kind, target)
}

fn check_sprites(block: [u8], tables: Tables) fails BadField {
  proved require tables.describe(block)
  claim succeeds == rules.has_good_names_and_files(block, :sprites)
  claim if fails bad {
    field_rules.is_first_in_records(block, :sprites, :image, bad)
  }

  for i in 0..tables.sprites.count {
    invariant every k in 0..i { rules.has_good_name_and_file(block, :sprites, k) }

    at = tables.sprites.start + i * Table.sprites.record_size
    _ = read_string(block, tables, at, row(:sprites, i), :name)
    _ = read_string(block, tables, at + 4, row(:sprites, i), :image)
  }
}

fn check_sounds(block: [u8], tables: Tables) fails BadField {
  proved require tables.describe(block)
  claim succeeds == rules.has_good_names_and_files(block, :sounds)
  claim if fails bad { field_rules.is_first_in_records(block, :sounds, :file, bad) }

  for i in 0..tables.sounds.count {
    invariant every k in 0..i { rules.has_good_name_and_file(block, :sounds, k) }

    at = tables.sounds.start + i * Table.sounds.record_size
    _ = read_string(block, tables, at, row(:sounds, i), :name)
    _ = read_string(block, tables, at + 4, row(:sounds, i), :file)
  }
}

// No two animations share a step, so each step is read just once.
fn check_animations(block: [u8], tables: Tables) fails BadField {
  proved require tables.describe(block)
  claim succeeds == rules.has_good_animations(block)
  claim if fails bad { field_rules.is_first_in_animations(block, bad) }

  var start = tables.steps.start
  for i in 0..tables.animations.count {
    invariant start == rules.steps_end(block, i)

    // The next step is a record of its table, or else that table's end.
    invariant tables.steps.start <= start <= tables.steps.end
      and (start - tables.steps.start) % 12 == 0

    // The animations so far are good, with all of their steps.
    invariant every k in 0..i { rules.is_good_animation(block, k) }

    // A failure below has to show that this very animation is bad.
    prove if rules.has_good_animations(block) { rules.is_good_animation(block, i) }

    holder = row(:animations, i)
    at = tables.animations.start + i * Table.animations.record_size
    _ = read_string(block, tables, at, holder, :name)
    if block.load_le32(at + 4) != start { fail BadField(holder, :steps, :misplaced) }
    count = Int(block.load_le32(at + 8))
    end = start + count * Table.steps.record_size
    if end > tables.steps.end { fail BadField(holder, :step_count, :overrun) }

    for j in 0..count {
      invariant every k in 0..j { rules.is_good_step(block, at, k) }

      // The same goes for this step.
      prove if rules.is_good_animation(block, i) { rules.is_good_step(block, at, j) }

      step = Holder.step(StepRow { animation: i, position: j })
      (kind, target) = read_target(block, tables, start + j * Table.steps.record_size, step)
      if kind is :animation and target >= at { fail BadField(step, :target, :not_earlier) }
    }

    start = end
  }

  if start != tables.steps.end { fail BadField(:directory(:steps), :count, :left_over) }
}

// The strings are known to be sorted, so names can be compared by their offsets.
fn check_index(block: [u8], tables: Tables) fails BadField {
  proved require tables.describe(block)
  claim succeeds == rules.has_good_index(block)
  claim if fails bad { field_rules.is_first_in_index(block, bad) }

  var previous_name = u32(0)
  for i in 0..tables.index.count {
    invariant i == 0 or previous_name == rules.word(block, rules.row(block, :index, i - 1))

    // The entries so far are good.
    invariant every k in 0..i { rules.is_good_entry(block, k) }

    // A failure below has to show that this very entry is bad.
    prove if rules.has_good_index(block) { rules.is_good_entry(block, i) }

    holder = row(:index, i)
    at = tables.index.start + i * Table.index.record_size
    name = read_string(block, tables, at, holder, :name)
    if i > 0 and name <= previous_name { fail BadField(holder, :name, :out_of_order) }
    (_, target) = read_target(block, tables, at + 4, holder)
    if block.load_le32(target) != name { fail BadField(holder, :target, :wrong_name) }
    previous_name = name
  }
}
