// Checks an untrusted block in one pass. Each field is judged only by fields that have already
// passed, so the first one that fails is the first that's bad.

must not panic

import ./bad_field { BadField, Field, Holder, Problem }
import ./field_rules
import ./format_rules as rules
import ./layout { Kind, Slot, Table }
import ./reading { count_of, load, record_at, start_of, step_at }

pub fn verify(block: [u8]) fails BadField {
  claim succeeds == rules.is_well_formed(block)
  claim if fails bad { field_rules.is_first_bad_field(block, bad) }

  check_preamble(block)
  tables = read_tables(block)
  check_strings(block, tables)
  check_sprites(block, tables)
  check_sounds(block, tables)
  check_animations(block, tables)
  check_index(block, tables)
}

fn check_preamble(block: [u8]) fails BadField {
  claim succeeds == rules.has_good_preamble(block)
  claim if fails bad { field_rules.is_first_in_preamble(block, bad) }
  claim if succeeds { layout.header_size <= block.size <= 0xffff_ffff }

  magic = block.le32(Slot.header_magic.offset) else fail BadField(:header, :magic, :truncated)
  if magic != layout.magic { fail BadField(:header, :magic, :wrong_magic) }
  version = block.le32(Slot.header_version.offset) else fail BadField(:header, :version, :truncated)
  if version != layout.version { fail BadField(:header, :version, :unknown_version) }
  size = block.le32(Slot.header_block_size.offset) else fail BadField(:header, :size, :truncated)
  if size != block.size or size < layout.header_size { fail BadField(:header, :size, :wrong_size) }
}

// A place in a block, or a number of its records.
type Offset = Int where 0 <= it <= 0xffff_ffff

// The part of the block that one table takes.
data Extent { start: Offset, count: Offset, end: Offset }

data Tables {
  strings: Extent,
  text: Extent,
  sprites: Extent,
  sounds: Extent,
  animations: Extent,
  steps: Extent,
  index: Extent,
}

spec fn Extent.describes(self, block: [u8], part: rules.Part) -> Bool {
  @start == rules.start(block, part)
    and @count == rules.count(block, part)
    and @end == rules.end(block, part)
    and @end <= block.size
}

// Whether these are the tables that the block's header gives.
spec fn Tables.describe(self, block: [u8]) -> Bool {
  @strings.describes(block, :strings)
    and @text.describes(block, :text)
    and @sprites.describes(block, :sprites)
    and @sounds.describes(block, :sounds)
    and @animations.describes(block, :animations)
    and @steps.describes(block, :steps)
    and @index.describes(block, :index)
}

fn read_tables(block: [u8]) -> Tables fails BadField {
  require layout.header_size <= block.size <= 0xffff_ffff
  claim succeeds == rules.has_good_directory(block)
  claim if fails bad { field_rules.is_first_in_directory(block, bad) }
  claim if succeeds { result.describe(block) }

  strings = read_extent(block, :strings, layout.header_size)
  text = read_extent(block, :text, strings.end)
  sprites = read_extent(block, :sprites, text.end)
  sounds = read_extent(block, :sounds, sprites.end)
  animations = read_extent(block, :animations, sounds.end)
  steps = read_extent(block, :steps, animations.end)
  index = read_extent(block, :index, steps.end)
  if index.count != sprites.count + sounds.count + animations.count {
    fail BadField(:directory(:index), :count, :wrong_count)
  }

  if index.end != block.size { fail BadField(:header, :size, :left_over) }
  Tables { strings, text, sprites, sounds, animations, steps, index }
}

// Reads the header's entry for a table, which has to begin at `start`.
inline fn read_extent(block: [u8], table: Table, start: Offset) -> Extent fails BadField {
  if start_of(block, table) != start { fail BadField(:directory(table), :offset, :misplaced) }
  count = count_of(block, table)
  end = start + count * table.record_size
  if end > block.size { fail BadField(:directory(table), :count, :overrun) }
  Extent { start, count, end }
}

// No two strings share any text, so a hostile block can't have the same bytes read over and over.
fn check_strings(block: [u8], tables: Tables) fails BadField {
  proved require tables.describe(block)
  claim succeeds == rules.has_good_strings(block)
  claim if fails bad { field_rules.is_first_in_strings(block, bad) }

  var start = tables.text.start, previous = block[..0]
  for i in 0..tables.strings.count {
    invariant start == rules.texts_end(block, i)
    invariant tables.text.start <= start <= tables.text.end and (start - tables.text.start) % 4 == 0
    invariant i == 0 or previous == rules.text_of(block, rules.row(block, :strings, i - 1))
    invariant every k in 0..i { rules.is_good_string(block, k) }

    holder = Holder.of_row(:strings, i)
    string = record_at(block, :strings, i)
    if load(block, string, :string_text) != start { fail BadField(holder, :text, :misplaced) }
    size = load(block, string, :string_size)
    end = start + layout.padded_size(size)
    if end > tables.text.end { fail BadField(holder, :size, :overrun) }

    text = block[start..start + size]
    if not layout.is_storable(text) { fail BadField(holder, :text, :bad_text) }
    if not block[start + size..end].all(byte => byte == 0) {
      fail BadField(holder, :text, :unterminated)
    }

    if i > 0 and not previous.less(text) { fail BadField(holder, :text, :out_of_order) }
    (start, previous) = (end, text)
  }

  if start != tables.text.end { fail BadField(:directory(:text), :count, :left_over) }
}

// Whether one of a table's records starts at this offset.
inline fn Extent.has_record_at(self, offset: Int, table: Table) -> Bool {
  @start <= offset < @end and (offset - @start) % table.record_size == 0
}

inline fn Tables.has_asset_at(self, offset: Int, kind: Kind) -> Bool {
  match kind {
    :sprite => @sprites.has_record_at(offset, :sprites)
    :sound => @sounds.has_record_at(offset, :sounds)
    :animation => @animations.has_record_at(offset, :animations)
  }
}

// Explains an offset that doesn't lead to the record that it should.
fn bad_link(block: [u8], offset: Int) -> Problem {
  if offset % layout.word_size != 0 { return :misaligned }
  if offset >= block.size { :outside_block } else { :wrong_target }
}

// Checks that a link is the offset of a string.
inline fn check_string_link(block: [u8], tables: Tables, link: Int, holder: Holder, field: Field)
    fails BadField {
  if not tables.strings.has_record_at(link, :strings) {
    fail BadField(holder, field, bad_link(block, link))
  }
}

// Checks that a kind is known, and that its target is the offset of an asset of that kind.
inline fn check_asset_link(block: [u8], tables: Tables, kind: Int, target: Int, holder: Holder)
    fails BadField {
  known = Kind.all.get(kind) else fail BadField(holder, :kind, :unknown_kind)
  if not tables.has_asset_at(target, known) {
    fail BadField(holder, :target, bad_link(block, target))
  }
}

fn check_sprites(block: [u8], tables: Tables) fails BadField {
  proved require tables.describe(block)
  claim succeeds == rules.has_good_names_and_files(block, :sprites)
  claim if fails bad {
    field_rules.is_first_in_records(block, :sprites, :image, bad)
  }

  for i in 0..tables.sprites.count {
    holder = Holder.of_row(:sprites, i)
    sprite = record_at(block, :sprites, i)
    check_string_link(block, tables, load(block, sprite, :asset_name), holder, :name)
    check_string_link(block, tables, load(block, sprite, :sprite_image), holder, :image)
  }
}

fn check_sounds(block: [u8], tables: Tables) fails BadField {
  proved require tables.describe(block)
  claim succeeds == rules.has_good_names_and_files(block, :sounds)
  claim if fails bad { field_rules.is_first_in_records(block, :sounds, :file, bad) }

  for i in 0..tables.sounds.count {
    holder = Holder.of_row(:sounds, i)
    sound = record_at(block, :sounds, i)
    check_string_link(block, tables, load(block, sound, :asset_name), holder, :name)
    check_string_link(block, tables, load(block, sound, :sound_file), holder, :file)
  }
}

// No two animations share a step, so each step is read just once.
fn check_animations(block: [u8], tables: Tables) fails BadField {
  proved require tables.describe(block)
  claim succeeds == rules.has_good_animations(block)
  claim if fails bad { field_rules.is_first_in_animations(block, bad) }

  var start = tables.steps.start
  for i in 0..tables.animations.count {
    invariant start == rules.steps_end(block, i)

    // The next step is a record of its table, or else that table's end.
    invariant tables.steps.start <= start <= tables.steps.end
      and (start - tables.steps.start) % 12 == 0

    // The animations so far are good, with all of their steps.
    invariant every k in 0..i { rules.is_good_animation(block, k) }

    // A failure below has to show that this very animation is bad.
    prove if rules.has_good_animations(block) { rules.is_good_animation(block, i) }

    holder = Holder.of_row(:animations, i)
    animation = record_at(block, :animations, i)
    check_string_link(block, tables, load(block, animation, :asset_name), holder, :name)
    if load(block, animation, :animation_steps) != start {
      fail BadField(holder, :steps, :misplaced)
    }

    count = load(block, animation, :animation_step_count)
    end = start + count * Table.steps.record_size
    if end > tables.steps.end { fail BadField(holder, :step_count, :overrun) }

    for j in 0..count {
      invariant every k in 0..j { rules.is_good_step(block, animation, k) }

      // The same goes for this step.
      prove if rules.is_good_animation(block, i) { rules.is_good_step(block, animation, j) }

      step_holder = Holder.of_step(i, j)
      step = step_at(block, animation, j)
      kind = load(block, step, :step_kind)
      target = load(block, step, :step_target)
      check_asset_link(block, tables, kind, target, step_holder)
      if kind == Int(Kind.animation) and target >= animation {
        fail BadField(step_holder, :target, :not_earlier)
      }
    }

    start = end
  }

  if start != tables.steps.end { fail BadField(:directory(:steps), :count, :left_over) }
}

// The strings are known to be sorted, so names can be compared by their offsets.
fn check_index(block: [u8], tables: Tables) fails BadField {
  proved require tables.describe(block)
  claim succeeds == rules.has_good_index(block)
  claim if fails bad { field_rules.is_first_in_index(block, bad) }

  var previous_name = 0
  for i in 0..tables.index.count {
    invariant i == 0 or previous_name == rules.word(block, rules.row(block, :index, i - 1))

    // The entries so far are good.
    invariant every k in 0..i { rules.is_good_entry(block, k) }

    // A failure below has to show that this very entry is bad.
    prove if rules.has_good_index(block) { rules.is_good_entry(block, i) }

    holder = Holder.of_row(:index, i)
    entry = record_at(block, :index, i)
    name = load(block, entry, :entry_name)
    check_string_link(block, tables, name, holder, :name)
    if i > 0 and name <= previous_name { fail BadField(holder, :name, :out_of_order) }
    target = load(block, entry, :entry_target)
    check_asset_link(block, tables, load(block, entry, :entry_kind), target, holder)
    if load(block, target, :asset_name) != name { fail BadField(holder, :target, :wrong_name) }
    previous_name = name
  }
}
