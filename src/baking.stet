// Lays assets out as a block.

part proofs/acceptance
part proofs/planning
part proofs/writing
part proofs/well_formed
part proofs/contents
part proofs/duplicates

import ./asset_rules as rules { file_of, kind_of, steps_of }
import ./assets { Asset, BadAssets }
import ./content_rules
import ./format_rules { text_of, word }
import ./layout { Kind, Table }
import ./nesting
import ./strings { Strings }
import ./verifying

pub fn bake(assets: [Asset]) -> List<u8> fails BadAssets {
  spec kept = rules.without_repeats(assets)
  claim succeeds == rules.can_be_baked(kept)
  claim if succeeds { content_rules.holds_just(result, kept) }
  claim if succeeds { result.size == rules.block_size(kept) }
  claim if rules.has_clash(assets) {
    fails :duplicate_name(name) and rules.is_first_clash(assets, name)
  }

  sorted = one_for_each_name(assets)
  proof same_members_permute(sorted, kept)
  proof rules_ignore_order(sorted, kept)
  block = lay_out(sorted)
  proof contents_ignore_order(block, sorted, kept)
  block
}

// Sorts the assets by name, and drops the repeats. Two that differ can't share a name, since
// keeping either would make the result depend on the caller's order.
fn one_for_each_name(assets: [Asset]) -> List<Asset> fails BadAssets {
  claim fails == rules.has_clash(assets)
  claim if succeeds { rules.have_same_members(result, assets) }
  claim if succeeds { result.strictly_sorted((a, b) => a.name < b.name) }
  claim if fails problem {
    problem is :duplicate_name(name) and rules.is_first_clash(assets, name)
  }

  var sorted = assets.sorted_by(asset => asset.name)
  prove is_in_name_order(sorted)
  proof clashes_go_by_members(sorted, assets)
  match shared_names(sorted) {
    :clash(name) => fail :duplicate_name(name)
    :only_repeats => {
      proof only_repeats_are_dropped(sorted)
      sorted.dedup_by(asset => asset.name)
    }
    :all_distinct => {}
  }

  sorted
}

// Whether any assets share a name. A clash has the name that's to be refused.
type SharedNames = all_distinct | only_repeats | clash([u8])

fn shared_names(sorted: [Asset]) -> SharedNames {
  proved require is_in_name_order(sorted)
  claim (result is :clash(_)) == rules.has_clash(sorted)
  claim match result {
    :all_distinct => sorted.strictly_sorted((a, b) => a.name < b.name)
    :only_repeats => every k in 1..sorted.size { not clashes_at(sorted, k) }
    :clash(name) => rules.is_first_clash(sorted, name)
  }

  var has_repeat = false, first_clash: [u8]? = none
  for i in 1..sorted.size {
    // A clash of kinds would have ended the loop.
    invariant every k in 1..i { not kinds_clash_at(sorted, k) }

    // The first clash of any other sort is remembered.
    invariant is_first_clash_before(sorted, i, first_clash)

    // So is whether there's a repeat.
    invariant has_repeat or every k in 1..i { sorted[k - 1] != sorted[k] }

    name = sorted[i].name
    if name != sorted[i - 1].name { continue }

    // This comes ahead of any clash within one kind.
    if sorted[i].kind() != sorted[i - 1].kind() {
      proof first_clash_of_kinds_is_least(sorted, i)
      return :clash(name)
    }

    if sorted[i].content == sorted[i - 1].content {
      has_repeat = true
    } else if first_clash is none {
      first_clash = name
    }
  }

  proof first_clash_is_least(sorted, first_clash)
  if first_clash is some(name) { return :clash(name) }
  if has_repeat { :only_repeats } else { :all_distinct }
}

// The same assets give identical bytes, or else the same refusal, in any order and with any
// repeats.
pub proof fn order_and_repeats_are_ignored(a: [Asset], b: [Asset]) {
  require rules.have_same_members(a, b)
  claim if bake(a) returns block { bake(b) returns other and other == block }
  claim if bake(a) fails problem { bake(b) fails other and other == problem }

  clashes_go_by_members(a, b)
  if one_for_each_name(a) fails :duplicate_name(first) {
    if one_for_each_name(b) fails :duplicate_name(second) {
      first_clash_is_unique(a, b, first, second)
    }
  }

  if one_for_each_name(a) returns first {
    if one_for_each_name(b) returns second {
      prove is_permutation(first, second)
      permutation_sorted(first, second, (x, y) => x.name < y.name)
    }
  }
}

fn lay_out(assets: [Asset]) -> List<u8> fails BadAssets {
  proved require assets.strictly_sorted((a, b) => a.name < b.name)
  claim succeeds == rules.can_be_baked(assets)
  claim if succeeds { format_rules.is_well_formed(result) }
  claim if succeeds { content_rules.holds_just(result, assets) }
  claim if succeeds { result.size == rules.block_size(assets) }
  claim never panics

  plan = Plan.of(assets)
  block = write(plan, assets)
  proof followed_plan_is_well_formed(block, plan, assets)
  proof followed_plan_holds_assets(block, plan, assets)

  // This is proved to pass. It adds a few percent to the time, and covers a build without proofs.
  verifying.verify(block) catch bad { panic("baking made a block whose {bad}") }
  block
}

// A number for each table, in the order of Table.all.
type PerTable = [Int; 7]

// How many records each table needs. Assets may share their steps and texts in memory, so these can
// be too large for an Int.
type Counts = [i128; 7]

fn record_counts(assets: [Asset], strings: Strings) -> Counts {
  proved require strings.describe(assets), assets.size <= layout.max_asset_count
  claim are_counts(assets, strings, result)
  claim never panics

  var counts = [i128(0); 7]
  counts[Int(Table.strings)] = strings.sorted.size
  counts[Int(Table.text)] =
    strings.sorted.sum(text => i128(layout.padded_size(text.size) / layout.word_size))
  counts[Int(Table.steps)] = assets.sum(asset => i128(asset.steps().size))
  counts[Int(Table.index)] = assets.size
  spec others = counts
  for i, asset in assets {
    invariant every table in [Table.strings, :text, :steps, :index] {
      counts[Int(table)] == others[Int(table)]
    }

    invariant counts[Int(Table.sprites)] == count_of_kind(assets[..i], :sprite)
    invariant counts[Int(Table.sounds)] == count_of_kind(assets[..i], :sound)
    invariant counts[Int(Table.animations)] == count_of_kind(assets[..i], :animation)

    counts[Int(asset.kind().home)] += 1
  }

  counts
}

// Where each table goes. A block that has one is small enough for every offset to fit in a u32.
type Directory { starts: PerTable, counts: PerTable, block_size: u32 }

fn Directory.of(needed: Counts) -> Directory fails BadAssets {
  proved require every count in needed { count >= 0 }
  claim succeeds == (tables_end(needed, 7) < 1 << 32)
  claim if succeeds { result.has_room_for(needed) }
  claim never panics

  var starts = [0; 7], counts = [0; 7], end = layout.header_size
  for i, table in Table.all {
    invariant end == tables_end(needed, i) and end <= layout.max_block_size

    if needed[i] > (layout.max_block_size - end) / table.record_size { fail :too_large }
    (starts[i], counts[i]) = (end, Int(needed[i]))
    end += counts[i] * table.record_size
  }

  Directory { starts, counts, block_size: u32(end) }
}

spec fn Directory.start(self, table: Table) -> Int { @starts[Int(table)] }
spec fn Directory.count(self, table: Table) -> Int { @counts[Int(table)] }

fn Directory.offset(self, table: Table, position: Int) -> u32 {
  u32(@starts[Int(table)] + position * table.record_size)
}

// Returns the offset of each asset's record.
fn place_assets(assets: [Asset], order: [Size], directory: Directory) -> List<u32> {
  proved require directory.fits(assets, order)
  proved require order.all_distinct(i => i), every i in order { i < assets.size }
  claim are_placed(assets, order, directory, result, order.size)
  claim never panics

  var placed = [0; 7], offsets = List.filled(assets.size, u32(0))
  for place, i in order {
    invariant placed[Int(Table.sprites)] == rows_before(assets, order, place, :sprite)
    invariant placed[Int(Table.sounds)] == rows_before(assets, order, place, :sound)
    invariant placed[Int(Table.animations)] == rows_before(assets, order, place, :animation)

    // No asset comes twice, so those that are placed keep their offsets.
    invariant are_placed(assets, order, directory, offsets, place)

    table = assets[i].kind().home
    offsets[i] = directory.offset(table, placed[Int(table)])
    placed[Int(table)] += 1
  }

  offsets
}

// Where everything goes, so that the block can be written from front to back.
type Plan {
  directory: Directory,
  strings: Strings,
  // For each asset, the assets that its steps name.
  targets: List<List<Size>>,
  // The order in which the assets go into their tables.
  order: List<Size>,
  asset_offsets: List<u32>,
}

fn Plan.of(assets: [Asset]) -> Plan fails BadAssets {
  proved require assets.strictly_sorted((a, b) => a.name < b.name)
  claim succeeds == rules.can_be_baked(assets)
  claim if succeeds { result.is_for(assets) }
  claim if succeeds { result.directory.block_size == rules.block_size(assets) }
  claim never panics

  // This comes first, since a Map couldn't hold the strings of a few billion assets.
  proof assets_take_room(assets)
  if assets.size > layout.max_asset_count { fail :too_large }
  strings = Strings.of(assets)
  counts = record_counts(assets, strings)
  proof counts_add_up(assets, strings, counts)
  directory = Directory.of(counts)
  targets = nesting.find_targets(assets, strings)
  order = nesting.inner_first(assets, targets)
  proof order_keeps_counts(assets, targets, order)
  proof assets_add_up(assets)
  asset_offsets = place_assets(assets, order, directory)
  Plan { directory, strings, targets, order, asset_offsets }
}

fn Plan.name_offset(self, asset: Size) -> u32 {
  @directory.offset(:strings, @strings.rank_of_name(asset))
}

fn Plan.file_offset(self, file: [u8]) -> u32 {
  @directory.offset(:strings, @strings.rank_of_file(file))
}

fn write(plan: Plan, assets: [Asset]) -> List<u8> {
  proved require plan.is_for(assets)
  claim follows(result, plan, assets)
  claim never panics

  var block = List<u8>()
  block.reserve_exact(plan.directory.block_size)
  put_header(edit block, plan.directory)
  put_strings(edit block, plan)
  put_texts(edit block, plan)
  put_sprites(edit block, plan, assets)
  put_sounds(edit block, plan, assets)
  put_animations(edit block, plan, assets)
  put_steps(edit block, plan, assets)
  put_index(edit block, plan, assets)

  // This block is itself one of the whole ones that the writers' claims are about.
  prove begins(block, block)
  block
}

inline fn put_fields(edit block: List<u8>, fields: [u32]) {
  for field in fields { put_field(edit block, field) }
}

inline fn put_field(edit block: List<u8>, field: u32) {
  claim block.size == old block.size + 4
  claim adds(old block, block, whole => word(whole, old block.size) == field)

  block.put_le32(field)
}

fn put_header(edit block: List<u8>, directory: Directory) {
  proved require block.is_empty()
  proved require every i in 0..7 {
    u32.of(directory.starts[i]) is not none and u32.of(directory.counts[i]) is not none
  }

  claim block.size == 68
  claim adds(old block, block, whole => has_header(whole, directory))
  claim never panics

  put_fields(edit block, [layout.magic, layout.version, directory.block_size])
  spec preamble = block
  for i, table in Table.all {
    invariant block.size == 12 + 8 * i
    invariant adds(preamble, block, whole => every k in 0..i { has_extent(whole, directory, k) })

    put_fields(edit block, [directory.offset(table, 0), u32(directory.counts[i])])
  }
}

fn put_strings(edit block: List<u8>, plan: Plan) {
  spec count = plan.strings.sorted.size
  proved require 68 <= plan.directory.start(:text), plan.text_at(count) < 1 << 32, block.size == 68
  claim block.size == 68 + 8 * count
  claim adds(old block, block, whole => every rank in 0..count { has_string(whole, plan, rank) })
  claim never panics

  var text_offset = Int(plan.directory.offset(:text, 0))
  for rank, text in plan.strings.sorted {
    invariant block.size == 68 + 8 * rank and text_offset == plan.text_at(rank)

    // The strings so far are written.
    invariant adds(old block, block, whole => every k in 0..rank { has_string(whole, plan, k) })

    put_fields(edit block, [u32(text_offset), u32(text.size)])
    text_offset += layout.padded_size(text.size)
  }
}

fn put_texts(edit block: List<u8>, plan: Plan) {
  spec count = plan.strings.sorted.size
  proved require block.size == plan.text_at(0), plan.text_at(count) < 1 << 32
  claim block.size == plan.text_at(count)
  claim adds(old block, block, whole => every rank in 0..count { has_text(whole, plan, rank) })
  claim never panics

  for text in plan.strings.sorted { put_padded(edit block, text) }
}

fn put_padded(edit block: List<u8>, text: [u8]) {
  claim block.size == old block.size + 4 * words_of(text)
  claim adds(old block, block, whole => has_padded(whole, old block.size, text))

  block.extend(text)
  block.grow_by(layout.padded_size(text.size) - text.size, 0)
}

fn put_sprites(edit block: List<u8>, plan: Plan, assets: [Asset]) {
  proved require plan.is_for(assets), block.size == plan.directory.start(:sprites)
  claim block.size == plan.directory.start(:sounds)
  claim adds(old block, block, whole => has_records(whole, plan, assets, assets.size, :sprite))
  claim never panics

  for place, i in plan.order {
    invariant block.size == plan.directory.row_at(assets, plan.order, place, :sprite)
    invariant adds(old block, block, whole => has_records(whole, plan, assets, place, :sprite))

    :sprite(sprite) = assets[i].content else continue
    put_fields(edit block, [plan.name_offset(i), plan.file_offset(sprite.image)])
    put_fields(edit block, [sprite.x, sprite.y, sprite.width, sprite.height])
  }
}

fn put_sounds(edit block: List<u8>, plan: Plan, assets: [Asset]) {
  proved require plan.is_for(assets), block.size == plan.directory.start(:sounds)
  claim block.size == plan.directory.start(:animations)
  claim adds(old block, block, whole => has_records(whole, plan, assets, assets.size, :sound))
  claim never panics

  for place, i in plan.order {
    invariant block.size == plan.directory.row_at(assets, plan.order, place, :sound)
    invariant adds(old block, block, whole => has_records(whole, plan, assets, place, :sound))

    :sound(sound) = assets[i].content else continue
    put_fields(edit block, [plan.name_offset(i), plan.file_offset(sound.file), sound.volume])
  }
}

fn put_animations(edit block: List<u8>, plan: Plan, assets: [Asset]) {
  proved require plan.is_for(assets), block.size == plan.directory.start(:animations)
  claim block.size == plan.directory.start(:steps)
  claim adds(old block, block, whole => has_records(whole, plan, assets, assets.size, :animation))
  claim never panics

  var steps_so_far = 0
  for place, i in plan.order {
    invariant steps_so_far == steps_before(assets, plan.order, place)
    invariant block.size == plan.directory.row_at(assets, plan.order, place, :animation)

    // The animations so far are written.
    invariant adds(old block, block, whole => has_records(whole, plan, assets, place, :animation))

    :animation(steps) = assets[i].content else continue
    prove steps_so_far + steps.size <= plan.directory.count(:steps)
    steps_offset = plan.directory.offset(:steps, steps_so_far)
    put_fields(edit block, [plan.name_offset(i), steps_offset, u32(steps.size)])
    steps_so_far += steps.size
  }
}

fn put_steps(edit block: List<u8>, plan: Plan, assets: [Asset]) {
  proved require plan.is_for(assets), block.size == plan.directory.start(:steps)
  claim block.size == plan.directory.start(:index)
  claim adds(old block, block, whole => has_steps(whole, plan, assets, assets.size))
  claim never panics

  for place, i in plan.order {
    invariant block.size == plan.steps_at(assets, place)
    invariant adds(old block, block, whole => has_steps(whole, plan, assets, place))

    spec before = block
    for j, step in assets[i].steps() {
      invariant block.size == plan.steps_at(assets, place) + 12 * j
      invariant adds(before, block, whole => every k in 0..j {
        has_step(whole, plan, assets, place, k)
      })

      target_offset = plan.asset_offsets[plan.targets[i][j]]
      put_fields(edit block, [u32(Int(step.kind)), target_offset, step.hold_ms])
    }
  }
}

fn put_index(edit block: List<u8>, plan: Plan, assets: [Asset]) {
  proved require plan.is_for(assets), block.size == plan.directory.start(:index)
  claim block.size == plan.directory.block_size
  claim adds(old block, block, whole => every i in 0..assets.size {
    has_entry(whole, plan, assets, i)
  })

  claim never panics

  for i, asset in assets {
    invariant block.size == plan.directory.start(:index) + 12 * i

    put_fields(edit block, [plan.name_offset(i), u32(Int(asset.kind())), plan.asset_offsets[i]])
  }
}
