// What a game can rely on in the calls that it makes. The laws about approved blocks are worded
// by what a reader does, and not by what the verifier tests, so they'd catch a check that both it
// and the format left out.

import ./baked { bake, bake_under, verify, verify_under }
import ./src/asset_rules { have_same_members }
import ./src/assets { Asset }
import ./src/bad_field { BadField }
import ./src/baking
import ./src/field_rules { is_first_bad_field }
import ./src/format_rules as rules { Part, bytes_for, count, is_record, row, text_of, word }
import ./src/limit_rules { is_first_breach, names_breach }
import ./src/limits { Breach, Limits }

// SPEC.md's rule about order: the same assets bake to identical bytes in any order, or else are
// refused in the same way, with limits or without. That also holds if any of them are added again,
// wherever and however often, so `b` may be `a + a`.
pub proof fn order_and_repeats_are_ignored(a: [Asset], b: [Asset], limits: Limits) {
  require is_permutation(a, b) or have_same_members(a, b)
  claim if bake(a) returns block { bake(b) returns other and other == block }
  claim if bake(a) fails problem { bake(b) fails other and other == problem }
  claim if bake_under(a, limits) returns block {
    bake_under(b, limits) returns other and other == block
  }

  claim if bake_under(a, limits) fails problem {
    bake_under(b, limits) fails other and other == problem
  }

  baking.order_and_repeats_are_ignored(a, b)
}

// So all the laws below hold of a baked block too.
pub proof fn baked_blocks_are_approved(assets: [Asset]) {
  claim if bake(assets) returns block { verify(block) succeeds }
}

// Just one path fits the definition of a first bad field, so `verify` has no choice of answer.
pub proof fn first_bad_field_is_unique(block: [u8], a: BadField, b: BadField) {
  require is_first_bad_field(block, a), is_first_bad_field(block, b)
  claim a.holder == b.holder and a.field == b.field
}

// An offset that a reader holds, and the kind of record that it takes to be there.
pub spec data Pointer { part: Part, offset: Int }

// Whether a reader gets this pointer by indexing one of the header's tables.
pub spec fn is_listed(block: [u8], pointer: Pointer, i: Int) -> Bool {
  0 <= i < count(block, pointer.part) and pointer.offset == row(block, pointer.part, i)
}

// Whether a reader gets `to` by following a field of the record at `from`. If that field is an
// array, it takes item i. A string's array of text runs up to the word that has its closing zero.
pub spec fn leads_to(block: [u8], from: Pointer, i: Int, to: Pointer) -> Bool {
  first = word(block, from.offset)
  second = word(block, from.offset + 4)
  third = word(block, from.offset + 8)
  is_name = to.part is :strings and to.offset == first
  match from.part {
    :text => false
    :strings => to.part is :text and 0 <= 4 * i <= second and to.offset == first + 4 * i
    :sprites | :sounds => is_name or (to.part is :strings and to.offset == second)
    :animations =>
      is_name or (to.part is :steps and 0 <= i < third and to.offset == second + 12 * i)
    :steps => to.part == part_for_kind(first) and to.offset == second
    :index => is_name or (to.part == part_for_kind(second) and to.offset == third)
  }
}

pub spec fn part_for_kind(kind: Int) -> Part {
  if kind == 0 { :sprites } else if kind == 1 { :sounds } else { :animations }
}

pub spec fn is_safe(block: [u8], pointer: Pointer) -> Bool {
  pointer.offset % 4 == 0
    and 68 <= pointer.offset
    and pointer.offset + bytes_for(pointer.part, 1) <= block.size
    and is_record(block, pointer.part, pointer.offset)
}

// Every offset that a reader can reach from the header is aligned, and has a whole record of the
// right kind inside the block. `items` has the array index that was used to get each pointer.
pub proof fn reachable_offsets_are_safe(block: [u8], path: [Pointer], items: [Int]) {
  require verify(block) succeeds
  require path.size == items.size, path.size > 0, is_listed(block, path[0], items[0])
  require every n in 1..path.size { leads_to(block, path[n - 1], items[n], path[n]) }
  claim is_safe(block, path[path.size - 1])
  decreases path.size

  last = path.size - 1
  if last > 0 {
    reachable_offsets_are_safe(block, path[..last], items[..last])
    links_lead_to_records(block, path[last - 1], items[last], path[last])
  }

  records_are_safe(block, path[last])
}

// No byte belongs to two records, so one kind can never be read as another.
pub proof fn records_do_not_overlap(block: [u8], a: Pointer, b: Pointer) {
  require verify(block) succeeds
  require is_safe(block, a), is_safe(block, b), a != b
  claim a.offset + bytes_for(a.part, 1) <= b.offset or b.offset + bytes_for(b.part, 1) <= a.offset

  prove rules.has_good_preamble(block) and rules.has_good_directory(block)

  record_is_in_its_table(block, a)
  record_is_in_its_table(block, b)
  if a.part == b.part {
    rows_do_not_overlap(block, a.part, a.offset, b.offset)
  } else {
    tables_do_not_overlap(block, a.part, b.part)
  }
}

// No animation contains itself. Each animation in `chain` plays the next one, in the step that
// `steps` gives.
pub proof fn no_animation_contains_itself(block: [u8], chain: [Int], steps: [Int]) {
  require verify(block) succeeds
  require chain.size == steps.size + 1, steps.size > 0, is_record(block, :animations, chain[0])
  require every n in 0..steps.size { plays(block, chain[n], steps[n], chain[n + 1]) }
  claim chain[steps.size] != chain[0]

  chains_go_backward(block, chain, steps, steps.size)
}

pub spec fn plays(block: [u8], outer: Int, i: Int, inner: Int) -> Bool {
  step = word(block, outer + 4) + 12 * i
  0 <= i < word(block, outer + 8)
    and part_for_kind(word(block, step)) is :animations
    and word(block, step + 4) == inner
}

proof fn chains_go_backward(block: [u8], chain: [Int], steps: [Int], length: Int) {
  require rules.is_well_formed(block)
  require chain.size == steps.size + 1, 0 <= length <= steps.size
  require is_record(block, :animations, chain[0])
  require every n in 0..steps.size { plays(block, chain[n], steps[n], chain[n + 1]) }
  claim is_record(block, :animations, chain[length]) and chain[length] <= chain[0] - length
  decreases length

  if length > 0 {
    chains_go_backward(block, chain, steps, length - 1)
    outer = chain[length - 1]
    prove rules.is_good_animation(block, (outer - rules.start(block, :animations)) / 12)
  }
}

proof fn records_are_safe(block: [u8], pointer: Pointer) {
  require rules.has_good_preamble(block), rules.has_good_directory(block)
  require is_record(block, pointer.part, pointer.offset)
  claim is_safe(block, pointer) by { cases pointer.part }
}

proof fn record_is_in_its_table(block: [u8], pointer: Pointer) {
  require is_record(block, pointer.part, pointer.offset)
  claim rules.start(block, pointer.part) <= pointer.offset
  claim pointer.offset + bytes_for(pointer.part, 1) <= rules.end(block, pointer.part)
}

proof fn rows_do_not_overlap(block: [u8], part: Part, a: Int, b: Int) {
  require is_record(block, part, a), is_record(block, part, b), a != b
  claim a + bytes_for(part, 1) <= b or b + bytes_for(part, 1) <= a
}

proof fn tables_do_not_overlap(block: [u8], a: Part, b: Part) {
  require rules.has_good_preamble(block), rules.has_good_directory(block), a != b
  claim rules.end(block, a) <= rules.start(block, b) or rules.end(block, b) <= rules.start(block, a)
}

proof fn links_lead_to_records(block: [u8], from: Pointer, i: Int, to: Pointer) {
  require rules.is_well_formed(block), is_record(block, from.part, from.offset)
  require leads_to(block, from, i, to)
  claim is_record(block, to.part, to.offset)

  distance = from.offset - rules.start(block, from.part)
  match from.part {
    :text => {}
    :strings => { prove rules.is_good_string(block, distance / 8) }
    :sprites => {
      prove rules.has_good_name_and_file(block, :sprites, distance / 24)
    }
    :sounds => {
      prove rules.has_good_name_and_file(block, :sounds, distance / 12)
    }
    :animations => { prove rules.is_good_animation(block, distance / 12) }
    :steps => steps_are_owned(block, from.offset, count(block, :animations))
    :index => { prove rules.is_good_entry(block, distance / 12) }
  }
}

// A step that lies among those of the first n animations was checked with one of them.
proof fn steps_are_owned(block: [u8], step: Int, n: Int) {
  require rules.has_good_animations(block), 0 <= n <= count(block, :animations)
  require is_record(block, :steps, step), step < rules.steps_end(block, n)
  claim rules.links_to_asset(block, step)
  decreases n

  first = rules.steps_end(block, n - 1)
  if step < first { steps_are_owned(block, step, n - 1) }
}

// The name in entry i of the index.
pub spec fn indexed_name(block: [u8], i: Int) -> [u8] {
  text_of(block, word(block, row(block, :index, i)))
}

// The index is in strictly rising order of its names' bytes, as a binary search needs.
pub proof fn index_is_sorted(block: [u8], i: Int, j: Int) {
  require verify(block) succeeds
  require 0 <= i < j < count(block, :index)
  claim indexed_name(block, i).less(indexed_name(block, j))

  name_offsets_rise(block, i, j)
  first = (word(block, row(block, :index, i)) - 68) / 8
  second = (word(block, row(block, :index, j)) - 68) / 8
  strings_rise(block, first, second)
}

// No text is stored twice.
pub proof fn strings_are_distinct(block: [u8], i: Int, j: Int) {
  require verify(block) succeeds
  require 0 <= i < j < count(block, :strings)
  claim text_of(block, row(block, :strings, i)) != text_of(block, row(block, :strings, j))

  strings_rise(block, i, j)
}

// Every sprite, sound and animation is in the index, under its own name.
pub proof fn index_has_every_asset(block: [u8], asset: Int) {
  require verify(block) succeeds
  require is_asset(block, asset)
  claim any i in 0..count(block, :index) {
    indexed_asset(block, i) == asset
      and indexed_name(block, i) == text_of(block, word(block, asset))
  }

  // There are as many entries as assets, and no two entries lead to the same one.
  prove rules.has_good_preamble(block) and rules.has_good_directory(block)

  total = count(block, :index)
  entries = range_list(0, total)

  prove every j in 0..total {
    every i in 0..j { indexed_number(block, i) != indexed_number(block, j) }
  } by {
    entries_differ(block, i, j)
  }

  pigeonhole_in_range(entries, i => indexed_number(block, i), 0, total)
  numbers_differ(block, asset, asset)
  number = asset_number(block, asset)
  if entries.first_where(i => indexed_number(block, i) == number) is some(found) {
    entry_has_asset(block, found)
  }
}

pub spec fn is_asset(block: [u8], offset: Int) -> Bool {
  is_record(block, :sprites, offset)
    or is_record(block, :sounds, offset)
    or is_record(block, :animations, offset)
}

pub spec fn indexed_asset(block: [u8], i: Int) -> Int { word(block, row(block, :index, i) + 8) }

// Counts the assets from 0, in the order that they're stored.
spec fn asset_number(block: [u8], asset: Int) -> Int {
  opaque
  sounds = rules.start(block, :sounds)
  if asset < sounds { return (asset - rules.start(block, :sprites)) / 24 }
  count(block, :sprites) + (asset - sounds) / 12
}

spec fn indexed_number(block: [u8], i: Int) -> Int { asset_number(block, indexed_asset(block, i)) }

proof fn numbers_differ(block: [u8], a: Int, b: Int) {
  require rules.has_good_preamble(block), rules.has_good_directory(block)
  require is_asset(block, a), is_asset(block, b)
  claim 0 <= asset_number(block, a) < count(block, :index)
  claim (asset_number(block, a) == asset_number(block, b)) == (a == b)
}

proof fn entry_has_asset(block: [u8], i: Int) {
  require rules.is_well_formed(block), 0 <= i < count(block, :index)
  claim is_asset(block, indexed_asset(block, i))
  claim word(block, indexed_asset(block, i)) == word(block, row(block, :index, i))
  claim 0 <= indexed_number(block, i) < count(block, :index)
}

proof fn entries_differ(block: [u8], i: Int, j: Int) {
  require rules.is_well_formed(block), 0 <= i < j < count(block, :index)
  claim indexed_number(block, i) != indexed_number(block, j)

  // Each entry has its asset's name, and their names differ.
  entry_has_asset(block, i)
  name_offsets_rise(block, i, j)
  numbers_differ(block, indexed_asset(block, i), indexed_asset(block, j))
}

proof fn name_offsets_rise(block: [u8], i: Int, j: Int) {
  require rules.has_good_index(block), 0 <= i < j < count(block, :index)
  claim word(block, row(block, :index, i)) < word(block, row(block, :index, j))
  decreases j

  if i < j - 1 { name_offsets_rise(block, i, j - 1) }
}

proof fn strings_rise(block: [u8], i: Int, j: Int) {
  require rules.has_good_strings(block), 0 <= i < j < count(block, :strings)
  claim text_of(block, row(block, :strings, i)).less(text_of(block, row(block, :strings, j)))
  decreases j

  if i < j - 1 { strings_rise(block, i, j - 1) }
}

// A block that `verify` refuses gets the same refusal under any limits. So one that's approved
// under limits is approved without them, and the laws above hold of it.
pub proof fn form_is_judged_first(block: [u8], limits: Limits) {
  claim if verify(block) fails bad {
    verify_under(block, limits) fails BadField(other) and other == bad
  }

  claim if verify(block) succeeds { verify_under(block, Limits {}) succeeds }
}

// Just one field and reason fit the definition of a first breach.
pub proof fn first_breach_is_unique(block: [u8], limits: Limits, a: Breach, b: Breach) {
  require is_first_breach(block, limits, a), is_first_breach(block, limits, b)
  claim a == b

  if a.holder is :step(first) and b.holder is :step(second) {
    i = first.animation
    limit_rules.totals_never_fall(block, i, first.position + 1, limit_rules.step_count(block, i))
    k = second.animation
    limit_rules.totals_never_fall(block, k, second.position + 1, limit_rules.step_count(block, k))
    if first.position < second.position {
      limit_rules.totals_never_fall(block, i, first.position + 1, second.position)
    } else if second.position < first.position {
      limit_rules.totals_never_fall(block, i, second.position + 1, first.position)
    }
  }
}

// Baking under limits gives `bake`'s refusal if it has one. Otherwise it gives the same bytes if
// they're approved under those limits, and else names the same field and reason.
pub proof fn baking_and_verifying_agree(assets: [Asset], limits: Limits) {
  claim if bake(assets) fails problem {
    bake_under(assets, limits) fails other and other == problem
  }

  claim if bake(assets) returns block and verify_under(block, limits) succeeds {
    bake_under(assets, limits) returns other and other == block
  }

  claim if bake(assets) returns block and verify_under(block, limits) fails Breach(breach) {
    bake_under(assets, limits) fails :breaks_limit(named) and names_breach(block, breach, named)
  }

  claim if bake_under(assets, limits) returns block { verify_under(block, limits) succeeds }
}

// A step that a player took, how many animations it had entered by then, and how long it waited.
pub spec data Taken { level: Int, wait_ms: Int }

// The steps that a player finishes in playing the first n of the animation at this offset. It
// follows any step whose kind says to, and `fuel` only bounds how deep it will go, so that this
// ends.
pub spec fn playing(block: [u8], animation: Int, n: Int, level: Int, fuel: Int) -> [Taken] {
  decreases (fuel, n)

  if n <= 0 { return [] }
  step = word(block, animation + 4) + 12 * (n - 1)
  before = playing(block, animation, n - 1, level, fuel)
  wait_ms = word(block, step + 8)
  if part_for_kind(word(block, step)) is not :animations or fuel <= 0 {
    return before + [Taken { level, wait_ms }]
  }

  inner = word(block, step + 4)
  before
    + playing(block, inner, word(block, inner + 8), level + 1, fuel - 1)
    + [Taken { level: level + 1, wait_ms }]
}

// However deep a player is willing to go, no animation takes it past the limits.
pub proof fn playing_stays_within_limits(block: [u8], limits: Limits, i: Int, fuel: Int) {
  require verify_under(block, limits) succeeds
  require 0 <= i < count(block, :animations)

  spec animation = row(block, :animations, i)
  spec taken = playing(block, animation, word(block, animation + 8), 0, fuel)
  claim if limits.depth is some(most) {
    every step in taken { step.level <= most }
  }

  claim if limits.steps is some(most) { taken.size <= most }
  claim if limits.duration is some(most) { taken.sum(step => step.wait_ms) <= most }

  totals_bound_playing(block, i, word(block, animation + 8), 0, fuel)
}

proof fn totals_bound_playing(block: [u8], i: Int, n: Int, level: Int, fuel: Int) {
  require rules.is_well_formed(block), 0 <= i < count(block, :animations)
  require n <= limit_rules.step_count(block, i)

  spec animation = row(block, :animations, i)
  spec taken = playing(block, animation, n, level, fuel)
  claim every step in taken { step.level <= level + limit_rules.depth(block, i, n) }
  claim taken.size <= limit_rules.steps(block, i, n)
  claim taken.sum(step => step.wait_ms) <= limit_rules.duration(block, i, n)

  decreases (i, n)

  if n > 0 {
    prove rules.is_good_step(block, animation, n - 1)
    totals_bound_playing(block, i, n - 1, level, fuel)
    if limit_rules.played(block, i, n - 1) is some(inner) {
      prove row(block, :animations, inner) == word(block, limit_rules.step_at(block, i, n - 1) + 4)
      totals_bound_playing(block, inner, limit_rules.step_count(block, inner), level + 1, fuel - 1)
    }
  }
}
