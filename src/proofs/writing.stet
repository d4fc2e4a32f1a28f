// What each of the writers leaves in the block.

part of baking

// Whether `after` has what was there `before`, and makes this fact true of any whole block that
// begins with it. So the later writers needn't show that they keep the fact.
spec fn adds(before: [u8], after: [u8], fact: fn([u8]) -> Bool) -> Bool {
  every whole: List<u8> {
    if begins(whole, after) { begins(whole, before) and fact(whole) }
  }
}

spec fn begins(whole: [u8], start: [u8]) -> Bool {
  opaque
  start.is_prefix_of(whole)
}

spec fn Plan.string_at(self, text: [u8]) -> Int { 68 + 8 * @strings.rank(text) }

// Where the texts of the first n strings end.
spec fn Plan.text_at(self, n: Int) -> Int {
  require 0 <= n <= @strings.sorted.size

  @directory.start(:text) + 4 * @strings.sorted[..n].sum(words_of)
}

// Where the steps of the first n assets end.
spec fn Plan.steps_at(self, assets: [Asset], n: Int) -> Int {
  require 0 <= n <= @order.size

  @directory.start(:steps) + 12 * steps_before(assets, @order, n)
}

spec fn Plan.record_at(self, asset: Int) -> Int {
  if 0 <= asset < @asset_offsets.size { @asset_offsets[asset] } else { -1 }
}

spec fn has_extent(whole: [u8], directory: Directory, i: Int) -> Bool {
  require 0 <= i < 7

  word(whole, 12 + 8 * i) == directory.starts[i] and word(whole, 16 + 8 * i) == directory.counts[i]
}

spec fn has_header(whole: [u8], directory: Directory) -> Bool {
  word(whole, 0) == layout.magic
    and word(whole, 4) == layout.version
    and word(whole, 8) == directory.block_size
    and every i in 0..7 { has_extent(whole, directory, i) }
}

spec fn has_string(whole: [u8], plan: Plan, rank: Int) -> Bool {
  0 <= rank < plan.strings.sorted.size
    and word(whole, 68 + 8 * rank) == plan.text_at(rank)
    and word(whole, 72 + 8 * rank) == plan.strings.sorted[rank].size
}

spec fn has_padded(whole: [u8], at: Int, text: [u8]) -> Bool {
  0 <= at
    and format_rules.is_zeros(whole, at + text.size, at + 4 * words_of(text))
    and whole[at..at + text.size] == text
}

spec fn has_text(whole: [u8], plan: Plan, rank: Int) -> Bool {
  0 <= rank < plan.strings.sorted.size
    and has_padded(whole, plan.text_at(rank), plan.strings.sorted[rank])
}

// This is about the asset at this place in the order, and holds if that's of another kind.
spec fn has_record(whole: [u8], plan: Plan, assets: [Asset], place: Int, kind: Kind) -> Bool {
  if not (0 <= place < plan.order.size and is_of_kind(assets, plan.order[place], kind)) {
    return true
  }

  asset = assets[plan.order[place]]
  at = plan.directory.row_at(assets, plan.order, place, kind)
  word(whole, at) == plan.string_at(asset.name) and match asset.content {
    :sprite(sprite) => word(whole, at + 4) == plan.string_at(sprite.image)
      and word(whole, at + 8) == sprite.x
      and word(whole, at + 12) == sprite.y
      and word(whole, at + 16) == sprite.width
      and word(whole, at + 20) == sprite.height
    :sound(sound) =>
      word(whole, at + 4) == plan.string_at(sound.file) and word(whole, at + 8) == sound.volume
    :animation(steps) =>
      word(whole, at + 4) == plan.steps_at(assets, place) and word(whole, at + 8) == steps.size
  }
}

spec fn has_records(whole: [u8], plan: Plan, assets: [Asset], n: Int, kind: Kind) -> Bool {
  every place in 0..n { has_record(whole, plan, assets, place, kind) }
}

spec fn has_step(whole: [u8], plan: Plan, assets: [Asset], place: Int, j: Int) -> Bool {
  if not (0 <= place < plan.order.size) { return false }
  asset = plan.order[place]
  at = plan.steps_at(assets, place) + 12 * j
  0 <= j < step_count(assets, asset)
    and asset < plan.targets.size
    and j < plan.targets[asset].size
    and word(whole, at) == rules.number_for(steps_of(assets[asset])[j].kind)
    and word(whole, at + 4) == plan.record_at(plan.targets[asset][j])
    and word(whole, at + 8) == steps_of(assets[asset])[j].hold_ms
}

spec fn has_steps(whole: [u8], plan: Plan, assets: [Asset], n: Int) -> Bool {
  require n <= plan.order.size

  every place in 0..n {
    every j in 0..step_count(assets, plan.order[place]) { has_step(whole, plan, assets, place, j) }
  }
}

spec fn has_entry(whole: [u8], plan: Plan, assets: [Asset], i: Int) -> Bool {
  at = plan.directory.start(:index) + 12 * i
  0 <= i < assets.size
    and word(whole, at) == plan.string_at(assets[i].name)
    and word(whole, at + 4) == rules.number_for(kind_of(assets[i]))
    and word(whole, at + 8) == plan.record_at(i)
}

// Whether the block has all that the plan says, and no more.
spec fn follows(block: [u8], plan: Plan, assets: [Asset]) -> Bool {
  plan.is_for(assets)
    and block.size == plan.directory.block_size
    and has_header(block, plan.directory)
    and (every rank in 0..plan.strings.sorted.size { has_string(block, plan, rank) })
    and (every rank in 0..plan.strings.sorted.size { has_text(block, plan, rank) })
    and has_records(block, plan, assets, assets.size, :sprite)
    and has_records(block, plan, assets, assets.size, :sound)
    and has_records(block, plan, assets, assets.size, :animation)
    and has_steps(block, plan, assets, assets.size)
    and every i in 0..assets.size { has_entry(block, plan, assets, i) }
}
