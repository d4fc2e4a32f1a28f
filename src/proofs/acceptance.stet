// Why baking accepts just the assets that asset_rules allows.

part of baking

spec fn words_of(text: [u8]) -> Int { text.size / 4 + 1 }

spec fn count_of_kind(assets: [Asset], kind: Kind) -> Int {
  assets.count(asset => kind_of(asset) == kind)
}

spec fn are_counts(assets: [Asset], strings: Strings, counts: Counts) -> Bool {
  counts[Int(Table.strings)] == strings.sorted.size
    and counts[Int(Table.text)] == strings.sorted.sum(words_of)
    and counts[Int(Table.sprites)] == count_of_kind(assets, :sprite)
    and counts[Int(Table.sounds)] == count_of_kind(assets, :sound)
    and counts[Int(Table.animations)] == count_of_kind(assets, :animation)
    and counts[Int(Table.steps)] == assets.sum(asset => steps_of(asset).size)
    and counts[Int(Table.index)] == assets.size
}

// Where the first n tables end.
spec fn tables_end(counts: Counts, n: Int) -> Int {
  68
    + (if n > 0 { 8 * counts[Int(Table.strings)] } else { 0 })
    + (if n > 1 { 4 * counts[Int(Table.text)] } else { 0 })
    + (if n > 2 { 24 * counts[Int(Table.sprites)] } else { 0 })
    + (if n > 3 { 12 * counts[Int(Table.sounds)] } else { 0 })
    + (if n > 4 { 12 * counts[Int(Table.animations)] } else { 0 })
    + (if n > 5 { 12 * counts[Int(Table.steps)] } else { 0 })
    + (if n > 6 { 12 * counts[Int(Table.index)] } else { 0 })
}

spec fn Directory.has_room_for(self, needed: Counts) -> Bool {
  @block_size == tables_end(needed, 7) and every i in 0..7 {
    @starts[i] == tables_end(needed, i) and @counts[i] == needed[i]
  }
}

proof fn assets_take_room(assets: [Asset]) {
  claim rules.block_size(assets) >= 68 + 24 * assets.size
}

proof fn counts_add_up(assets: [Asset], strings: Strings, counts: Counts) {
  require strings.describe(assets), are_counts(assets, strings, counts)
  claim tables_end(counts, 7) == rules.block_size(assets)
  claim every count in counts { count >= 0 }

  texts_take_the_same_room(assets, strings.sorted, rules.texts_of(assets))
  texts_add_up(strings.sorted)
  assets_add_up(assets)
}

proof fn texts_add_up(texts: [[u8]]) {
  claim texts.sum(rules.bytes_for_text) == 8 * texts.size + 4 * texts.sum(words_of)
}

proof fn assets_add_up(assets: [Asset]) {
  spec sprites = count_of_kind(assets, :sprite)
  claim sprites + count_of_kind(assets, :sound) + count_of_kind(assets, :animation) == assets.size
  claim assets.sum(rules.bytes_for_asset)
    == 24 * assets.size + 12 * sprites + 12 * assets.sum(asset => steps_of(asset).size)
}

proof fn texts_take_the_same_room(assets: [Asset], a: [[u8]], b: [[u8]]) {
  require rules.are_texts_of(assets, a), rules.are_texts_of(assets, b)
  claim a.sum(rules.bytes_for_text) == b.sum(rules.bytes_for_text)

  prove is_permutation(a, b)
}

proof fn rules_ignore_order(a: [Asset], b: [Asset]) {
  require is_permutation(a, b)
  claim rules.can_be_baked(a) == rules.can_be_baked(b)
  claim rules.block_size(a) == rules.block_size(b)

  permutation_distinct(a, b, asset => asset.name)
  rules_go_by_members(a, b)
  rules_go_by_members(b, a)
  texts_take_the_same_room(b, rules.texts_of(a), rules.texts_of(b))
}

proof fn rules_go_by_members(a: [Asset], b: [Asset]) {
  require every asset in a { b.has(asset) }
  require every asset in b { a.has(asset) }
  claim if rules.has_good_texts(a) { rules.has_good_texts(b) }
  claim if rules.has_good_targets(a) { rules.has_good_targets(b) }
  claim if rules.has_cycle(a) { rules.has_cycle(b) }

  claim rules.are_texts_of(b, rules.texts_of(a))
}
