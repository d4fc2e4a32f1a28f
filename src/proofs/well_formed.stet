// Why a block that follows its plan is well formed.

part of baking

proof fn followed_plan_is_well_formed(block: [u8], plan: Plan, assets: [Asset]) {
  require follows(block, plan, assets)
  claim format_rules.is_well_formed(block)

  header_is_good(block, plan, assets)
  prove every rank in 0..plan.strings.sorted.size { format_rules.is_good_string(block, rank) } by {
    string_is_good(block, plan, assets, rank)
  }

  texts_end_as_planned(block, plan, assets, plan.strings.sorted.size)
  prove format_rules.has_good_strings(block)
  rows_are_good(block, plan, assets, assets.size, :sprite)
  rows_are_good(block, plan, assets, assets.size, :sound)
  animations_are_good(block, plan, assets, assets.size)
  prove every i in 0..assets.size { format_rules.is_good_entry(block, i) } by {
    entry_is_good(block, plan, assets, i)
  }
}

// Whether a reader of the header finds these tables.
spec fn has_directory(block: [u8], directory: Directory) -> Bool {
  has_extent(block, directory, Int(Table.strings))
    and has_extent(block, directory, Int(Table.text))
    and has_extent(block, directory, Int(Table.sprites))
    and has_extent(block, directory, Int(Table.sounds))
    and has_extent(block, directory, Int(Table.animations))
    and has_extent(block, directory, Int(Table.steps))
    and has_extent(block, directory, Int(Table.index))
}

proof fn header_is_good(block: [u8], plan: Plan, assets: [Asset]) {
  require follows(block, plan, assets)
  claim has_directory(block, plan.directory)
  claim format_rules.has_good_preamble(block) and format_rules.has_good_directory(block)
}

proof fn texts_end_as_planned(block: [u8], plan: Plan, assets: [Asset], n: Int) {
  require follows(block, plan, assets), 0 <= n <= plan.strings.sorted.size
  claim format_rules.texts_end(block, n) == plan.text_at(n)

  if n > 0 { prove has_string(block, plan, n - 1) }
}

proof fn string_has_its_text(block: [u8], plan: Plan, assets: [Asset], rank: Int) {
  require follows(block, plan, assets), 0 <= rank < plan.strings.sorted.size
  claim text_of(block, 68 + 8 * rank) == plan.strings.sorted[rank]
}

proof fn string_is_good(block: [u8], plan: Plan, assets: [Asset], rank: Int) {
  require follows(block, plan, assets), 0 <= rank < plan.strings.sorted.size
  claim format_rules.is_good_string(block, rank)

  header_is_good(block, plan, assets)
  texts_end_as_planned(block, plan, assets, rank)
  texts_end_as_planned(block, plan, assets, rank + 1)
  string_has_its_text(block, plan, assets, rank)
  if rank > 0 { string_has_its_text(block, plan, assets, rank - 1) }
  prove has_string(block, plan, rank) and has_text(block, plan, rank)
  prove plan.text_at(rank + 1) == plan.text_at(rank) + 4 * words_of(plan.strings.sorted[rank])
  prove plan.text_at(rank + 1) <= plan.text_at(plan.strings.sorted.size)
  prove rules.is_good_text(plan.strings.sorted[rank])
}

spec fn part_for(kind: Kind) -> format_rules.Part {
  match kind {
    :sprite => :sprites
    :sound => :sounds
    :animation => :animations
  }
}

// An asset's offset leads to a record of its kind, which is the one that was written for it.
proof fn asset_has_its_record(block: [u8], plan: Plan, assets: [Asset], i: Int) {
  require follows(block, plan, assets), 0 <= i < assets.size

  spec place = nesting.place_of(plan.order, i)
  spec kind = kind_of(assets[i])
  claim 0 <= place < plan.order.size and plan.order[place] == i
  claim plan.record_at(i) == plan.directory.row_at(assets, plan.order, place, kind)
  claim format_rules.is_record(block, part_for(kind), plan.record_at(i))
  claim has_record(block, plan, assets, place, kind)
  claim word(block, plan.record_at(i)) == plan.string_at(assets[i].name)

  header_is_good(block, plan, assets)
  rows_rise(assets, plan.order, place, plan.order.size, kind)
}

proof fn rows_rise(assets: [Asset], order: [Size], a: Int, b: Int, kind: Kind) {
  require 0 <= a < b <= order.size, is_of_kind(assets, order[a], kind)
  claim rows_before(assets, order, a, kind) < rows_before(assets, order, b, kind)
}

proof fn rows_are_good(block: [u8], plan: Plan, assets: [Asset], n: Int, kind: Kind) {
  require follows(block, plan, assets), 0 <= n <= plan.order.size, kind is not :animation
  claim every k in 0..rows_before(assets, plan.order, n, kind) {
    format_rules.has_good_name_and_file(block, part_for(kind), k)
  }

  decreases n

  if n > 0 {
    header_is_good(block, plan, assets)
    rows_are_good(block, plan, assets, n - 1, kind)
    if is_of_kind(assets, plan.order[n - 1], kind) {
      prove has_record(block, plan, assets, n - 1, kind)
      prove format_rules.has_good_name_and_file(
        block,
        part_for(kind),
        rows_before(assets, plan.order, n - 1, kind),
      )
    }
  }
}

proof fn animations_are_good(block: [u8], plan: Plan, assets: [Asset], n: Int) {
  require follows(block, plan, assets), 0 <= n <= plan.order.size

  spec rows = rows_before(assets, plan.order, n, :animation)
  claim every k in 0..rows { format_rules.is_good_animation(block, k) }
  claim format_rules.steps_end(block, rows) == plan.steps_at(assets, n)

  decreases n

  if n > 0 {
    animations_are_good(block, plan, assets, n - 1)
    if is_of_kind(assets, plan.order[n - 1], :animation) {
      animation_is_good(block, plan, assets, n - 1)
    }
  }
}

proof fn animation_is_good(block: [u8], plan: Plan, assets: [Asset], place: Int) {
  spec row = rows_before(assets, plan.order, place, :animation)

  require follows(block, plan, assets), 0 <= place < plan.order.size
  require is_of_kind(assets, plan.order[place], :animation)
  require format_rules.steps_end(block, row) == plan.steps_at(assets, place)

  claim format_rules.steps_end(block, row + 1) == plan.steps_at(assets, place + 1)
  claim format_rules.is_good_animation(block, row)

  header_is_good(block, plan, assets)
  prove has_record(block, plan, assets, place, :animation)
  prove plan.steps_at(assets, place + 1) <= plan.steps_at(assets, plan.order.size)
  at = plan.directory.row_at(assets, plan.order, place, :animation)

  // Its name is one of the strings, and its steps start at a record of their table or at its end.
  prove plan.strings.has(assets[plan.order[place]].name) and format_rules.links_to_string(block, at)
  prove format_rules.is_record(block, :steps, word(block, at + 4))
    or word(block, at + 4) == format_rules.end(block, :steps)

  prove every j in 0..step_count(assets, plan.order[place]) {
    format_rules.is_good_step(block, at, j)
  } by {
    step_is_good(block, plan, assets, place, j)
  }
}

proof fn step_is_good(block: [u8], plan: Plan, assets: [Asset], place: Int, j: Int) {
  require follows(block, plan, assets), 0 <= place < plan.order.size
  require 0 <= j < step_count(assets, plan.order[place])
  claim format_rules.is_good_step(
    block,
    plan.directory.row_at(assets, plan.order, place, :animation),
    j,
  )

  prove has_record(block, plan, assets, place, :animation)
    and has_step(block, plan, assets, place, j)

  target = plan.targets[plan.order[place]][j]
  prove target < assets.size
    and rules.is_target(steps_of(assets[plan.order[place]])[j], assets[target])
  asset_has_its_record(block, plan, assets, target)
  if kind_of(assets[target]) is :animation {
    prove nesting.place_of(plan.order, target) < place
    rows_rise(assets, plan.order, nesting.place_of(plan.order, target), place, :animation)
  }
}

proof fn entry_is_good(block: [u8], plan: Plan, assets: [Asset], i: Int) {
  require follows(block, plan, assets), 0 <= i < assets.size
  claim format_rules.is_good_entry(block, i)

  header_is_good(block, plan, assets)
  asset_has_its_record(block, plan, assets, i)
  prove has_entry(block, plan, assets, i) and plan.strings.has(assets[i].name)
  if i > 0 {
    prove has_entry(block, plan, assets, i - 1) and plan.strings.has(assets[i - 1].name)
    prove plan.strings.rank(assets[i - 1].name) < plan.strings.rank(assets[i].name)
  }
}
