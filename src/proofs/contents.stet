// Why a block that follows its plan holds just the assets that went in.

part of baking

proof fn followed_plan_holds_assets(block: [u8], plan: Plan, assets: [Asset]) {
  require follows(block, plan, assets)
  claim content_rules.holds_just(block, assets)

  prove every i, asset in assets { content_rules.is_entry_for(block, i, asset) } by {
    entry_is_for_its_asset(block, plan, assets, i)
  }

  prove every rank in 0..plan.strings.sorted.size {
    rules.uses_text(assets, text_of(block, format_rules.row(block, :strings, rank)))
  }
}

proof fn entry_is_for_its_asset(block: [u8], plan: Plan, assets: [Asset], i: Int) {
  require follows(block, plan, assets), 0 <= i < assets.size
  claim content_rules.is_entry_for(block, i, assets[i])

  header_is_good(block, plan, assets)
  asset_has_its_record(block, plan, assets, i)
  prove has_entry(block, plan, assets, i)
  string_has_its_text(block, plan, assets, plan.strings.rank(assets[i].name))
  if file_of(assets[i]) is some(file) {
    string_has_its_text(block, plan, assets, plan.strings.rank(file))
  }

  place = nesting.place_of(plan.order, i)
  prove every j, step in steps_of(assets[i]) {
    content_rules.is_step_for(block, plan.steps_at(assets, place) + 12 * j, step)
  } by {
    step_is_for_its_target(block, plan, assets, place, j)
  }
}

proof fn step_is_for_its_target(block: [u8], plan: Plan, assets: [Asset], place: Int, j: Int) {
  require follows(block, plan, assets), 0 <= place < plan.order.size
  require 0 <= j < step_count(assets, plan.order[place])

  spec step = steps_of(assets[plan.order[place]])[j]
  claim content_rules.is_step_for(block, plan.steps_at(assets, place) + 12 * j, step)

  prove has_step(block, plan, assets, place, j)
  target = plan.targets[plan.order[place]][j]
  prove target < assets.size and rules.is_target(step, assets[target])
  asset_has_its_record(block, plan, assets, target)
  string_has_its_text(block, plan, assets, plan.strings.rank(step.target))
}

proof fn contents_ignore_order(block: [u8], a: [Asset], b: [Asset]) {
  require is_permutation(a, b), content_rules.holds_just(block, a)
  claim content_rules.holds_just(block, b)

  permutation_has_same_items(a, b)
}
