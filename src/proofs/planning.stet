// What a Plan says about where each record goes.

part of baking

spec fn is_of_kind(assets: [Asset], asset: Int, kind: Kind) -> Bool {
  0 <= asset < assets.size and kind_of(assets[asset]) == kind
}

spec fn step_count(assets: [Asset], asset: Int) -> Int {
  if 0 <= asset < assets.size { steps_of(assets[asset]).size } else { 0 }
}

// How many of the first n assets in this order are of this kind.
spec fn rows_before(assets: [Asset], order: [Size], n: Int, kind: Kind) -> Int {
  require 0 <= n <= order.size

  order[..n].count(asset => is_of_kind(assets, asset, kind))
}

spec fn steps_before(assets: [Asset], order: [Size], n: Int) -> Int {
  require 0 <= n <= order.size

  order[..n].sum(asset => step_count(assets, asset))
}

// Where a record of this kind goes, once the first n assets in this order have been placed.
spec fn Directory.row_at(self, assets: [Asset], order: [Size], n: Int, kind: Kind) -> Int {
  require 0 <= n <= order.size

  rows = rows_before(assets, order, n, kind)
  match kind {
    :sprite => @start(:sprites) + 24 * rows
    :sound => @start(:sounds) + 12 * rows
    :animation => @start(:animations) + 12 * rows
  }
}

// Whether the tables follow each other, and have just enough room for the assets in this order.
spec fn Directory.fits(self, assets: [Asset], order: [Size]) -> Bool {
  @start(:strings) == 68
    and @start(:text) == @start(:strings) + 8 * @count(:strings)
    and @start(:sprites) == @start(:text) + 4 * @count(:text)
    and @start(:sounds) == @start(:sprites) + 24 * @count(:sprites)
    and @start(:animations) == @start(:sounds) + 12 * @count(:sounds)
    and @start(:steps) == @start(:animations) + 12 * @count(:animations)
    and @start(:index) == @start(:steps) + 12 * @count(:steps)
    and @block_size == @start(:index) + 12 * @count(:index)
    and @count(:strings) >= 0
    and @count(:text) >= 0
    and @count(:sprites) == rows_before(assets, order, order.size, :sprite)
    and @count(:sounds) == rows_before(assets, order, order.size, :sound)
    and @count(:animations) == rows_before(assets, order, order.size, :animation)
    and @count(:steps) == steps_before(assets, order, order.size)
    and @count(:index) == assets.size
    and @count(:index) == @count(:sprites) + @count(:sounds) + @count(:animations)
}

// Whether `offsets` says where the first n assets in this order go.
spec fn are_placed(
  assets: [Asset],
  order: [Size],
  directory: Directory,
  offsets: [u32],
  n: Int,
) -> Bool {
  require 0 <= n <= order.size

  offsets.size == assets.size and every place in 0..n {
    asset = order[place]
    asset < assets.size
      and offsets[asset] == directory.row_at(assets, order, place, kind_of(assets[asset]))
  }
}

spec fn Plan.is_for(self, assets: [Asset]) -> Bool {
  assets.strictly_sorted((a, b) => a.name < b.name)
    and @strings.describe(assets)
    and nesting.are_targets(assets, @targets)
    and nesting.is_inner_first(assets, @targets, @order)
    and @directory.fits(assets, @order)
    and @directory.count(:strings) == @strings.sorted.size
    and @directory.count(:text) == @strings.sorted.sum(words_of)
    and are_placed(assets, @order, @directory, @asset_offsets, @order.size)
}

// The counts were made before the order was known.
proof fn order_keeps_counts(assets: [Asset], targets: [List<Size>], order: [Size]) {
  require nesting.is_inner_first(assets, targets, order)
  claim rows_before(assets, order, order.size, :sprite) == count_of_kind(assets, :sprite)
  claim rows_before(assets, order, order.size, :sound) == count_of_kind(assets, :sound)
  claim rows_before(assets, order, order.size, :animation) == count_of_kind(assets, :animation)
  claim steps_before(assets, order, order.size) == assets.sum(asset => steps_of(asset).size)

  positions = order.map(asset => Int(asset))
  all = range_list(0, assets.size)

  prove every asset in positions { all.has(asset) } by { prove all[asset] == asset }
  same_members_permute(positions, all)
  totals_by_position(assets, assets.size)
  permutation_sum(positions, all, asset => step_count(assets, asset))
  permutation_filter(positions, all, asset => is_of_kind(assets, asset, :sprite))
  permutation_filter(positions, all, asset => is_of_kind(assets, asset, :sound))
  permutation_filter(positions, all, asset => is_of_kind(assets, asset, :animation))
}

proof fn totals_by_position(assets: [Asset], n: Int) {
  require 0 <= n <= assets.size

  spec all = range_list(0, n)
  claim every kind: Kind {
    all.count(asset => is_of_kind(assets, asset, kind)) == count_of_kind(assets[..n], kind)
  }

  claim all.sum(asset => step_count(assets, asset))
    == assets[..n].sum(asset => steps_of(asset).size)

  decreases n

  if n > 0 { totals_by_position(assets, n - 1) }
}
