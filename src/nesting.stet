// Follows the steps of animations to the assets that they name. An asset is known here by its
// position in the list of assets.

part proofs/nesting

import ./asset_rules as rules { steps_of }
import ./assets { Asset, BadAssets, StepOf }
import ./strings { Strings }

// Whether `found` has the asset that each of this one's steps names.
pub spec fn are_targets_of(assets: [Asset], asset: Asset, found: [Size]) -> Bool {
  found.size == steps_of(asset).size and every j, target in found {
    target < assets.size and rules.is_target(steps_of(asset)[j], assets[target])
  }
}

pub spec fn are_targets(assets: [Asset], targets: [List<Size>]) -> Bool {
  targets.size == assets.size
    and every i, found in targets { are_targets_of(assets, assets[i], found) }
}

// Returns, for each asset, the asset that each of its steps names.
pub fn find_targets(assets: [Asset], strings: Strings) -> List<List<Size>> fails BadAssets {
  proved require strings.describe(assets)
  claim succeeds == rules.has_good_targets(assets)
  claim if succeeds { are_targets(assets, result) }

  assets.map(asset => find_targets_of(assets, asset, strings))
}

fn find_targets_of(assets: [Asset], asset: Asset, strings: Strings) -> List<Size> fails BadAssets {
  proved require strings.describe(assets)
  claim succeeds == every step in steps_of(asset) { rules.has_target(assets, step) }
  claim if succeeds { are_targets_of(assets, asset, result) }

  var targets = List<Size>()
  for i, step in asset.steps() {
    invariant targets.size == i and every j, target in targets {
      target < assets.size and rules.is_target(steps_of(asset)[j], assets[target])
    }

    target = strings.asset_named(step.target) else fail :unknown_target(StepOf(asset, i))
    if assets[target].kind() != step.kind { fail :wrong_kind(StepOf(asset, i)) }
    targets.push(target)
  }

  targets
}

// Whether `order` has each asset once, and each animation after those that it plays.
pub spec fn is_inner_first(assets: [Asset], targets: [List<Size>], order: [Size]) -> Bool {
  order.size == assets.size
    and targets.size == assets.size
    and (every place, asset in order { asset < assets.size and place_of(order, asset) == place })
    and every asset in 0..assets.size {
      0 <= place_of(order, asset) < order.size
        and order[place_of(order, asset)] == asset
        and every target in targets[asset] {
          not is_animation(assets, target) or place_of(order, target) < place_of(order, asset)
        }
    }
}

pub spec fn place_of(order: [Size], asset: Int) -> Int {
  opaque
  order.find_where(each => each == asset) else -1
}

pub spec fn is_animation(assets: [Asset], asset: Int) -> Bool {
  0 <= asset < assets.size and assets[asset].content is :animation(_)
}

type Mark = unseen | open | placed
data Visit { asset: Size, next_step: Size = 0 }

// Returns the assets in their own order, except that an animation is moved ahead of the first one
// that plays it. If there's a cycle, this fails with the step that closes it.
pub fn inner_first(assets: [Asset], targets: [List<Size>]) -> List<Size> fails BadAssets {
  proved require assets.all_distinct(asset => asset.name), are_targets(assets, targets)
  claim fails == rules.has_cycle(assets)
  claim if succeeds { is_inner_first(assets, targets, result) }
  claim never panics
  claim terminates

  var order = List<Size>(), marks = List.filled(assets.size, Mark.unseen)

  // This is a list and not a recursion, since animations may be nested to any depth.
  var path = List<Visit>()

  // Where each asset is, in `path` while it's there, and then in `order`.
  spec var places: List<Int> = range_list(0, assets.size)
  for root in 0..assets.size {
    invariant path.is_empty() and marks.size == assets.size and places.size == assets.size

    // Between searches nothing is open, and the earlier roots are placed.
    invariant every asset, mark in marks {
      mark is not :open and (asset >= root or mark is :placed)
    }

    // What's placed comes after all that it plays.
    invariant has_placed(assets, targets, marks, places, order)

    if marks[root] is :unseen {
      spec places[root] = 0
      path.push(Visit { asset: root })
    }

    while path.pop() is some(visit) {
      invariant has_placed(assets, targets, marks, places, order)
      invariant is_path(assets, targets, marks, places, path)
      invariant has_followed(assets, targets, marks, path)
      invariant every asset in 0..root { marks[asset] is :placed }
      invariant if path.is_empty() { marks[root] is :placed } else { path[0].asset == root }
      invariant order.size <= assets.size and path.size <= assets.size
      decreases (assets.size - order.size, assets.size - path.size, steps_left(targets, path))

      Visit { asset, next_step } = visit
      target = targets[asset].get(next_step) else {
        marks[asset] = :placed
        spec places[asset] = order.size
        order.push(asset)
        proof pigeonhole_in_range(order, each => Int(each), 0, assets.size)
        continue
      }

      marks[asset] = :open
      path.push(Visit { asset, next_step: next_step + 1 })
      if assets[target].kind() is not :animation { continue }
      match marks[target] {
        :unseen => {
          spec places[target] = path.size
          path.push(Visit { asset: target })
          proof pigeonhole_in_range(path, each => Int(each.asset), 0, assets.size)
        }
        :open => {
          proof path_closes_a_cycle(assets, targets, path[places[target]..])
          fail :contains_itself(StepOf(assets[asset], next_step))
        }
        :placed => {}
      }
    }
  }

  proof order_is_complete(assets, targets, marks, places, order)
  proof ordered_assets_have_no_cycle(assets, targets, order)
  order
}
