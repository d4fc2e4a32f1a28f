// Follows the steps of animations to the assets that they name. An asset is known here by its
// position in the list of assets.

import ./assets { Asset, BadAssets, StepOf }
import ./strings { Strings }

// Returns, for each asset, the asset that each of its steps names.
pub fn find_targets(assets: [Asset], strings: Strings) -> List<List<Size>> fails BadAssets {
  assets.map(asset => {
    var targets = List<Size>()
    for i, step in asset.steps() {
      target = strings.asset_named(step.target) else fail BadAssets.unknown_target(StepOf(asset, i))
      if assets[target].kind() != step.kind { fail BadAssets.wrong_kind(StepOf(asset, i)) }
      targets.push(target)
    }

    targets
  })
}

type Mark = unseen | open | placed
data Visit { asset: Size, next_step: Size = 0 }

// Returns the assets in their own order, except that an animation is moved ahead of the first one
// that plays it. If there's a cycle, this fails with the step that closes it.
pub fn inner_first(assets: [Asset], targets: [List<Size>]) -> List<Size> fails BadAssets {
  var order = List<Size>(), marks = List.filled(assets.size, Mark.unseen)

  // This is a list and not a recursion, since animations may be nested to any depth.
  var path = List<Visit>()
  for root in 0..assets.size {
    if marks[root] is :unseen { path.push(Visit { asset: root }) }
    while path.pop() is some(visit) {
      Visit { asset, next_step } = visit
      target = targets[asset].get(next_step) else {
        marks[asset] = :placed
        order.push(asset)
        continue
      }

      marks[asset] = :open
      path.push(Visit { asset, next_step: next_step + 1 })
      if assets[target].kind() is not :animation { continue }
      match marks[target] {
        :unseen => path.push(Visit { asset: target })
        :open => fail :contains_itself(StepOf(assets[asset], next_step))
        :placed => {}
      }
    }
  }

  order
}
