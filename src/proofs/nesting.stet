// What the search in `inner_first` keeps true, and why it finds just the cycles.

part of nesting

// `order` has just the placed assets, and each comes after the animations that it plays.
spec fn has_placed(
  assets: [Asset],
  targets: [List<Size>],
  marks: [Mark],
  places: [Int],
  order: [Size],
) -> Bool {
  require targets.size == assets.size, marks.size == assets.size, places.size == assets.size

  (every place, asset in order {
    asset < assets.size and marks[asset] is :placed and places[asset] == place
  })
    and every asset in 0..assets.size {
      if marks[asset] is :placed {
        0 <= places[asset] < order.size
          and order[places[asset]] == asset
          and every target in targets[asset] {
            if is_animation(assets, target) {
              marks[target] is :placed and places[target] < places[asset]
            }
          }
      }
    }
}

// `path` has each open asset once, and each of those is waiting for the next. Its last may be one
// that's about to be opened.
spec fn is_path(
  assets: [Asset],
  targets: [List<Size>],
  marks: [Mark],
  places: [Int],
  path: [Visit],
) -> Bool {
  require targets.size == assets.size, marks.size == assets.size, places.size == assets.size

  (every depth, visit in path {
    visit.asset < assets.size
      and places[visit.asset] == depth
      and visit.next_step <= targets[visit.asset].size
      and marks[visit.asset] == if visit.next_step == 0 { Mark.unseen } else { Mark.open }
  })
    and (every depth in 1..path.size {
      waits_for(assets, targets, path[depth - 1], path[depth].asset)
    })
    and every asset in 0..assets.size {
      if marks[asset] is :open {
        0 <= places[asset] < path.size and path[places[asset]].asset == asset
      }
    }
}

// Whether the step that this visit took last plays that animation.
spec fn waits_for(assets: [Asset], targets: [List<Size>], visit: Visit, inner: Int) -> Bool {
  visit.asset < targets.size
    and 0 < visit.next_step <= targets[visit.asset].size
    and targets[visit.asset][visit.next_step - 1] == inner
    and is_animation(assets, inner)
}

// Each animation that a step so far has played is placed, or else is next on the path.
spec fn has_followed(assets: [Asset], targets: [List<Size>], marks: [Mark], path: [Visit]) -> Bool {
  require targets.size == assets.size, marks.size == assets.size

  every depth, visit in path {
    visit.asset < assets.size and every j, target in targets[visit.asset] {
      if j < visit.next_step and is_animation(assets, target) {
        marks[target] is :placed or (depth + 1 < path.size and j == visit.next_step - 1)
      }
    }
  }
}

spec fn steps_left(targets: [List<Size>], path: [Visit]) -> Int {
  visit = path.last() else return 0
  if visit.asset < targets.size { max(targets[visit.asset].size - visit.next_step, 0) } else { 0 }
}

proof fn path_closes_a_cycle(assets: [Asset], targets: [List<Size>], path: [Visit]) {
  require are_targets(assets, targets), path.size > 0
  require every visit in path { visit.asset < assets.size }
  require every depth in 1..path.size {
    waits_for(assets, targets, path[depth - 1], path[depth].asset)
  }

  require waits_for(assets, targets, path[path.size - 1], path[0].asset)
  claim rules.has_cycle(assets)

  animations = path.map(visit => assets[visit.asset])
  prove rules.is_cycle(assets, rules.Chain { animations })
}

proof fn order_is_complete(
  assets: [Asset],
  targets: [List<Size>],
  marks: [Mark],
  places: [Int],
  order: [Size],
) {
  require targets.size == assets.size, marks.size == assets.size, places.size == assets.size
  require has_placed(assets, targets, marks, places, order), every mark in marks { mark is :placed }
  claim is_inner_first(assets, targets, order)

  pigeonhole_in_range(order, each => Int(each), 0, assets.size)
  pigeonhole_in_range(places, place => place, 0, order.size)
}

// Going round a cycle would lead to an earlier and earlier place.
proof fn ordered_assets_have_no_cycle(assets: [Asset], targets: [List<Size>], order: [Size]) {
  require assets.all_distinct(asset => asset.name)
  require are_targets(assets, targets), is_inner_first(assets, targets, order)
  claim not rules.has_cycle(assets)

  prove every chain: rules.Chain { not rules.is_cycle(assets, chain) } by {
    animations = chain.animations
    prove every k in 0..animations.size {
      place_by_name(assets, order, animations[k]) <= place_by_name(assets, order, animations[0])
    } by {
      if k > 0 {
        inner_is_earlier(assets, targets, order, animations[k - 1], animations[k])
      }
    }

    // The step that closes the cycle would put its first animation before itself.
    inner_is_earlier(assets, targets, order, animations[animations.size - 1], animations[0])
  }
}

spec fn place_by_name(assets: [Asset], order: [Size], asset: Asset) -> Int {
  opaque
  place_of(order, assets.find_where(each => each.name == asset.name) else -1)
}

proof fn inner_is_earlier(
  assets: [Asset],
  targets: [List<Size>],
  order: [Size],
  outer: Asset,
  inner: Asset,
) {
  require assets.all_distinct(asset => asset.name)
  require are_targets(assets, targets), is_inner_first(assets, targets, order)
  require assets.has(outer), rules.plays(outer, inner)
  claim place_by_name(assets, order, inner) < place_by_name(assets, order, outer)
}
