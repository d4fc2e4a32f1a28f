// Why the duplicate name that's reported doesn't depend on the assets' order.

part of baking

spec fn is_duplicate(assets: [Asset], name: [u8]) -> Bool {
  assets.count(asset => asset.name == name) > 1
}

spec fn is_least_duplicate(assets: [Asset], name: [u8]) -> Bool {
  is_duplicate(assets, name)
    and every asset in assets { not (asset.name < name and is_duplicate(assets, asset.name)) }
}

proof fn first_duplicate_is_least(sorted: [Asset], i: Int) {
  require 0 < i < sorted.size, sorted[i - 1].name == sorted[i].name
  require every k in 0..sorted.size {
    every j in 0..k { not (sorted[k].name < sorted[j].name) }
  }

  require every k in 1..i { sorted[k - 1].name != sorted[k].name }
  claim is_least_duplicate(sorted, sorted[i].name)

  prove every k, asset in sorted {
    if asset.name < sorted[i].name { not is_duplicate(sorted, asset.name) }
  } by {
    if asset.name < sorted[i].name { prove k < i - 1 and asset.name < sorted[k + 1].name }
  }
}

proof fn duplicates_ignore_order(a: [Asset], b: [Asset]) {
  require is_permutation(a, b)
  claim every asset in a {
    b.has(asset) and is_least_duplicate(a, asset.name) == is_least_duplicate(b, asset.name)
  }
}
