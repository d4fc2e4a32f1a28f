// Collects the strings of a block, so that each is stored once.

import ./assets { Asset, BadAssets }
import ./layout

// Each distinct string has an id. An asset's name has the asset's position as its id, and the ids
// of the other files follow those.
pub type Strings {
  ids: Map<[u8], Size>,
  asset_count: Size,
  pub readonly sorted: List<[u8]>,
  // For each id, where its string is in `sorted`.
  ranks: List<Size>,
}

// The assets' names have to be distinct.
pub fn Strings.of(assets: [Asset]) -> Strings fails BadAssets {
  var ids = Map<[u8], Size>()
  for id, asset in assets {
    if not layout.is_storable(asset.name) { fail :bad_name(asset.name.utf8_lossy()) }
    ids[asset.name] = id
  }

  for asset in assets {
    file = asset.file() else continue
    if ids.has(file) { continue }
    if not layout.is_storable(file) { fail :bad_file(asset.name.utf8_lossy()) }
    ids[file] = ids.size
  }

  texts = ids.keys()
  order = texts.sorted_indexes((a, b) => a.less(b))
  var ranks = List<Size>.filled(texts.size, 0)
  for rank, id in order { ranks[id] = rank }
  Strings { ids, asset_count: assets.size, sorted: order.map(id => texts[id]), ranks }
}

// Returns the position of the asset that has this name.
pub fn Strings.asset_named(self, name: [u8]) -> Size? {
  id = try @ids.get(name)
  if id < @asset_count { id } else { none }
}

// Where the name of the asset at this position is among the sorted strings.
pub fn Strings.rank_of_name(self, asset: Size) -> Size { @ranks[asset] }

pub fn Strings.rank_of_file(self, file: [u8]) -> Size { @ranks[@ids[file]] }
