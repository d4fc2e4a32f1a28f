// Collects the strings of a block, so that each is stored once.

import ./asset_rules as rules
import ./assets { Asset, BadAssets }
import ./layout

// Each distinct string has an id. An asset's name has the asset's position as its id, and the ids
// of the other files follow those.
pub type Strings {
  ids: Map<[u8], Size>,
  asset_count: Size,
  pub readonly sorted: List<[u8]>,
  // For each id, where its string is in `sorted`.
  ranks: List<Size>,
}

// Whether `sorted` has just these assets' names and files, and each can be found there.
pub spec fn Strings.describe(self, assets: [Asset]) -> Bool {
  @asset_count == assets.size
    and @sorted.size <= 2 * assets.size
    and @sorted.strictly_sorted((a, b) => a.less(b))
    and (every text in @sorted { rules.uses_text(assets, text) and rules.is_good_text(text) })
    and (every i, asset in assets { @ids.get(asset.name) == i and @has(asset.name) })
    and (every asset in assets {
      if rules.file_of(asset) is some(file) { @has(file) }
    })
    and (every text, id in @ids { id >= assets.size or assets[id].name == text })
}

// Where a text is among the sorted strings, or -1.
pub spec fn Strings.rank(self, text: [u8]) -> Int {
  id = @ids.get(text) else return -1
  if id < @ranks.size { @ranks[id] } else { -1 }
}

pub spec fn Strings.has(self, text: [u8]) -> Bool {
  0 <= @rank(text) < @sorted.size and @sorted[@rank(text)] == text
}

pub fn Strings.of(assets: [Asset]) -> Strings fails BadAssets {
  proved require assets.all_distinct(asset => asset.name), assets.size <= layout.max_asset_count
  claim succeeds == rules.has_good_texts(assets)
  claim if succeeds { result.describe(assets) }
  claim never panics
  claim terminates

  var ids = Map<[u8], Size>()
  for id, asset in assets {
    invariant ids.size == id
    invariant every k, entry in ids.entry_list() {
      entry.key == assets[k].name and entry.value == k
    }

    invariant every k in 0..id { rules.is_good_text(assets[k].name) }

    if not layout.is_storable(asset.name) { fail :bad_name(asset.name) }
    ids[asset.name] = id
  }

  for i, asset in assets {
    invariant assets.size <= ids.size <= assets.size + i
    invariant every k, entry in ids.entry_list() {
      entry.value == k and rules.uses_text(assets, entry.key) and rules.is_good_text(entry.key)
    }

    invariant every k in 0..assets.size { ids.entry_list()[k].key == assets[k].name }
    invariant every k in 0..i {
      if rules.file_of(assets[k]) is some(file) { ids.has(file) and rules.is_good_text(file) }
    }

    file = asset.file() else continue
    if ids.has(file) { continue }
    if not layout.is_storable(file) { fail :bad_file(asset.name) }
    ids[file] = ids.size
  }

  texts = ids.keys()
  order = texts.sorted_indexes((a, b) => a.less(b))
  var ranks = List<Size>.filled(texts.size, 0)
  for rank, id in order {
    invariant ranks.size == texts.size and every k in 0..rank { ranks[order[k]] == k }

    ranks[id] = rank
  }

  prove every id in 0..texts.size { ranks[id] < order.size and order[ranks[id]] == id }
  Strings { ids, asset_count: assets.size, sorted: order.map(id => texts[id]), ranks }
}

// Returns the position of the asset that has this name.
pub fn Strings.asset_named(self, name: [u8]) -> Size? {
  id = try @ids.get(name)
  if id < @asset_count { id } else { none }
}

// Where the name of the asset at this position is among the sorted strings.
pub fn Strings.rank_of_name(self, asset: Size) -> Size { @ranks[asset] }

pub fn Strings.rank_of_file(self, file: [u8]) -> Size { @ranks[@ids[file]] }
