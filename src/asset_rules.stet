// Defines which assets can be baked. Like format_rules, it has its own numbers and calls none of
// the library's code.

import ./assets { Asset, Step }
import ./layout { Kind }

pub spec fn have_same_members(a: [Asset], b: [Asset]) -> Bool {
  (every asset in a { b.has(asset) }) and every asset in b { a.has(asset) }
}

// Leaves out each asset that's the same as an earlier one in every way.
pub spec fn without_repeats(assets: [Asset]) -> [Asset] {
  claim result.all_distinct(asset => asset) and have_same_members(result, assets)
  claim if assets.all_distinct(asset => asset) { result == assets }

  asset = assets.last() else return []
  earlier = assets[..assets.size - 1]
  if earlier.has(asset) { without_repeats(earlier) } else { without_repeats(earlier) + [asset] }
}

// Whether two assets that differ have this name.
pub spec fn is_clash(assets: [Asset], name: [u8]) -> Bool {
  any a in assets {
    any b in assets { a.name == name and b.name == name and a != b }
  }
}

pub spec fn has_clash(assets: [Asset]) -> Bool {
  any asset in assets { is_clash(assets, asset.name) }
}

pub spec fn is_clash_of_kinds(assets: [Asset], name: [u8]) -> Bool {
  any a in assets {
    any b in assets {
      a.name == name and b.name == name and kind_of(a) != kind_of(b)
    }
  }
}

// Whether this is the least name that two kinds share, or if there's none, the least that clashes.
pub spec fn is_first_clash(assets: [Asset], name: [u8]) -> Bool {
  if is_clash_of_kinds(assets, name) {
    return every asset in assets {
      not (asset.name < name and is_clash_of_kinds(assets, asset.name))
    }
  }

  is_clash(assets, name)
    and (every asset in assets { not is_clash_of_kinds(assets, asset.name) })
    and every asset in assets { not (asset.name < name and is_clash(assets, asset.name)) }
}

// This and the rules below are for assets whose repeats have been left out.
pub spec fn can_be_baked(assets: [Asset]) -> Bool {
  assets.all_distinct(asset => asset.name)
    and has_good_texts(assets)
    and has_good_targets(assets)
    and not has_cycle(assets)
    and block_size(assets) < 1 << 32
}

pub spec fn kind_of(asset: Asset) -> Kind {
  match asset.content {
    :sprite(_) => :sprite
    :sound(_) => :sound
    :animation(_) => :animation
  }
}

pub spec fn number_for(kind: Kind) -> Int {
  match kind {
    :sprite => 0
    :sound => 1
    :animation => 2
  }
}

pub spec fn steps_of(asset: Asset) -> [Step] {
  if asset.content is :animation(steps) { steps } else { [] }
}

pub spec fn file_of(asset: Asset) -> [u8]? {
  match asset.content {
    :sprite(sprite) => sprite.image
    :sound(sound) => sound.file
    :animation(_) => none
  }
}

// Whether this text is some asset's name or file.
pub spec fn uses_text(assets: [Asset], text: [u8]) -> Bool {
  any asset in assets { asset.name == text or file_of(asset) == text }
}

pub spec fn is_good_text(text: [u8]) -> Bool { is_utf8(text) and not text.has(0) }

pub spec fn has_good_texts(assets: [Asset]) -> Bool {
  every asset in assets {
    is_good_text(asset.name)
      and if file_of(asset) is some(file) { is_good_text(file) } else { true }
  }
}

pub spec fn is_target(step: Step, asset: Asset) -> Bool {
  asset.name == step.target and kind_of(asset) == step.kind
}

pub spec fn has_target(assets: [Asset], step: Step) -> Bool {
  any asset in assets { is_target(step, asset) }
}

pub spec fn has_good_targets(assets: [Asset]) -> Bool {
  every asset in assets {
    every step in steps_of(asset) { has_target(assets, step) }
  }
}

pub spec fn plays(outer: Asset, inner: Asset) -> Bool {
  any step in steps_of(outer) { step.kind is :animation and is_target(step, inner) }
}

// A list of any length, which an `any` can range over.
pub spec data Chain { animations: List<Asset> }

// Whether each of these animations plays the next, and the last plays the first.
pub spec fn is_cycle(assets: [Asset], chain: Chain) -> Bool {
  animations = chain.animations
  animations.size > 0
    and (every animation in animations { assets.has(animation) })
    and (every k in 1..animations.size { plays(animations[k - 1], animations[k]) })
    and plays(animations[animations.size - 1], animations[0])
}

pub spec fn has_cycle(assets: [Asset]) -> Bool {
  any chain: Chain { is_cycle(assets, chain) }
}

pub spec fn block_size(assets: [Asset]) -> Int {
  68 + texts_of(assets).sum(bytes_for_text) + assets.sum(bytes_for_asset)
}

// A text takes a string's record, and whole words for itself and at least one zero.
pub spec fn bytes_for_text(text: [u8]) -> Int { 8 + 4 * (text.size / 4 + 1) }

// An asset takes its record, its steps and an index entry.
pub spec fn bytes_for_asset(asset: Asset) -> Int {
  (if kind_of(asset) is :sprite { 24 } else { 12 }) + 12 * steps_of(asset).size + 12
}

// Whether `texts` has just the assets' names and files, and each of them once.
pub spec fn are_texts_of(assets: [Asset], texts: [[u8]]) -> Bool {
  texts.all_distinct(text => text)
    and (every text in texts { uses_text(assets, text) })
    and every asset in assets {
      texts.has(asset.name) and if file_of(asset) is some(file) { texts.has(file) } else { true }
    }
}

pub spec fn texts_of(assets: [Asset]) -> [[u8]] {
  claim are_texts_of(assets, result)

  asset = assets.last() else return []
  texts = with_text(texts_of(assets[..assets.size - 1]), asset.name)
  if file_of(asset) is some(file) { with_text(texts, file) } else { texts }
}

spec fn with_text(texts: [[u8]], text: [u8]) -> [[u8]] {
  if texts.has(text) { texts } else { texts + [text] }
}
