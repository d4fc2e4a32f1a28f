// Defines which assets can be baked. Like format_rules, it has its own numbers and calls none of
// the library's code.

import ./assets { Asset }

pub spec fn file_of(asset: Asset) -> [u8]? {
  match asset.content {
    :sprite(sprite) => sprite.image
    :sound(sound) => sound.file
    :animation(_) => none
  }
}

// Whether this text is some asset's name or file.
pub spec fn uses_text(assets: [Asset], text: [u8]) -> Bool {
  any asset in assets { asset.name == text or file_of(asset) == text }
}

pub spec fn is_good_text(text: [u8]) -> Bool { is_utf8(text) and not text.has(0) }

pub spec fn has_good_texts(assets: [Asset]) -> Bool {
  every asset in assets {
    is_good_text(asset.name)
      and if file_of(asset) is some(file) { is_good_text(file) } else { true }
  }
}
