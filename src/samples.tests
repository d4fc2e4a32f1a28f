// Short ways for tests to write assets and blocks.

import ./assets { Asset, Sound, Sprite }

pub fn sprite(name: [u8], image: [u8] = "a.png") -> Asset {
  Asset { name, content: :sprite(Sprite { image, x: 1, y: 2, width: 3, height: 4 }) }
}

pub fn sound(name: [u8], file: [u8] = "a.ogg") -> Asset {
  Asset { name, content: :sound(Sound { file, volume: 80 }) }
}

pub fn words(values: [u32]) -> List<u8> {
  var bytes = List<u8>()
  for value in values { bytes.put_le32(value) }
  bytes
}
