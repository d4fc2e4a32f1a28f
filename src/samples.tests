// Short ways for tests to write assets and blocks.

import ./assets { Asset, Sound, Sprite, Step }

pub fn sprite(name: [u8], image: [u8] = "a.png") -> Asset {
  Asset { name, content: :sprite(Sprite { image, x: 1, y: 2, width: 3, height: 4 }) }
}

pub fn sound(name: [u8], file: [u8] = "a.ogg") -> Asset {
  Asset { name, content: :sound(Sound { file, volume: 80 }) }
}

pub fn animation(name: [u8], steps: [Step]) -> Asset { Asset { name, content: :animation(steps) } }

pub fn show(target: [u8]) -> Step { Step { kind: :sprite, target, hold_ms: 50 } }
pub fn start(target: [u8]) -> Step { Step { kind: :sound, target, hold_ms: 0 } }
pub fn play(target: [u8]) -> Step { Step { kind: :animation, target, hold_ms: 9 } }

pub fn words(values: [u32]) -> List<u8> {
  var bytes = List<u8>()
  for value in values { bytes.put_le32(value) }
  bytes
}
