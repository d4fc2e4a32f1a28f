// Short ways for tests to write assets and blocks, and to ask what the library makes of them.

import ../baked { bake, bake_under, verify, verify_under }
import ./assets { Asset, Sound, Sprite, Step }
import ./bad_field { BadField }
import ./limits { Limits }

pub fn sprite(name: [u8], image: [u8] = "a.png") -> Asset {
  Asset { name, content: :sprite(Sprite { image, x: 1, y: 2, width: 3, height: 4 }) }
}

pub fn rectangle(name: [u8], x: u32, y: u32, width: u32, height: u32) -> Asset {
  Asset { name, content: :sprite(Sprite { image: "hero.png", x, y, width, height }) }
}

pub fn sound(name: [u8], file: [u8] = "a.ogg") -> Asset {
  Asset { name, content: :sound(Sound { file, volume: 80 }) }
}

pub fn animation(name: [u8], steps: [Step]) -> Asset { Asset { name, content: :animation(steps) } }

pub fn show(target: [u8]) -> Step { Step { kind: :sprite, target, hold_ms: 50 } }
pub fn start(target: [u8]) -> Step { Step { kind: :sound, target, hold_ms: 0 } }
pub fn play(target: [u8]) -> Step { Step { kind: :animation, target, hold_ms: 9 } }

pub fn words(values: [u32]) -> List<u8> {
  var bytes = List<u8>()
  for value in values { bytes.put_le32(value) }
  bytes
}

// Passes a small game's assets to `use`. They borrow their steps, and so can't be returned.
pub fn with_the_walk<E>(use: fn([Asset]) fails E) {
  stride = [
    Step { kind: :sprite, target: "left", hold_ms: 120 },
    Step { kind: :sound, target: "step", hold_ms: 0 },
    Step { kind: :sprite, target: "right", hold_ms: 120 },
  ]

  walk = [
    Step { kind: :animation, target: "stride", hold_ms: 0 },
    Step { kind: :animation, target: "stride", hold_ms: 20 },
  ]

  use([
    rectangle("left", 0, 0, 16, 24),
    rectangle("right", 16, 0, 16, 24),
    sound("step", "step.ogg"),
    animation("stride", stride),
    animation("walk", walk),
  ])
}

pub fn the_walk() -> List<u8> {
  var block = List<u8>()
  with_the_walk(assets => { block = bake(assets) })
  block
}

// The walk keeps these limits, and would break any that was lower.
pub const just_enough = Limits {
  width: 32,
  height: 24,
  volume: 80,
  depth: 1,
  steps: 8,
  duration: 500,
  plain_files: true,
}

// What `verify` refuses, if anything.
pub fn bad_field_in(block: [u8]) -> BadField? {
  verify(block) catch bad { return bad }
  none
}

// The message of `verify_under`, or else "approved".
pub fn verdict_under(block: [u8], limits: Limits) -> Text {
  verify_under(block, limits) catch bad { return "{bad}" }
  "approved"
}

// The message of `bake_under`. Or else "baked", and then the limits can't have changed the bytes.
pub fn refusal(assets: [Asset], limits: Limits) -> Text {
  block = bake_under(assets, limits) catch problem { return "{problem}" }
  expect block == bake(assets)
  "baked"
}
