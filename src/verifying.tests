import ./bad_field { Problem }
import ./baking { bake }
import ./samples { animation, play, show, sound, sprite, start }

// The tables of this block start at 68 (strings), 124 (text), 176 (sprites), 224 (sounds),
// 236 (animations), 260 (steps) and 308 (index), and it ends at 368. Its strings are a.ogg, a.png,
// bat, hero, intro, thud and walk, and walk is ahead of intro among the animations.
fn sample() -> List<u8> {
  walk = [show("hero"), start("thud")]
  intro = [show("bat"), play("walk")]
  bake([
    sprite("hero"),
    sprite("bat"),
    sound("thud"),
    animation("walk", walk),
    animation("intro", intro),
  ])
}

type Verdict = (Text, Problem)?

fn verdict(block: [u8]) -> Verdict {
  verify(block) catch bad { return (bad.path(), bad.problem) }
  none
}

// The verdict on the sample, once one of its words is changed.
fn changed(at: Size, value: u32) -> Verdict {
  var block = sample()
  block.store_le32(at, value)
  verdict(block)
}

test "baked blocks are approved" {
  expect sample().size == 368
  expect verify(sample()) succeeds
  expect verify(bake([])) succeeds
}

test "a block that's cut short anywhere is refused" {
  block = sample()
  for size in 0..block.size {
    expect verdict(block[..size]) == match size {
      0..=3 => ("header.magic", :truncated)
      4..=7 => ("header.version", :truncated)
      8..=11 => ("header.size", :truncated)
      else => ("header.size", :wrong_size)
    }
  }
}

test "a block that owns up to being smaller than a header is refused" {
  var block = copy sample()[..64]
  block.store_le32(8, 64)
  expect verdict(block) == ("header.size", :wrong_size)
}

test "bytes after the last table are refused" {
  var block = sample() + [0, 0, 0, 0]
  expect verdict(block) == ("header.size", :wrong_size)
  block.store_le32(8, 372)
  expect verdict(block) == ("header.size", :left_over)
}

test "a bad header field is named" {
  expect changed(0, 0x4241_4b54) == ("header.magic", :wrong_magic)
  expect changed(4, 2) == ("header.version", :unknown_version)
  expect changed(12, 72) == ("header.strings.offset", :misplaced)
  expect changed(36, 176) == ("header.sounds.offset", :misplaced)
  expect changed(32, 3) == ("header.sounds.offset", :misplaced)
  expect changed(64, 4) == ("header.index.count", :wrong_count)
  expect changed(64, 6) == ("header.index.count", :overrun)

  // In 32-bit arithmetic, this many sprites would seem to take as much space as two do.
  expect changed(32, 0x2000_0002) == ("header.sprites.count", :overrun)
}

test "a refusal reads as a sentence" {
  expect verify("GIF89a") fails bad
    and "{bad}" == "header.magic doesn't mark this as a block of assets"
}
