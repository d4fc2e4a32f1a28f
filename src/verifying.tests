import ./bad_field { Problem }
import ./baking { bake }
import ./samples { animation, play, show, sound, sprite, start, words }

// The tables of this block start at 68 (strings), 124 (text), 176 (sprites), 224 (sounds),
// 236 (animations), 260 (steps) and 308 (index), and it ends at 368. Its strings are a.ogg, a.png,
// bat, hero, intro, thud and walk, and walk is ahead of intro among the animations.
fn sample() -> List<u8> {
  walk = [show("hero"), start("thud")]
  intro = [show("bat"), play("walk")]
  bake([
    sprite("hero"),
    sprite("bat"),
    sound("thud"),
    animation("walk", walk),
    animation("intro", intro),
  ])
}

type Verdict = (Text, Problem)?

fn verdict(block: [u8]) -> Verdict {
  verify(block) catch bad { return (bad.path(), bad.problem) }
  none
}

// The verdict on the sample, once one of its words is changed.
fn changed(at: Size, value: u32) -> Verdict {
  var block = sample()
  block.store_le32(at, value)
  verdict(block)
}

test "baked blocks are approved" {
  expect sample().size == 368
  expect verify(sample()) succeeds
  expect verify(bake([])) succeeds
}

test "a block that's cut short anywhere is refused" {
  block = sample()
  for size in 0..block.size {
    expect verdict(block[..size]) == match size {
      0..=3 => ("header.magic", :truncated)
      4..=7 => ("header.version", :truncated)
      8..=11 => ("header.size", :truncated)
      else => ("header.size", :wrong_size)
    }
  }
}

test "a block that owns up to being smaller than a header is refused" {
  var block = copy sample()[..64]
  block.store_le32(8, 64)
  expect verdict(block) == ("header.size", :wrong_size)
}

test "bytes after the last table are refused" {
  var block = sample() + [0, 0, 0, 0]
  expect verdict(block) == ("header.size", :wrong_size)
  block.store_le32(8, 372)
  expect verdict(block) == ("header.size", :left_over)
}

test "a bad header field is named" {
  expect changed(0, 0x4241_4b54) == ("header.magic", :wrong_magic)
  expect changed(4, 2) == ("header.version", :unknown_version)
  expect changed(12, 72) == ("header.strings.offset", :misplaced)
  expect changed(36, 176) == ("header.sounds.offset", :misplaced)
  expect changed(32, 3) == ("header.sounds.offset", :misplaced)
  expect changed(64, 4) == ("header.index.count", :wrong_count)
  expect changed(64, 6) == ("header.index.count", :overrun)

  // In 32-bit arithmetic, this many sprites would seem to take as much space as two do.
  expect changed(32, 0x2000_0002) == ("header.sprites.count", :overrun)
}

fn letters(four: [u8]) -> u32 { four.load_le32(0) }

test "a bad string is named" {
  expect changed(68, 128) == ("strings[0].text", :misplaced)
  expect changed(76, 124) == ("strings[1].text", :misplaced)
  expect changed(72, 0xffff_ffff) == ("strings[0].size", :overrun)
  expect changed(120, 8) == ("strings[6].size", :overrun)
  expect changed(88, 2) == ("strings[2].text", :unterminated)
  expect changed(140, letters("bats")) == ("strings[2].text", :unterminated)
  expect changed(148, letters("\0\0\0x")) == ("strings[3].text", :unterminated)
  expect changed(140, letters("b\0t\0")) == ("strings[2].text", :bad_text)
  expect changed(140, letters(['b', 0xc0, 0x80, 0])) == ("strings[2].text", :bad_text)
  expect changed(140, letters("zoo\0")) == ("strings[3].text", :out_of_order)
  expect changed(168, letters("thud")) == ("strings[6].text", :out_of_order)
  expect changed(140, letters("cat\0")) is none
}

test "text that no string owns is refused" {
  block = concat(["BAKT", words([1, 72, 68, 0, 68, 1]), words([72, 0]).repeat(5), words([0])])
  expect verdict(block) == ("header.text.count", :left_over)
}

test "a refusal reads as a sentence" {
  expect verify("GIF89a") fails bad
    and "{bad}" == "header.magic doesn't mark this as a block of assets"
}
