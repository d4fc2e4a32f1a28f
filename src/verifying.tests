import ./bad_field { Problem }
import ./baking { bake }
import ./samples { animation, bad_field_in, play, show, sound, sprite, start, words }

// The tables of this block start at 68 (strings), 124 (text), 176 (sprites), 224 (sounds),
// 236 (animations), 260 (steps) and 308 (index), and it ends at 368. Its strings are a.ogg, a.png,
// bat, hero, intro, thud and walk, and walk is ahead of intro among the animations.
fn sample() -> List<u8> {
  walk = [show("hero"), start("thud")]
  intro = [show("bat"), play("walk")]
  bake([
    sprite("hero"),
    sprite("bat"),
    sound("thud"),
    animation("walk", walk),
    animation("intro", intro),
  ])
}

fn path_and_problem(block: [u8]) -> (Text, Problem)? {
  bad_field_in(block).map(bad => (bad.path(), bad.problem))
}

// What's refused in the sample, once one of its words is changed.
fn changed(at: Size, value: u32) -> (Text, Problem)? {
  var block = sample()
  block.store_le32(at, value)
  path_and_problem(block)
}

test "baked blocks are approved" {
  expect sample().size == 368
  expect verify(sample()) succeeds
  expect verify(bake([])) succeeds
}

test "a block that's cut short anywhere is refused" {
  block = sample()
  for size in 0..block.size {
    expect path_and_problem(block[..size]) == match size {
      0..=3 => ("header.magic", :truncated)
      4..=7 => ("header.version", :truncated)
      8..=11 => ("header.size", :truncated)
      else => ("header.size", :wrong_size)
    }
  }
}

test "a block that owns up to being smaller than a header is refused" {
  var block = copy sample()[..64]
  block.store_le32(8, 64)
  expect path_and_problem(block) == ("header.size", :wrong_size)
}

test "bytes after the last table are refused" {
  var block = sample() + [0, 0, 0, 0]
  expect path_and_problem(block) == ("header.size", :wrong_size)
  block.store_le32(8, 372)
  expect path_and_problem(block) == ("header.size", :left_over)
}

test "a bad header field is named" {
  expect changed(0, 0x4241_4b54) == ("header.magic", :wrong_magic)
  expect changed(4, 2) == ("header.version", :unknown_version)
  expect changed(12, 72) == ("header.strings.offset", :misplaced)
  expect changed(36, 176) == ("header.sounds.offset", :misplaced)
  expect changed(32, 3) == ("header.sounds.offset", :misplaced)
  expect changed(64, 4) == ("header.index.count", :wrong_count)
  expect changed(64, 6) == ("header.index.count", :overrun)

  // In 32-bit arithmetic, this many sprites would seem to take as much space as two do.
  expect changed(32, 0x2000_0002) == ("header.sprites.count", :overrun)
}

fn letters(four: [u8]) -> u32 { four.load_le32(0) }

test "a bad string is named" {
  expect changed(68, 128) == ("strings[0].text", :misplaced)
  expect changed(76, 124) == ("strings[1].text", :misplaced)
  expect changed(72, 0xffff_ffff) == ("strings[0].size", :overrun)
  expect changed(120, 8) == ("strings[6].size", :overrun)
  expect changed(88, 2) == ("strings[2].text", :unterminated)
  expect changed(140, letters("bats")) == ("strings[2].text", :unterminated)
  expect changed(148, letters("\0\0\0x")) == ("strings[3].text", :unterminated)
  expect changed(140, letters("b\0t\0")) == ("strings[2].text", :bad_text)
  expect changed(140, letters(['b', 0xc0, 0x80, 0])) == ("strings[2].text", :bad_text)
  expect changed(140, letters("zoo\0")) == ("strings[3].text", :out_of_order)
  expect changed(168, letters("thud")) == ("strings[6].text", :out_of_order)
  expect changed(140, letters("cat\0")) is none
}

test "text that no string owns is refused" {
  block = concat(["BAKT", words([1, 72, 68, 0, 68, 1]), words([72, 0]).repeat(5), words([0])])
  expect path_and_problem(block) == ("header.text.count", :left_over)
}

test "a bad link to a string is named" {
  expect changed(176, 86) == ("sprites[0].name", :misaligned)
  expect changed(204, 368) == ("sprites[1].image", :outside_block)
  expect changed(204, 0xffff_fffc) == ("sprites[1].image", :outside_block)
  expect changed(224, 0) == ("sounds[0].name", :wrong_target)
  expect changed(228, 72) == ("sounds[0].file", :wrong_target)   // The middle of a string.
  expect changed(228, 124) == ("sounds[0].file", :wrong_target)  // Just past the last one.
  expect changed(248, 176) == ("animations[1].name", :wrong_target)
  expect changed(228, 116) is none
}

test "each step belongs to exactly one animation" {
  expect changed(252, 260) == ("animations[1].steps", :misplaced)
  expect changed(244, 5) == ("animations[0].step_count", :overrun)
  expect changed(256, 0x4000_0002) == ("animations[1].step_count", :overrun)
  expect changed(256, 1) == ("header.steps.count", :left_over)
}

test "a step has to lead to a record of its kind" {
  expect changed(272, 3) == ("animations[0].steps[1].kind", :unknown_kind)
  expect changed(272, 0) == ("animations[0].steps[1].target", :wrong_target)
  expect changed(264, 188) == ("animations[0].steps[0].target", :wrong_target)
  expect changed(300, 260) == ("animations[1].steps[1].target", :wrong_target)
}

test "an animation that contains itself is refused" {
  expect changed(300, 248) == ("animations[1].steps[1].target", :not_earlier)

  // Here walk plays intro, which plays walk.
  var block = sample()
  block[260..268].copy_from(words([2, 248]))
  expect path_and_problem(block) == ("animations[0].steps[0].target", :not_earlier)
}

test "a bad index entry is named" {
  expect changed(308, 85) == ("index[0].name", :misaligned)
  expect changed(320, 84) == ("index[1].name", :out_of_order)
  expect changed(324, 0x100) == ("index[1].kind", :unknown_kind)
  expect changed(324, 1) == ("index[1].target", :wrong_target)
  expect changed(328, 176) == ("index[1].target", :wrong_name)
}

test "of two bad fields, the first is named" {
  var block = sample()
  block.store_le32(360, 7)
  block.store_le32(200, 7)
  expect path_and_problem(block) == ("sprites[1].name", :misaligned)
}

test "a refusal reads as a sentence" {
  expect verify("GIF89a") fails bad
    and "{bad}" == "header.magic doesn't mark this as a block of assets"
}
