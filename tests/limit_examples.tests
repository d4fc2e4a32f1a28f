// Examples of verifying and baking under limits.

import ../baked { bake, bake_under }
import ../src/assets { Step }
import ../src/limits { Limits }
import ../src/samples {
  animation, just_enough, play, rectangle, refusal, sound, sprite, the_walk, verdict_under,
  with_the_walk,
}

const largest: u32 = 4_294_967_295

test "a value that equals its limit passes" {
  expect verdict_under(the_walk(), just_enough) == "approved"

  nothing = Limits {
    width: 0,
    height: 0,
    volume: 0,
    depth: 0,
    steps: 0,
    duration: 0,
    plain_files: true,
  }

  expect verdict_under(bake([animation("rest", [])]), nothing) == "approved"
}

test "the first sprite or sound that's over a limit is named" {
  for (limits, message) in [
    (Limits { width: 31 }, "sprites[1].width goes over the width limit of 31"),
    (Limits { width: 31, height: 23 }, "sprites[0].height goes over the height limit of 23"),
    (Limits { width: 0, height: 0, volume: 0 }, "sprites[0].width goes over the width limit of 0"),
    (Limits { volume: 79, depth: 0 }, "sounds[0].volume goes over the volume limit of 79"),
  ] {
    expect verdict_under(the_walk(), limits) == message
  }
}

test "a rectangle's edge doesn't wrap at 32 bits" {
  block = bake([rectangle("far", largest, 1, 1, largest)])
  expect verdict_under(block, Limits {}) == "approved"
  expect verdict_under(block, Limits { width: largest })
    == "sprites[0].width goes over the width limit of 4294967295"
  expect verdict_under(block, Limits { height: largest })
    == "sprites[0].height goes over the height limit of 4294967295"
}

test "the whole block's form is judged before any limit" {
  var block = the_walk()
  block.store_le32(block.size - 8, 3)
  expect verdict_under(block, each(Limits { width: 0 }, Limits {}))
    == "index[4].kind isn't a kind of asset"
}

const only_plain = Limits { plain_files: true }

test "a plain file is approved, whatever its asset is named" {
  file = each("a.png", "mods/é/a b.png", ".hidden/a..b", "NUL")
  expect verdict_under(bake([sprite(`../"x`, file), sound("C:", file)]), only_plain) == "approved"
}

test "a file that isn't plain is refused" {
  file =
    each("", "a\nb", "a\u{85}b", "../a", "a/./b", "a/.. /b", "/a", "a/", "a//b", "a.", "C:a", `a\b`)

  block = bake([sprite(`../"x`, file)])
  expect verdict_under(block, Limits {}) == "approved"
  expect verdict_under(block, only_plain) == "sprites[0].image isn't a plain file name"
  expect refusal([sprite(`../"x`, file)], only_plain)
    == `the image of "../\"x" isn't a plain file name`

  // This string is a name too, which doesn't excuse it.
  expect verdict_under(bake([sound(file, file)]), only_plain)
    == "sounds[0].file isn't a plain file name"
}

test "a record's file is judged before its numbers" {
  limits = Limits { width: 0, volume: 0, plain_files: true }
  expect verdict_under(bake([sprite("a", "")]), limits)
    == "sprites[0].image isn't a plain file name"
  expect verdict_under(bake([sound("a", "")]), limits) == "sounds[0].file isn't a plain file name"
}

test "the first step that takes an animation over a limit is named" {
  for (limits, message) in [
    (Limits { steps: 7 }, "[1].steps[1].target goes over the steps limit of 7"),
    (Limits { steps: 3, depth: 0 }, "[1].steps[0].target goes over the depth limit of 0"),
    (Limits { steps: 2, depth: 0 }, "[0].steps[2].target goes over the steps limit of 2"),
    (Limits { duration: 479 }, "[1].steps[1].target goes over the duration limit of 479"),
    (Limits { duration: 480 }, "[1].steps[1].hold_ms goes over the duration limit of 480"),
    (Limits { steps: 7, duration: 479 }, "[1].steps[1].target goes over the steps limit of 7"),
  ] {
    expect verdict_under(the_walk(), limits) == "animations{message}"
  }
}

// The first of these animations has no steps, and each other plays the one before it.
fn chain(count: Size, plays: Size, hold_ms: u32) -> List<u8> {
  names = List.filled_by(count, i => "a{i.zero_pad("{count}".size)}")
  steps = names.map(name => List.filled(plays, Step { kind: :animation, target: name, hold_ms }))
  bake(List.filled_by(count, i => animation(names[i], if i == 0 { [] } else { steps[i - 1][..] })))
}

test "65 animations that each play the one before twice are judged at once" {
  block = chain(65, plays: 2, hold_ms: 0)
  expect verdict_under(block, Limits { depth: 64, duration: 0 }) == "approved"
  expect verdict_under(block, Limits { steps: largest })
    == "animations[32].steps[1].target goes over the steps limit of 4294967295"
}

test "a total that has no limit may be as large as it likes" {
  expect verdict_under(chain(200, plays: 2, hold_ms: largest), Limits { depth: 199 }) == "approved"
}

test "a duration doesn't wrap at 32 bits" {
  steps = [largest, 1].map(hold_ms => Step { kind: :sprite, target: "far", hold_ms })
  block = bake([rectangle("far", largest, 0, 1, 0), animation("long", steps)])
  expect verdict_under(block, Limits { duration: largest })
    == "animations[0].steps[1].hold_ms goes over the duration limit of 4294967295"
}

test "limits don't change a block's bytes" {
  with_the_walk(assets => { expect bake_under(assets, just_enough) == the_walk() })
}

test "baking names the asset that breaks a limit" {
  for (limits, message) in [
    (Limits { width: 31 }, `the width of "right" goes over the width limit of 31`),
    (Limits { height: 23 }, `the height of "left" goes over the height limit of 23`),
    (Limits { volume: 79, depth: 0 }, `the volume of "step" goes over the volume limit of 79`),
    (Limits { depth: 0 }, `step 0 of "walk" goes over the depth limit of 0`),
    (Limits { steps: 7 }, `step 1 of "walk" goes over the steps limit of 7`),
    (Limits { duration: 239 }, `step 2 of "stride" goes over the duration limit of 239`),
  ] {
    with_the_walk(assets => { expect refusal(assets, limits) == message })
  }

  expect refusal([sound("a\n", "/")], only_plain) == `the file of "a\x0a" isn't a plain file name`
}

test "baking blames the animation that's stored first, and not the first by name" {
  to_b = [play("b")]
  to_c = [play("c")]
  assets = [animation("a", to_b), animation("b", to_c), animation("c", [])]
  expect refusal(assets, Limits { depth: 0 }) == `step 0 of "b" goes over the depth limit of 0`
}

test "baking gives its other refusals ahead of one for a limit" {
  to_z = [play("z")]
  expect refusal([sprite("a"), animation("z", to_z)], Limits { width: 0 })
    == `step 0 of "z" makes that animation contain itself`
}
