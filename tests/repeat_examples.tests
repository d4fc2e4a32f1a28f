// Examples of baking assets that are added again.

import ../baked { bake, bake_under }
import ../src/assets { Asset, Sound, Sprite, Step }
import ../src/limits { Limits }
import ../src/samples {
  animation, just_enough, play, refusal, show, sound, sprite, start, the_walk, verdict_under,
  with_the_walk,
}

const no_limits = Limits {}

fn index_size(block: [u8]) -> Int { block.load_le32(64) }

test "a repeat is skipped" {
  expect the_walk().size == 392 and index_size(the_walk()) == 5
  with_the_walk(walk => {
    expect bake(walk + [sound("step", "step.ogg")]) == the_walk()
    expect bake(walk + walk + walk) == the_walk()
  })
}

test "a repeat is skipped under limits" {
  with_the_walk(walk => {
    expect bake_under(walk + walk, just_enough) == the_walk()
    expect refusal(walk + walk, Limits { volume: 79 })
      == `the volume of "step" goes over the volume limit of 79`
  })
}

test "of the names that two kinds share, the least is refused" {
  sounds = [sound("right", "step.ogg"), sound("walk", "step.ogg")]
  with_the_walk(walk => {
    expect refusal(walk + walk + sounds, no_limits) == `two assets are named "right"`
  })
}

test "a bad asset that's repeated is refused for its own fault" {
  for (step, message) in [
    (show("gone"), `step 0 of "z" names an asset that doesn't exist`),
    (play("z"), `step 0 of "z" makes that animation contain itself`),
  ] {
    steps = [step]
    expect refusal([animation("z", steps), animation("z", steps)], no_limits) == message
  }
}

test "a name in another case isn't a repeat" {
  with_the_walk(walk => {
    block = bake(walk + [sound("Step", "step.ogg")])
    expect block.size == 432 and index_size(block) == 6
  })
}

test "an asset may be added a million times" {
  once = bake([animation("idle", [])])
  expect once.size == 108 and bake(List.filled(1_000_000, animation("idle", []))) == once
}

test "a block that has a name twice is still refused" {
  var block = the_walk()
  index = Int(block.load_le32(60))
  block[index + 12..index + 24].copy_from(the_walk()[index..index + 12])
  expect verdict_under(block, no_limits).starts_with("index[1].name ")
}

test "an animation keeps steps that are alike" {
  steps = [show("p"), show("p"), show("p")]
  assets = [sprite("p"), animation("a", steps)]
  expect bake(assets[..] + assets).load_le32(56) == 3
}

// Keeping the first would give other bytes in another order.
test "assets of one name and kind are refused if they differ in any way" {
  frame = Sprite { image: "a.png", x: 1, y: 2, width: 3, height: 4 }
  steps = [show("p"), start("s")]
  other_steps: List<List<Step>> = [
    [],
    [show("p")],
    [start("s"), show("p")],
    [show("p"), start("s"), start("s")],
    [show("p"), start("t")],
    [show("p"), Step { ..start("s"), hold_ms: 1 }],
    [show("p"), Step { ..start("s"), kind: :sprite }],
  ]

  var pairs = other_steps.map(other => (animation("a", steps), animation("a", other)))
  for other in [
    Sprite { ..frame, image: "b.png" },
    Sprite { ..frame, x: 0 },
    Sprite { ..frame, y: 0 },
    Sprite { ..frame, width: 0 },
    Sprite { ..frame, height: 0 },
  ] {
    pairs.push((sprite("a"), Asset { name: "a", content: :sprite(other) }))
  }

  for other in [Sound { file: "b.ogg", volume: 80 }, Sound { file: "a.ogg", volume: 79 }] {
    pairs.push((sound("a"), Asset { name: "a", content: :sound(other) }))
  }

  targets = [sprite("p"), sound("s"), sound("t")]
  for (a, b) in pairs {
    for twins in [[a, a, b], [a, b, a], [b, a, a]] {
      expect refusal(targets[..] + twins, no_limits) == `two assets are named "a"`
    }
  }
}

test "a name that two kinds share is refused first, and then one that differs within a kind" {
  repeated = [sound("a"), sound("a")]
  misnamed = [sound("\0")]
  differing = [sound("c"), sound("c", "x"), sound("b"), sound("b", "x")]
  mixed = [sound("d"), sound("d", "x"), sprite("d")]
  expect bake(repeated[..] + misnamed + differing + mixed) fails :duplicate_name("d")
  expect bake(repeated[..] + misnamed + differing) fails :duplicate_name("b")
  expect bake(repeated[..] + misnamed) fails :bad_name("\0")
}
