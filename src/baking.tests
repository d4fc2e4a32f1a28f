import ./assets { StepOf }
import ./samples { animation, play, show, sound, sprite, start, words }

test "no assets bake to just a header" {
  expect bake([]) == concat(["BAKT", words([1, 68]), words([68, 0]).repeat(7)])
}

test "a block of sprites and sounds, worked by hand" {
  expect bake([sprite("hero"), sound("hit", "x"), sprite("bat")]) == concat([
    "BAKT",
    words([1, 232]),
    words([68, 5, 108, 7, 136, 2, 184, 1, 196, 0, 196, 0, 196, 3]),
    words([108, 5, 116, 3, 120, 4, 128, 3, 132, 1]),  // strings
    "a.png\0\0\0bat\0hero\0\0\0\0hit\0x\0\0\0",
    words([76, 68, 1, 2, 3, 4, 84, 68, 1, 2, 3, 4]),  // sprites
    words([92, 100, 80]),                             // sounds
    words([76, 0, 136, 84, 0, 160, 92, 1, 184]),      // index
  ])
}

test "a block with animations, worked by hand" {
  outer = [play("b"), start("s")]
  inner = [show("p")]
  block = bake([animation("a", outer), sound("s", "s"), animation("b", inner), sprite("p", "p")])
  expect block == concat([
    "BAKT",
    words([1, 260]),
    words([68, 4, 100, 4, 116, 1, 140, 1, 152, 2, 176, 3, 212, 4]),
    words([100, 1, 104, 1, 108, 1, 112, 1]),  // strings
    "a\0\0\0b\0\0\0p\0\0\0s\0\0\0",
    words([84, 84, 1, 2, 3, 4]),                              // sprites
    words([92, 92, 80]),                                      // sounds
    words([76, 176, 1, 68, 188, 2]),                          // animations, with b ahead of a
    words([0, 116, 50, 2, 152, 9, 1, 140, 0]),                // steps
    words([68, 2, 164, 76, 2, 152, 84, 0, 116, 92, 1, 140]),  // index
  ])
}

test "a step has to name an asset of its kind" {
  second_step = StepOf { animation: "walk", step: 1 }
  for (target, expected) in [
    ("nothing", BadAssets.unknown_target(second_step)),
    ("a.png", :unknown_target(second_step)),
    ("thud", :wrong_kind(second_step)),
    ("walk", :wrong_kind(second_step)),
  ] {
    steps = [show("hero"), show(target)]
    expect bake([sprite("hero"), sound("thud"), animation("walk", steps)]) fails problem
      and problem == expected
  }
}

test "an animation can't contain itself" {
  to_a = [play("a")]
  to_b = [play("b")]
  to_c = [play("c")]
  expect bake([animation("a", to_a)]) fails :contains_itself(StepOf { animation: "a", step: 0 })

  // The one that's named is on the cycle, and not just on the way to it.
  expect bake([
    animation("a", to_b),
    animation("b", to_c),
    animation("c", to_b),
  ]) fails :contains_itself(StepOf { animation: "c", step: 0 })
}

test "reaching an animation by two ways isn't a cycle" {
  both = [play("b"), play("c"), play("b")]
  last = [play("d")]
  expect bake([
    animation("a", both),
    animation("b", last),
    animation("c", last),
    animation("d", []),
  ]) succeeds
}

test "a string is stored once, even if it's both a name and a file" {
  block = bake([sprite("moon", "moon"), sprite("sun", "moon"), sound("hum", "sun")])
  expect block.find_all_bytes("moon").size == 1 and block.find_all_bytes("sun").size == 1
}

test "a name can only mean one asset" {
  expect bake([sprite("a"), sound("b"), sound("a")]) fails :duplicate_name("a")
  expect bake([sprite("a"), sprite("a", "b.png")]) fails :duplicate_name("a")
  expect bake([sprite("a"), sprite("a")]) == bake([sprite("a")])
  expect bake([sprite("a"), sprite("A"), sprite("")]) succeeds
}

test "names and files have to be UTF-8 with no zero byte" {
  expect bake([sprite("a\0b")]) fails :bad_name("a\0b")
  expect bake([sprite(['a', 0xff])]) fails :bad_name(['a', 0xff])
  expect bake([sprite("a", "a.png\0.exe")]) fails :bad_file("a")
  expect bake([sound("a", [0xc3])]) fails :bad_file("a")
  expect bake([sound("héros", "音.ogg")]) succeeds
}

test "a block may take up to 4 GiB less one word" {
  words_that_fit = ((1 << 32) - 4 - 68) / 4
  expect Directory.of([0, words_that_fit, 0, 0, 0, 0, 0]).block_size == 0xffff_fffc
  expect Directory.of([0, words_that_fit + 1, 0, 0, 0, 0, 0]) fails :too_large
  expect Directory.of([0, words_that_fit - 2, 0, 0, 0, 0, 1]) fails :too_large
  expect Directory.of([0, 0, Int.max_value(), 0, 0, 0, 0]) fails :too_large
}
