import ./samples { sound, sprite, words }

test "no assets bake to just a header" {
  expect bake([]) == concat(["BAKT", words([1, 68]), words([68, 0]).repeat(7)])
}

test "a block of sprites and sounds, worked by hand" {
  expect bake([sprite("hero"), sound("hit", "x"), sprite("bat")]) == concat([
    "BAKT",
    words([1, 232]),
    words([68, 5, 108, 7, 136, 2, 184, 1, 196, 0, 196, 0, 196, 3]),
    words([108, 5, 116, 3, 120, 4, 128, 3, 132, 1]),  // strings
    "a.png\0\0\0bat\0hero\0\0\0\0hit\0x\0\0\0",
    words([76, 68, 1, 2, 3, 4, 84, 68, 1, 2, 3, 4]),  // sprites
    words([92, 100, 80]),                             // sounds
    words([76, 0, 136, 84, 0, 160, 92, 1, 184]),      // index
  ])
}

test "a string is stored once, even if it's both a name and a file" {
  block = bake([sprite("moon", "moon"), sprite("sun", "moon"), sound("hum", "sun")])
  expect block.find_all_bytes("moon").size == 1 and block.find_all_bytes("sun").size == 1
}

test "a name can only be used once" {
  expect bake([sprite("a"), sound("b"), sound("a")]) fails :duplicate_name("a")
  expect bake([sprite("a"), sprite("a")]) fails :duplicate_name("a")
  expect bake([sprite("a"), sprite("A"), sprite("")]) succeeds
}

test "names and files have to be UTF-8 with no zero byte" {
  expect bake([sprite("a\0b")]) fails :bad_name("a\0b")
  expect bake([sprite(['a', 0xff])]) fails :bad_name("a\u{fffd}")
  expect bake([sprite("a", "a.png\0.exe")]) fails :bad_file("a")
  expect bake([sound("a", [0xc3])]) fails :bad_file("a")
  expect bake([sound("héros", "音.ogg")]) succeeds
}

test "a block may take up to 4 GiB less one word" {
  words_that_fit = ((1 << 32) - 4 - 68) / 4
  expect Directory.of([0, words_that_fit, 0, 0, 0, 0, 0]).block_size == 0xffff_fffc
  expect Directory.of([0, words_that_fit + 1, 0, 0, 0, 0, 0]) fails :too_large
  expect Directory.of([0, words_that_fit - 2, 0, 0, 0, 0, 1]) fails :too_large
  expect Directory.of([0, 0, Int.max_value(), 0, 0, 0, 0]) fails :too_large
}
