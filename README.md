# baked
This library lets a C++ game start quickly, by reading its tables of assets straight from memory. One call bakes the assets into a single block of bytes. Another verifies a block, such as one that a player made, and either approves it or names its first bad field. The game still does its own loading and rendering.

There are three kinds of asset, and each name means one asset of any kind.
- A sprite is a rectangle of an image file.
- A sound is a file and a volume.
- An animation is a list of steps. Each step shows a sprite, starts a sound or plays another animation, and then waits.

FORMAT.md gives a block's layout. NOTES.md has the finer rules, such as which refusal comes first.

## An example
This program bakes a table to a file, and then loads that file as it would a player's. Save it as game.cpp in the project's folder.

```cpp
#include <filesystem>
#include <fstream>
#include <iostream>
#include <vector>

#include "baked_assets.hpp"  // A game that only loads can include baked_table.hpp instead.

bool fail(std::string_view message) {
  std::cerr << message << "\n";
  return false;
}

bool bake_table(const char* path) {
  baked::Assets assets;
  assets.add_sprite("hero", "sheet.png", 0, 0, 16, 24);
  assets.add_sound("step", "step.ogg", 80);
  assets.add_animation("walk", {{baked::Kind::sprite, "hero", 120}, {baked::Kind::sound, "step", 0}});

  const auto result = assets.bake();
  if (auto* bad = std::get_if<baked::BadAssets>(&result)) return fail(bad->message);
  const auto bytes = std::get<baked::Block>(result).bytes();
  std::ofstream file(path, std::ios::binary);
  file.write(reinterpret_cast<const char*>(bytes.data()), std::ssize(bytes));
  file.close();
  return file || fail("can't write the file");
}

bool load_table(const char* path, const baked::Limits& limits) {
  std::error_code error;
  const auto size = std::filesystem::file_size(path, error);
  if (error || size > 16 << 20) return fail("the file is missing or too large");
  std::vector<std::byte> bytes(size);
  std::ifstream file(path, std::ios::binary);
  if (!file.read(reinterpret_cast<char*>(bytes.data()), std::ssize(bytes))) return fail("can't read it");

  const auto verdict = baked::verify(bytes, limits);
  if (auto* bad = std::get_if<baked::BadField>(&verdict)) return fail("refused: " + bad->message);

  // The table reads `bytes` in place, so it can't outlive them.
  const auto& table = std::get<baked::Table>(verdict);
  if (auto* hero = table.find<baked::Sprite>("hero")) {
    std::cout << "hero is in " << baked::escaped(table.text(hero->image)).value_or("?") << "\n";
  }
  if (auto* walk = table.find<baked::Animation>("walk")) {
    std::cout << "walk has " << table.steps(*walk).size() << " steps\n";
  }
  return true;
}

int main() {
  baked::Limits limits{.width = 4096, .height = 4096, .volume = 100,
                       .depth = 8, .steps = 10'000, .duration = 60'000, .plain_files = true};
  if (!bake_table("dist/table.bin") || !load_table("dist/table.bin", limits)) return 1;

  // A stricter game refuses the same table.
  limits.volume = 50;
  load_table("dist/table.bin", limits);
}
```

These commands build the library, and then build and run the program. They need `stet` and a C++20 compiler.

```sh
stet release baked.stet --lib c -o dist/c
cc -O2 -c dist/c/baked_rt.c -o dist/c/rt.o
cc -O2 -c dist/c/baked_try.c -o dist/c/try.o
ar rs dist/c/libbaked.a dist/c/rt.o dist/c/try.o
c++ -std=c++20 -O2 -Icpp -Idist/c game.cpp dist/c/libbaked.a -pthread -o dist/game
dist/game
```

The program prints this:

```text
hero is in sheet.png
walk has 2 steps
refused: sounds[0].volume goes over the volume limit of 50
```

Your own game needs the three headers in cpp/ and what's built in dist/c/. The library keeps no state, so you can call it from any thread. To see an animation played, build cpp/demo.cpp as dist/demo in the same way. Then run `dist/demo bake dist/sample.bin` and `dist/demo play dist/sample.bin walk`.

## Baking a table
You can add assets in any order. Every name, file and target is copied when you give it. Numbers have to be whole, so round a floating-point number first, or it won't compile.

You can also build one table from several lists that share assets. An asset that's the same as an earlier one in every field and step is a repeat, and baking skips it with no message. Two assets that share a name but differ are refused, as in `two assets are named "step"`.

A table's author can bake under a game's limits, with `assets.bake(limits)`. That refuses the same field that the game would, but by name, as in `the volume of "step" goes over the volume limit of 50`. Limits aren't stored in the block.

## Loading a player's table
Given only a block, `verify` judges just its form. A block of good form can still hurt a game, with a file such as `../../secret` or an animation that takes centuries, so give limits too. Any limit may be left out. Each number is from 0 to 4,294,967,295, a value that equals its limit passes, and sums are exact.

| Limit | What it asks |
|-|-|
| `width`, `height` | These bound a sprite's x + width, and its y + height. |
| `volume` | This bounds a sound's volume. |
| `depth` | This bounds an animation's depth. That's 0 if it plays no other, and else one more than that of the deepest that it plays. |
| `steps` | This bounds the steps taken in playing an animation once. Each counts 1, plus all that the animation it plays takes. |
| `duration` | This bounds the milliseconds of all those steps' waits. Give `steps` too, since any number of steps can wait for 0 ms. |
| `plain_files` | Each sprite's image and sound's file has to be one or more parts joined by `/`. No part is empty, ends in a dot or a space, or has `\`, `:` or a control character. |

## What the game still has to do
- **Keep the bytes alive and unchanged while it uses a `Table`.** Read a player's file into memory, and don't map it. The compiler refuses a temporary that owns its bytes, as in `verify(load())`. It can't see an owner that goes out of scope, is assigned to or is resized, or a span that was made from a temporary.
- **Bound the size of the file that it reads,** which also bounds the number of assets. A pipe or a device has no size to ask for, so count the bytes as they come, as the demo does.
- **Bring its own checksum, if it has to notice damage.** A block has none, so a damaged one may be approved. One flipped bit can change a file's name, or make a step wait for 25 days.
- **Expect long texts.** No limit bounds a text's length, so a name or a file may be nearly as large as the block.
- **Distrust assets' names,** which no limit covers. Don't use one as a path. A `Table` gives each text exactly as it's stored, so pass it to `baked::escaped` before you print it. Two names may still look alike, since invisible characters such as U+200B aren't escaped.
- **Open files with care.** `plain_files` judges only the text, so links on a disk and devices' names such as `NUL` are left to the game. So are which folder a file is looked for in, whether it exists and what it holds. Without that limit, a file may be `../../secret`.
- **Check each rectangle against its real image,** which may be smaller than `width` and `height` allow. A rectangle may also be empty. Without those limits, its edges may overflow 32 bits.
- **Bound how many animations it plays at once, and how often it repeats one,** since the limits are about one playing. An animation may have no steps, or last 0 ms. Without `depth` and `steps`, one may be nested a million deep or be very long, so play it with a stack of your own and only so many steps in a frame, as the demo does.
- **Give each record to the `Table` that it came from.** Another table usually gives an empty text, no steps or a null target for it. But the offset may happen to fit, and then it gives its own record, with no sign of the mistake.
- **Work out a limit in a signed type.** A negative limit is refused, but if `budget` is a `uint32_t` of 1000 and `spent` is one of 1001, `budget - spent` is a good limit of 4,294,967,295. An asset's own numbers are never refused, and wrap as a `uint32_t` does.
- **Be ready for memory to run out.** A call may then refuse good input, or throw `std::bad_alloc`.

## What's proved
The proofs are about the Stet library that the C++ headers call, and they hold as long as memory doesn't run out. They don't cover what the headers check for themselves on each call, which is a block's address, a limit's range and a step's `Kind`. The claims are in baked.stet, proved.stet and src/assets.stet, and the src/*_rules.stet files define their terms.

These are proved of verifying any bytes at all:
- It always ends and never crashes, with limits or without. Without them, it needs no memory to reach its verdict.
- A block is approved exactly when it follows FORMAT.md and keeps any limits that are given.
- A refusal is for the first bad field, in the order that NOTES.md gives. Limits never change the refusal of a malformed block, and a refusal for a limit has the right limit and number.

These are proved of an approved block:
- Every offset that can be followed from the header is a multiple of 4, and leads to a whole record of the right kind inside the block. No two records overlap. (An empty list's offset leads to nothing, and may be the block's end.)
- No animation contains itself, directly or through others.
- The index is sorted by name, and has every asset once, under its own name.
- Playing an animation once never nests deeper, takes more steps or lasts longer than the limits that the block was approved under.

These are proved of baking any assets:
- It always ends and never crashes, with limits or without.
- Without limits, assets are baked unless two that differ have one name, a name or a file isn't UTF-8 or has a zero byte, a step names no asset of its kind, an animation contains itself, or the block would take 4 GiB or more. In each of those cases they're refused.
- Two assets that differ and have one name are refused ahead of any other fault, for the name that NOTES.md gives.
- A baked block is approved, and holds just what went in. It has each asset once, with all of its fields and its steps in order. No string is unused or stored twice. (Baking still verifies each block before it returns it.)
- Reordering the assets, or repeating any of them, changes neither the bytes nor the refusal, with limits or without.
- Limits never change the bytes, or a refusal that baking would give without them. Assets whose block would break one are refused for the same field and reason as in verifying, with the name of the asset that has that field.
- A refusal's message is valid UTF-8 with no control character, and two different names never give the same message.

## What's only tested
- Everything in the C++ headers is only tested. That includes `find` and all other reading of a `Table`, who owns a block's bytes, how texts and numbers are taken, and what doesn't compile.
- So are the words of every path and message, and the exact spelling of each escape.
- Unless two assets that differ have one name, it's only tested that baking reports a fault that the assets have, under the right name.
- The order of the records in a baked block, which FORMAT.md gives, is only tested.
- So is what happens when memory runs out or a call throws, and that verifying under limits takes no more memory than the block's size.
- So is speed. A test fails if the time for each byte grows too much with a block's size. It measured these times on one core:

| Assets | Block | Bake | Verify | Verify with limits |
|-|-:|-:|-:|-:|
| 10,000 | 0.8 MB | 6 ms | 0.3 ms | 1 ms |
| 1,000,000 | 86 MB | 1.1 s | 26 ms | 80 ms |
| 1,000,000 animations, each inside the last | 72 MB | 0.9 s | 25 ms | 62 ms |
| The largest block, of 358 million steps | 4.3 GB | 14 s | 1.4 s | 2.6 s |

To run the proofs and the tests, use `stet prove --thorough` and `stet test --thorough --scripts`. They leave out the last row, which takes 8 GB of memory, and `sh test/scale.sh --largest` runs it.
