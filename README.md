# baked
Bakes a game's sprites, sounds and animations into one block that C++ reads in place, and verifies untrusted blocks before the game touches them. A block has shared strings and a sorted name index, and FORMAT.md gives its layout.

```cpp
#include <iostream>
#include "baked_assets.hpp"  // A game that only loads needs just baked_table.hpp.

int main() {
  baked::Assets assets;
  assets.add_sprite("hero", "sheet.png", 0, 0, 16, 24);
  assets.add_animation("idle", {{baked::Kind::sprite, "hero", 500}});
  auto result = assets.bake();
  if (auto* bad = std::get_if<baked::BadAssets>(&result)) {
    std::cerr << bad->message << "\n";
    return 1;
  }

  // These could as well be the bytes of a player's file.
  auto verdict = baked::verify(std::get<baked::Block>(result).bytes());
  if (auto* bad = std::get_if<baked::BadField>(&verdict)) {
    std::cerr << bad->message << "\n";  // Such as "sprites[3].image points outside the block".
    return 1;
  }

  const auto& table = std::get<baked::Table>(verdict);
  if (auto* hero = table.find<baked::Sprite>("hero")) std::cout << table.text(hero->image) << "\n";
}
```

## Building
This builds the library and cpp/demo.cpp, which bakes a file, loads one of up to 16 MiB and plays up to 100,000 steps of an animation. Put your own program in the demo's place.

    stet release baked.stet --lib c -o dist/c
    cc -O2 -c dist/c/baked_rt.c -o dist/c/rt.o
    cc -O2 -c dist/c/baked_try.c -o dist/c/try.o
    ar rs dist/c/libbaked.a dist/c/rt.o dist/c/try.o
    c++ -std=c++20 -O2 -Icpp -Idist/c cpp/demo.cpp dist/c/libbaked.a -pthread -o dist/demo
    dist/demo bake dist/sample.bin
    dist/demo play dist/sample.bin walk

The headers in cpp/ wrap `baked_bake_under`, `baked_verify`, `baked_verify_under` and `baked_escaped`, from the generated baked.h. These calls may run on any thread, and keep no state.

## Texts and numbers
Every name, file and target is copied when you give it, so it may be a literal, a string or a view, and may change or go afterward. A step copies its target when the step is made.

A floating-point number doesn't compile, as a limit or as any number of an asset or a step, so round it first. An asset's whole numbers, including a step's wait, are converted as C++ converts them to `uint32_t`. So an x of -1 is 4,294,967,295, and one of 5,000,000,000 is 705,032,704.

A limit is never converted in that way. It may have any integer type, and is refused if it's out of range. But unsigned arithmetic that has already wrapped can't be caught: if `budget` is a `uint32_t` of 1000 and `spent` one of 1001, `budget - spent` is a good limit of 4,294,967,295. So work out a limit in a signed type. Each limit is a `std::optional`, whose number reads back as an `int64_t`.

## Adding an asset again
You can build one table from several lists that share assets. A repeat is an asset with the same name, kind, fields and steps as an earlier one. Baking skips it with no message, with limits or without. It takes no room in the block, and doesn't count toward the 4 GiB.

Two assets that share a name but differ are refused, as in `two assets are named "step"`. That goes for two of one kind too, such as a sound at two volumes, since keeping the first would make the block depend on the order in which they were added. The message gives the name that sorts first among those that two kinds share, or if there's none, among those that differ within a kind.

## Limits on a player's table
A block of good form can still hurt a game, with a file such as `../../secret` or an animation that takes centuries. So give limits when you load a player's table.

```cpp
#include <filesystem>
#include <fstream>
#include <iostream>
#include <vector>
#include "baked_table.hpp"

constexpr baked::Limits mod_limits{
    .width = 4096, .height = 4096,  // The largest texture that this game loads
    .volume = 100,
    .depth = 8, .steps = 10'000, .duration = 60'000,
    .plain_files = true,
};

int main() {
  const char* path = "mods/table.bin";
  std::error_code error;
  const auto size = std::filesystem::file_size(path, error);
  if (error || size > 16 << 20) return 1;  // No limit bounds the block's own size.
  std::vector<std::byte> bytes(size);
  std::ifstream file(path, std::ios::binary);
  if (!file.read(reinterpret_cast<char*>(bytes.data()), std::ssize(bytes))) return 1;

  auto verdict = baked::verify(bytes, mod_limits);
  if (auto* bad = std::get_if<baked::BadField>(&verdict)) {
    std::cerr << bad->message << "\n";  // Such as "sounds[0].volume goes over the volume limit of 100".
    return 1;
  }

  std::cout << std::get<baked::Table>(verdict).index().size() << " assets\n";
}
```

Any limit may be left out. Each number is from 0 to 4,294,967,295, a value that equals its limit passes, and sums are exact.

| Limit | What it asks |
|-|-|
| `width`, `height` | These bound a sprite's x + width, and its y + height. |
| `volume` | This bounds a sound's volume. |
| `depth` | This bounds an animation's depth. That's 0 if it plays no other, and else one more than that of the deepest that it plays. |
| `steps` | This bounds the steps taken in playing an animation once. Each counts 1, plus all that the animation it plays takes. |
| `duration` | This bounds the milliseconds of all those steps' waits. Give `steps` too, since any number of steps can wait for 0 ms. |
| `plain_files` | Each sprite's image and sound's file has to be one or more parts joined by `/`. No part is empty, ends in a dot or a space, or has `\`, `:` or a control character (as for escaping, below). |

The whole block's form is judged first. Next, a limit that's out of range is refused, with a path such as `limits.duration` and the message `limits.duration isn't from 0 to 4294967295`. If there are several, it's the first in the table above. Then the first field that breaks a limit is refused, in the order that NOTES.md gives. The message is the path, and then `isn't a plain file name` or words such as `goes over the steps limit of 7`. With limits, `verify` may take memory, though no more than the block's size.

A table's author can give the same limits, as in `assets.bake(mod_limits)`. That refuses the same field for the same reason, but by name, as in `the volume of "step" goes over the volume limit of 79` or `step 1 of "walk" goes over the steps limit of 7`. A limit that's out of range gets the same message as in verifying. Limits aren't stored in a block, and never change its bytes.

## Names in messages
A message of `bake` writes a name like this:
- `\` becomes `\\`, and `"` becomes `\"`.
- Each byte of a control character (U+0000 to U+001F, and U+007F to U+009F), and each byte that isn't part of valid UTF-8, becomes `\x` and two lowercase hex digits.
- All else stays, including letters outside ASCII.

A `Table` gives each text exactly as it's stored. To print one in this way, pass it to `baked::escaped`, as the demo does with each name and file in its timeline.

## What the game still has to do
- Keep the bytes alive and unchanged while it uses a `Table`. So read a player's file into memory, and don't map it. A `Table` borrows them, and nothing is copied.
  - The compiler catches a temporary, const or not. `verify` doesn't take one that owns its bytes, as in `verify(load())`, and a temporary `Block` doesn't give its `bytes()`. Keep either in a variable. Any span is taken, and so is a temporary view of your own that's a `std::ranges::borrowed_range`.
  - The rest is left to the game: an owner that goes out of scope, is assigned to or is resized while its `Table` is in use, and a span that was made from a temporary, as in `verify(std::span<const std::byte>(load()))`.
  - Moving a `Block` to another leaves its bytes where they are, so a `Table` of them is good while their new owner lives. The `Block` that was moved from gives no bytes.
- Give each record to the `Table` that it came from. A table follows an offset only if it leads to one of its own records of the right kind, and for an animation, only if all the steps are whole steps of its own. Otherwise it gives an empty text (still a C string), no steps or a null target, so it never reads outside its block. But another table's offset may happen to fit, and then gives this table's record, with no sign of the mistake.
- Open files with care. `plain_files` judges only the text, so links on a disk and devices' names such as `NUL` are left to the game. So are which folder a file is looked for in, how long its name is, whether it exists and what it holds. Without that limit, a file may be `../../secret`.
- Check each rectangle against its real image, which may be smaller than `width` and `height` allow. A rectangle may also be empty. Without those limits, its edges may overflow 32 bits.
- Distrust assets' names, which no limit covers. Don't use one as a path, and escape one to print it.
- Bound the size of the file that it reads, which also bounds the number of assets. A pipe or a device has no size to ask for, so count the bytes as they come, as the demo does.
- Bound how many animations it plays at once, and how often it repeats one, since the limits are about one playing. An animation may have no steps, or last 0 ms. Without `depth` and `steps`, one may be nested a million deep or be very long, so play it with a stack of your own and only so many steps in a frame, as the demo does.

## What's proved
The proofs are about the Stet library, as long as memory doesn't run out. The C++ headers that you call it through are only tested, and that includes `find` and all other reading of a `Table`. So are speed and, apart from the last rule below, the words of every path and message.

Verifying any bytes at all:
- It always ends and never crashes, with limits or without. Without them, it needs no memory to reach its verdict.
- A block is approved exactly when it follows FORMAT.md and keeps any limits that are given.
- A refusal is for the first bad field, in the order that NOTES.md gives. Form is judged first, so limits never change the refusal of a malformed block. A refusal for a limit has the right limit and number.

In an approved block:
- Every offset that can be followed from the header is a multiple of 4, and leads to a whole record of the right kind inside the block. No two records overlap. (An empty list's offset leads to nothing, and may be the block's end.)
- No animation contains itself, directly or through others.
- The index is sorted by name, and has every asset once, under its own name.
- Playing an animation once never nests deeper, takes more steps or lasts longer than the limits that the block was approved under.

Baking any assets:
- It always ends and never crashes, with limits or without.
- Without limits, assets are baked exactly when all of these hold:
  - No two that differ have one name.
  - Their names and files are UTF-8 with no zero byte.
  - Each step names an asset of the step's kind.
  - No animation contains itself.
  - The block would be under 4 GiB, not counting repeats.
- A baked block is approved, and holds just what went in. It has each asset once, with all of its fields and its steps in order. No string is unused or stored twice.
- Reordering the assets, or repeating any of them, changes neither the bytes nor the refusal, with limits or without.
- Two assets that differ and have one name are refused ahead of any other fault, for the name that "Adding an asset again" describes. For the other faults in the list above, it's proved that baking refuses, but only tested that it reports the right fault and asset.
- Limits never change the bytes, or a refusal that baking would give without them. Assets whose block would break one are refused for the same field and reason as in verifying, with the name of the asset that has that field.
- A refusal's message is valid UTF-8 with no control character, and two different names never give the same message. They may still look alike, since invisible characters such as U+200B aren't escaped.

These rules don't cover a step whose `Kind` isn't one of the three. The C++ header refuses that itself, and hides it and its animation's later steps from the library. So two animations of one name that differ only from that step on are refused for the step, and not for the name.

The claims are in baked.stet and proved.stet, and the one about messages is in src/assets.stet. The src/*_rules.stet files define their terms.

## What's checked at run time
- `bake` still verifies each block before it returns it, though that's proved to pass.
- If the library runs out of memory, the C++ `bake` returns an error, and `escaped` gives nothing. The C++ `verify` needs none to approve a block that's given alone. If it has none to judge the limits or to name a bad field, it refuses the block with the path `memory`. What the headers allocate themselves, such as a message's `std::string`, comes from `new`, and so may throw `std::bad_alloc`. An add that throws has no effect on any later bake.
- The C++ `bake` refuses a step whose `Kind` isn't one of the three, ahead of any limit.
- The C++ `verify` checks that the block's address is aligned.
- The C++ `verify` and `bake` check that each limit is in range, so the proofs only speak of limits that are.

## What's only tested
- The text of `verify`'s refusal. Its path is compared with a plain verifier's, on every flipped bit of a sample, on every offset in each of its words, and on generated damage. Each reason has an example.
- How `bake` words a fault. Also, unless two assets that differ have one name, that the fault it reports is one that the assets have, under the right name. These are tried on examples, on generated assets and on every graph of four animations.
- The words of a refusal for a limit, in verifying and in baking. They're compared with those of a player that takes every step, on generated assets with limits at and just under their real amounts, and for verifying on every flipped bit of a sample.
- That verifying under limits asks for no more memory than the block's size. It's tried on tables of 0 to 70,000 empty animations, which need the most for each byte.
- The exact spelling of each escape, and that nothing else in a name is escaped. It's tried on every character, and on drawn names in each message. That includes the message for an unknown `Kind`, which the header puts together.
- The order of the records in a baked block, which FORMAT.md gives under "What baking chooses". It's compared with a plain model on generated assets, and two blocks are worked by hand.
- The C++ headers, including the binary search in `find`. Every bit of every number is sent through them and back, and they read thousands of damaged but approved blocks under the address and undefined-behavior sanitizers.
- That a `Table` follows just the offsets of its own records. It's tried on five tables, with every offset and count up to past the block's end, and with those that could wrap.
- Which arguments `verify` and `Block::bytes` compile with, for several kinds of owner and span.
- That each text is baked as it was when it was given. It's tried on ten ways of giving a step its target.
- That a limit is applied as given or refused, and that a floating-point number doesn't compile. Each limit is tried with eleven integer types around every power of two, set in six ways.
- That a `Block` gives just the bytes that it owns, through 10,000 random bakes, moves, swaps and drops.
- That the C++ `bake` and `verify` return, and leak nothing, whichever of the library's allocations fails.
- That an add, a bake or a move of `Assets` that throws has no effect on a later bake. It's tried on 6,000 drawn calls, with `new` set to throw at a drawn allocation.
- That the time grows in proportion to a block's size. test/cpp/scale.cpp makes five shapes of table 100 times as large, and fails if baking, or verifying with limits or without, then takes over 15 times as long for each byte. It measured these, on one core:

| Assets | Block | Bake | Verify | Verify with limits |
|-|-:|-:|-:|-:|
| 10,000 | 0.8 MB | 6 ms | 0.3 ms | 1 ms |
| 1,000,000 | 86 MB | 1.1 s | 26 ms | 80 ms |
| 1,000,000 animations, each inside the last | 72 MB | 0.9 s | 25 ms | 62 ms |
| The largest block, of 358 million steps | 4.3 GB | 14 s | 1.4 s | 2.6 s |

The last row takes 8 GB of memory, so the tests leave it out. To run it, use `sh test/scale.sh --largest`.
