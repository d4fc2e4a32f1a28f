# Reviews
The ticket "Stop five slips from giving a wrong table or a crash" settled points 1 and 6 of the first review, and points 1, 2, 4 and 6 of the second. The others stay as they are.

## 2027-01-07, of 19a80ba
**No bug was found.** All of this used the C++ headers. The library was built as README.md says, except for the largest block, which used test/hosts.sh's build.

### What was tried
- 100,000 random tables, against a model written afresh from FORMAT.md, README.md and NOTES.md, under the address and undefined-behavior sanitizers. They had repeats, clashes, cycles, odd and invalid text, numbers up to 2^32 - 1, and limits. Every block's bytes matched, and so did each refusal for a clash or a limit. Every other refusal named a fault that the table had.
- About 79,000 good blocks that `bake` wouldn't write, with records in other orders and unused strings, and four damaged copies of each. The good ones got the model's verdict under limits, and `find` reached every asset of every approved block.
- Calls from a fiber, a thread with a 16 KB stack, before and after `main`, and from eight threads that share one `Assets`. Also moved `Assets`, empty texts and blocks, and baking under a real cap on memory.
- A million repeats, a million clashes, a cycle of a million, names chosen to slow a sort or a hash, and 20 million characters to escape. Each took under a second. Also 200 animations that each play the last twice, the largest block and one byte more, and a good header followed by 4 GiB.

### For the owner to decide
Each of these was seen, and could hurt a user. None counts as a bug, since each is documented or is the caller's mistake.

1. **A step whose target is a temporary string silently bakes the wrong animation.** `NamedStep` only borrows its target, and README.md doesn't say so. With `steps.push_back({Kind::sprite, "frame" + std::to_string(i), 100})` for i from 0 to 2, and then `add_animation("walk", steps)`, the block is baked and approved, and shows `frame2` three times. gcc's `-Wall -Wextra` says nothing, and the address sanitizer reports a use after scope. The same expression is safe in `add_sprite`, and `verify` refuses a temporary at compile time. Should a step own its target, or refuse a temporary?
2. **`plain_files` passes some files that aren't safe to open.** It passes `NUL`, `COM1` and `sfx/CON.ogg`, which README.md leaves to the game. It also passes `.git/config`, `~/.ssh/id_rsa`, `-rf` and `．．／secret` in full-width characters, which matter to a game that expands a path, hands it to a tool or normalizes it. Should it be stricter?
3. **No limit bounds a text's length, or how much happens at one instant.** Under README.md's `mod_limits`, one animation may start 10,000 sounds in 0 ms. A 1 MB block that keeps those limits, with a sound whose file is 1 MB long, makes `demo play` print 10 GB. The demo gives no limits, and on another 1 MB block it had printed under 2% of the timeline after a minute. Should there be a limit on length?
4. **Escaping leaves invisible characters as they are,** such as U+202E (right-to-left override), U+2028 (line separator) and U+200B (zero-width space). So a player's name can reorder a line that shows it, and two names can look alike on a screen, though their bytes differ as rule 9 asks. Should those be escaped?
5. **A `Table` is only as safe as its bytes,** as README.md warns. `verify(std::span<const std::byte>(load()))` compiles, and `find` then reads freed memory. A mapped file that's changed after approval crashes `find`. Also as it warns, an empty rectangle and an asset named `../../x` pass every limit.
6. **Two sounds named `step`, at volumes 80 and 70, are refused,** where the ticket would keep the first. That's the open question in NOTES.md. Keeping the first would break SPEC.md's rule about order, so refusing looks right.

## 2027-01-07, second review, of f89b89c
**No bug was found.** This looked where the review above didn't, with the library built as README.md says. The six points above are still open.

### What was tried
- Stray reads by the library's own code, which the sanitizers don't instrument. Blocks and texts were put right against unreadable pages, with 30 kinds of good and bad character at every place in texts of up to 270 bytes. Verifying, baking, `escaped` and `plain_files` agreed with a model, and so did verifying on every sequence of three bytes. Five million cut or damaged blocks caused no stray read. A smaller run passed under valgrind.
- 500,000 random tables with no repeat, with limits and without, against the library as it was before the last ticket (abe9782). The bytes and messages were the same, and stayed so when the assets were repeated and shuffled.
- A name or a file of 2 GiB and of almost 4 GiB, which puts every asset past offset 2^31. Both were baked and read back, and one of over 4 GiB was refused.
- Thirty shapes of table, for time and memory, such as animations of 1 to 40,000 steps, names with a shared prefix of 100 KB, and 3,000 animations that each play all the earlier ones. None took over 5 s. A `Block` keeps some of baking's working memory, and held 2.3 times its size in the worst large case.
- README.md's first example under 15 sets of compiler flags, including no exceptions, link-time optimization and static linking, and its second under one. `-fpack-struct=4` is refused at compile time. Also two copies of the library in one process, a `Block` that outlives its plugin or its thread, and `new` throwing at each allocation of `add_animation`, `bake` and `verify`.
- The demo piped into itself, and given a link, a folder, a full disk, a doubled file and every cut of a file.

### For the owner to decide
Each of these was seen. None counts as a bug, since each is the caller's mistake or could fairly have been wanted.

1. **A limit that's out of range silently becomes another, and a negative one allows almost anything.** With `int budget = 1000, spent = 1001`, `{.duration = budget - spent}` passes an animation of 46 days. `{.duration = 5'000'000'000}` is a limit of 705032704, and `{.steps = 1ull << 32}` is one of 0. README.md gives the range, but gcc says nothing, even with `-Wall -Wextra -Wconversion -Wsign-conversion`. Those last two flags do catch `add_sound("s", "s.ogg", 0.8)`, which bakes a volume of 0. Should `Limits` refuse such numbers?
2. **A record given to the wrong `Table` reads the wrong text, or outside the block.** A game with its own table and a player's has two. `base.text(mod.find<Sprite>("hero")->image)` gave `tree.png` for `mod.png`, and with a larger `mod` it read freed memory. A comment in baked_table.hpp warns of this, but "What the game still has to do" doesn't. Should it, or should a debug build check?
3. **Approval doesn't mean that a block is undamaged.** With one bit flipped, the demo's sample is approved and shows `hdro.png`, or waits 25 days on its first step. The format has no checksum, and README.md doesn't tell a game that downloads tables to bring its own.
4. **The demo doesn't bound the file that it reads,** though README.md tells a game to. Given 5 GiB of zeros, it took 8 GiB of memory and 12 s to refuse `header.magic`. People may copy its loader.
5. **The first bad field may be far from the damage,** as NOTES.md's order allows. In the demo's sample, pointing `sprites[0].name` at another string is reported at `index[0].target`.
6. **An `add_animation` that throws can leave a refusal behind.** If it has a step of an unknown `Kind` and `new` then fails, `bake` refuses that step, though the animation was never added. Otherwise a failed `add_animation` changed nothing.
