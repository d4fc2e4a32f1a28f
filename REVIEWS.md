# Reviews

## 2027-01-07, of 19a80ba
**No bug was found.** All of this used the C++ headers. The library was built as README.md says, except for the largest block, which used test/hosts.sh's build.

### What was tried
- 100,000 random tables, against a model written afresh from FORMAT.md, README.md and NOTES.md, under the address and undefined-behavior sanitizers. They had repeats, clashes, cycles, odd and invalid text, numbers up to 2^32 - 1, and limits. Every block's bytes matched, and so did each refusal for a clash or a limit. Every other refusal named a fault that the table had.
- About 79,000 good blocks that `bake` wouldn't write, with records in other orders and unused strings, and four damaged copies of each. The good ones got the model's verdict under limits, and `find` reached every asset of every approved block.
- Calls from a fiber, a thread with a 16 KB stack, before and after `main`, and from eight threads that share one `Assets`. Also moved `Assets`, empty texts and blocks, and baking under a real cap on memory.
- A million repeats, a million clashes, a cycle of a million, names chosen to slow a sort or a hash, and 20 million characters to escape. Each took under a second. Also 200 animations that each play the last twice, the largest block and one byte more, and a good header followed by 4 GiB.

### For the owner to decide
Each of these was seen, and could hurt a user. None counts as a bug, since each is documented or is the caller's mistake.

1. **A step whose target is a temporary string silently bakes the wrong animation.** `NamedStep` only borrows its target, and README.md doesn't say so. With `steps.push_back({Kind::sprite, "frame" + std::to_string(i), 100})` for i from 0 to 2, and then `add_animation("walk", steps)`, the block is baked and approved, and shows `frame2` three times. gcc's `-Wall -Wextra` says nothing, and the address sanitizer reports a use after scope. The same expression is safe in `add_sprite`, and `verify` refuses a temporary at compile time. Should a step own its target, or refuse a temporary?
2. **`plain_files` passes some files that aren't safe to open.** It passes `NUL`, `COM1` and `sfx/CON.ogg`, which README.md leaves to the game. It also passes `.git/config`, `~/.ssh/id_rsa`, `-rf` and `．．／secret` in full-width characters, which matter to a game that expands a path, hands it to a tool or normalizes it. Should it be stricter?
3. **No limit bounds a text's length, or how much happens at one instant.** Under README.md's `mod_limits`, one animation may start 10,000 sounds in 0 ms. A 1 MB block that keeps those limits, with a sound whose file is 1 MB long, makes `demo play` print 10 GB. The demo gives no limits, and on another 1 MB block it had printed under 2% of the timeline after a minute. Should there be a limit on length?
4. **Escaping leaves invisible characters as they are,** such as U+202E (right-to-left override), U+2028 (line separator) and U+200B (zero-width space). So a player's name can reorder a line that shows it, and two names can look alike on a screen, though their bytes differ as rule 9 asks. Should those be escaped?
5. **A `Table` is only as safe as its bytes,** as README.md warns. `verify(std::span<const std::byte>(load()))` compiles, and `find` then reads freed memory. A mapped file that's changed after approval crashes `find`. Also as it warns, an empty rectangle and an asset named `../../x` pass every limit.
6. **Two sounds named `step`, at volumes 80 and 70, are refused,** where the ticket would keep the first. That's the open question in NOTES.md. Keeping the first would break SPEC.md's rule about order, so refusing looks right.
