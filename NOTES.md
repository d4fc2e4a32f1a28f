# Notes

## Open questions
None.

## Rules that must always hold
1. In an approved block, every offset that the game can reach is aligned, lies inside the block and leads to the right kind of record. No animation contains itself, directly or through others, and a binary search of the index finds each asset by its name.
2. In a block that's approved under limits, no asset breaks one, and no animation, when really played, nests deeper, takes more steps or lasts longer than they allow. A limit is either applied as it was given or refused.
3. No block, however hostile, and no limits make the verifier crash or hang, and its work is linear in the block's size. It needs no memory to approve a block that's given alone, and with limits no more than the block's size.
4. A refusal names the first bad field, and a block that has no bad field is approved, if memory permits and the limits are in range. The whole block's form is judged before any limit.
5. The same assets bake to identical bytes, or get the same refusal, in any input order, and however often each is added. Limits never change the bytes.
6. Assets are baked unless two that differ have one name, a name or a file isn't UTF-8 or has a zero byte, a step names no asset of its kind, an animation contains itself, the block would take 4 GiB or more, or else it would be refused under the limits that are given.
7. A baked block is approved under those limits, and holds just the assets that went in, with each asset and each string stored once. An animation has all the steps that its author made, even those that are alike, and each names what its target said when the step was made.
8. Whatever the names, a message of `bake` is valid UTF-8 with no control character, and two different names never read the same in it.
9. A `Block` never gives bytes that it doesn't own.
10. A `Table` never reads outside its block, whatever record it's given. Following an offset takes constant time, and a copy of one of its records works as the original does.
11. An add that throws has no effect on any later bake, and nor does a move of `Assets` that throws.

## Other rules
- Names are compared and sorted by their bytes, so "Hero" and "hero" are two names.
- A name or a file may be empty, and so may an animation or a whole block.
- `verify` refuses the first of these:
  1. An address that isn't a multiple of 4, with the path `address`.
  2. A field that disagrees with those checked before it. The order is the header, the strings, the sprites, the sounds, each animation with its steps, and the index. So a wrong count may be reported at the next table's offset, and space that nothing uses is reported, at the header's field for it, once that's known.
  3. A limit that's out of range, even if the table has nothing for it to judge, as in `limits.duration isn't from 0 to 4294967295`. The order is that of README.md's table.
  4. A field that breaks a limit, taking records as they're stored. The order is each sprite's `image`, `width` and `height`, each sound's `file` and `volume`, and each animation's steps, with running totals for that animation. A step's `target` is judged by depth, then steps, then duration, counting the step and what it plays but not its own wait. Its `hold_ms` is judged by duration with that wait. The message is the path, and then `isn't a plain file name` or words such as `goes over the steps limit of 7`.
- `bake` refuses the first of these:
  1. A name that differing assets share. It's the least that assets of different kinds share, or if there's none, the least that those of one kind share.
  2. Any other fault in the assets that rule 6 lists. Repeats don't count toward the 4 GiB.
  3. A step whose `Kind` isn't one of the three, which the message names. In looking for repeats, and for the faults above, only the steps of its animation that come before it count.
  4. A limit that's out of range, with the message that `verify` gives.
  5. A field that breaks a limit.
- If the library runs out of memory, `bake` returns an error, and `escaped` gives nothing. If `verify` has none to judge the limits or to name a bad field, it refuses the block with the path `memory`. Only what the headers allocate themselves comes from `new`, and may throw.
- `escaped` and the messages of `bake` write `\` as `\\`, and `"` as `\"`. Each byte of a control character, and each that isn't part of valid UTF-8, becomes `\x` and two lowercase hex digits. All else stays. Here and for `plain_files`, the control characters are U+0000 to U+001F, and U+007F to U+009F.
- A limit may be given in any integer type. Each is a `std::optional`, whose number reads back as an `int64_t`.
- `verify` takes any span, and any temporary that's a `std::ranges::borrowed_range`, but no other temporary, const or not. A temporary `Block` doesn't give its `bytes()`.
- Moving a `Block` leaves its bytes where they are, so a `Table` of them is good while their new owner lives. The `Block` that was moved from gives no bytes.
- A `Table` follows an offset only if it leads to one of its own records of the right kind, and otherwise even its empty text is a C string. It judges only that offset, so a changed copy of an animation gives any run of the table's whole steps, even one that reaches into the next animation's.
- The demo stops reading once its input is over 16 MiB, writes `the file is over 16 MiB` to standard error and exits with 1, whatever the input holds. It plays up to 100,000 steps, and escapes each name and file in its timeline.
