# Notes

## Open questions
None.

## Rules that must always hold
1. In an approved block, every offset that the game can reach is aligned, lies inside the block and leads to the right kind of record.
2. No animation in an approved block contains itself, directly or through others, and none that does can be baked.
3. No block, however hostile, and no limits make the verifier crash or hang, and its work is linear in the block's size. It needs no memory to approve a block that's given alone, and with limits no more than the block's size.
4. A refusal names the first bad field, and a block that has no bad field is approved, if memory permits and the limits are in range. The whole block's form is judged before any limit.
5. The same assets bake to identical bytes, or get the same refusal, in any input order, and however often each is added. Limits never change the bytes.
6. Assets are baked unless two that differ have one name, a name or a file isn't UTF-8 or has a zero byte, a step names no asset of its kind, an animation contains itself, the block would take 4 GiB or more, or else it would be refused under the limits that are given. A baked block is approved under those limits, and holds just the assets that went in, with each asset and each string stored once.
7. A binary search of an approved block's index finds each asset by its name.
8. A `Block` never gives bytes that it doesn't own.
9. Whatever the names, a message of `bake` is valid UTF-8 with no control character, and two different names never read the same in it.
10. In a block that's approved under limits, no asset breaks one, and no animation, when really played, nests deeper, takes more steps or lasts longer than they allow.
11. A baked animation has the steps that its author made. Each names what its target said when the step was made.
12. A limit is either applied as it was given or refused.
13. A `Table` never reads outside its block, whatever record it's given. Following an offset takes constant time, and a copy of one of its records works as the original does.
14. An add that throws has no effect on any later bake, and nor does a move of `Assets` that throws.

## Other rules
- A sprite is a rectangle of an image file, a sound is a file and a volume, and an animation is a list of steps. A step shows a sprite, starts a sound or plays another animation, and then waits.
- Sprites, sounds and animations share one namespace, so each name means one asset.
- A step that plays an animation that comes later in the block is refused, even if there's no cycle.
- An offset with a count of 0 isn't reachable, so an empty list's may be the block's end.
- A `Table` judges only the offset that it's asked to follow. So a changed copy of an animation gives any run of the table's whole steps, even one that reaches into the next animation's.
- Given only a block, `verify` judges its form alone. It has no fixed limit on an animation's depth or length, and no view on files or rectangles. Those are each game's choice, which it makes by giving limits.
- Names are compared and sorted by their bytes, so "Hero" and "hero" are two names.
- A name or a file may be empty, and so may an animation or a whole block.
- An asset that's the same as an earlier one in every field and step is a repeat. It's skipped with no message, and doesn't count toward the 4 GiB. An animation keeps all of its steps, even those that are alike.
- Two assets that differ and have one name are refused ahead of any other fault. The message gives the least name that assets of different kinds share, or if there's none, the least that differing assets of one kind share.
- The C++ `bake` refuses a step whose `Kind` isn't one of the three, and names that step. In telling whether an animation is a repeat, only the steps before that one count.
- If several assets are wrong, which one `bake` reports doesn't depend on their order.
- The "first" bad field is the first that disagrees with those checked before it. The order is the header, the strings, the sprites, the sounds, each animation with its steps, and the index. So a wrong count may be reported at the next table's offset, and space that nothing uses is reported, at the header's field for it, once that's known.
- A block at an address that isn't a multiple of 4 is refused, with the path `address`.
- If the library has no memory left to judge the limits, or to name a bad field, the block is refused with the path `memory`.
- The first field over a limit is found by taking records as they're stored. The order is each sprite's `image`, `width` and `height`, each sound's `file` and `volume`, and each animation's steps, with running totals for that animation. A step's `target` is judged by depth, then steps, then duration, counting the step and what it plays but not its own wait. Its `hold_ms` is judged by duration with that wait.
- `bake` gives each of its other refusals, including that of an unknown `Kind`, ahead of one for a limit. That one is for the limit that's out of range, or the field and the reason, that `verify` would give for the block.
- A limit that's out of range is refused even if the table has nothing for it to judge, and ahead of a file that isn't plain.
- The demo stops reading once its input is over 16 MiB, writes `the file is over 16 MiB` to standard error and exits with 1, whatever the input holds.
