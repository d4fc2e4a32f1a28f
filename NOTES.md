# Notes

## Open questions
None.

## Rules that must always hold
1. In an approved block, every offset that the game can reach is aligned, lies inside the block and leads to the right kind of record.
2. No animation in an approved block contains itself, directly or through others, and none that does can be baked.
3. No block, however hostile, makes the verifier crash, hang or use up memory, and its work is linear in the block's size.
4. A refusal names the first bad field, and a block that has no bad field is approved.
5. The same assets bake to identical bytes in any input order.
6. Assets are baked unless two have one name, a name or a file isn't UTF-8 or has a zero byte, a step names no asset of its kind, an animation contains itself, or the block would take 4 GiB or more. A baked block is approved, and holds just the assets that went in, with each string stored once.
7. A binary search of an approved block's index finds each asset by its name.
8. A `Block` never gives bytes that it doesn't own.
9. Whatever the names, a message of `bake` is valid UTF-8 with no control character, and two different names never read the same in it.

## Other rules
- A sprite is a rectangle of an image file, a sound is a file and a volume, and an animation is a list of steps. A step shows a sprite, starts a sound or plays another animation, and then waits.
- Sprites, sounds and animations share one namespace, so each name means one asset.
- A step that plays an animation that comes later in the block is refused, even if there's no cycle.
- An offset with a count of 0 isn't reachable, so an empty list's may be the block's end.
- Given only a block, `verify` judges its form alone. It has no fixed limit on an animation's depth or length, and no view on files or rectangles. Those are each game's choice.
- Names are compared and sorted by their bytes, so "Hero" and "hero" are two names.
- A name or a file may be empty, and so may an animation or a whole block.
- Two assets with one name are refused even if they're otherwise the same.
- The C++ `bake` refuses a step whose `Kind` isn't one of the three, and names that step.
- If several assets are wrong, which one `bake` reports doesn't depend on their order.
- The "first" bad field is the first that disagrees with those checked before it. The order is the header, the strings, the sprites, the sounds, each animation with its steps, and the index. So a wrong count may be reported at the next table's offset, and space that nothing uses is reported, at the header's field for it, once that's known.
- A block at an address that isn't a multiple of 4 is refused, with the path `address`.
- If the library has no memory left to name a bad field, the block is still refused, with the path `memory`.
