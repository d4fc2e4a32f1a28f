# The block format, version 1
Every field is a little-endian u32. Every offset counts bytes from the start of the block, and is a multiple of 4. So a block is smaller than 4 GiB, and can be read in place at any address that's a multiple of 4.

## Header
| At | Field | Value |
|-|-|-|
| 0 | magic | The bytes `BAKT` |
| 4 | version | 1 |
| 8 | size | The size of the whole block |
| 12 | `offset` and `count`, for each of the seven tables | Where the table starts, and how many records it has |

The tables follow from byte 68, in the order below, with no gaps, and the last one ends the block. An empty table's offset is where it would have started, which may be the block's end.

## Tables
| Table | Bytes in a record | Fields |
|-|-|-|
| strings | 8 | `text` (offset into text), `size` |
| text | 4 | Four bytes of the strings' text |
| sprites | 24 | `name` (offset of a string), `image` (offset of a string), `x`, `y`, `width`, `height` |
| sounds | 12 | `name` (offset of a string), `file` (offset of a string), `volume` |
| animations | 12 | `name` (offset of a string), `steps` (offset into steps), `step_count` |
| steps | 12 | `kind`, `target` (offset of a record of that kind), `hold_ms` |
| index | 12 | `name` (offset of a string), `kind`, `target` (offset of a record of that kind) |

A `kind` is 0 for a sprite, 1 for a sound and 2 for an animation. `x`, `y`, `width`, `height`, `volume` and `hold_ms` are the game's own numbers, and may have any value.

- **Strings** are in strictly rising order of their bytes, so none is stored twice. Each is UTF-8 with no zero byte, and is followed by one to four zero bytes, up to a multiple of 4. Each text starts where the one before it ends, and together they fill the text table.
- **An animation's steps** start where those of the animation before it end, and together they fill the steps table. A step may only play an animation that comes before its own, so none can contain itself.
- **The index** has as many entries as there are sprites, sounds and animations. Their names are in strictly rising order, and each is the same offset as its target's name.

## What baking chooses
Sprites and sounds are in order of their names. So are animations, except that each is preceded by any that it plays and that aren't yet placed, in the order of its steps. Only the strings that records use are stored. The verifier doesn't insist on these choices.
