// Damages baked blocks, and expects the verifier to give the plain one's answer on each.

import ../baked { bake }
import ../src/samples { animation, bad_field_in, play, show, sound, sprite, start }
import ./drafts { Draft, mended, with_assets }
import ./plain_verifier { first_bad_field }

fn sample() -> List<u8> {
  walk = [show("hero"), start("thud")]
  intro = [play("walk"), show("é"), play("idle")]
  bake([
    sprite("hero"),
    sprite("é", ""),
    sound("thud"),
    sound("up", "hero"),
    animation("walk", walk),
    animation("idle", []),
    animation("intro", intro),
  ])
}

test "every word of a block, set to every offset in it and to some huge numbers" {
  set_time_limit(120s)
  var block = sample()
  values = List.filled_by(block.size + 16, n => u32(n))
    + [0x1555_5556, 0x2000_0000, 0x4000_0001, 0x7fff_ffff, 0x8000_0000, 0xffff_fffc, 0xffff_ffff]
  for at in 0..block.size by 4 {
    original = block.load_le32(at)
    for value in values {
      block.store_le32(at, value)
      expect bad_field_in(block)?.path() == first_bad_field(block)
    }

    block.store_le32(at, original)
  }
}

test "every bit of a block, flipped" {
  var block = sample()
  for bit in 0..block.size * 8 {
    block[bit / 8] ^= u8(1) << (bit % 8)
    expect bad_field_in(block)?.path() == first_bad_field(block)
    block[bit / 8] ^= u8(1) << (bit % 8)
  }
}

// A position counts words back from the block's end, or else most damage would be in the header.
type Damage = set(u16, u32) | nudge(u16, i8) | copy_word(u16, u16) | swap_rows(u16, u16)
type FewDamages = List<Damage> where it.size <= 3

fn apply(edit block: List<u8>, damage: Damage) {
  match damage {
    :set(to, value) => block.store_le32(place(block, to), value)
    :nudge(to, words) => {
      at = place(block, to)
      block.store_le32(at, u32.wrap(Int(block.load_le32(at)) + 4 * Int(words)))
    }
    :copy_word(from, to) => block.copy_items(place(block, from), place(block, to), 4)
    :swap_rows(a, b) => for i in 0..12 {
      block.swap((place(block, a) + i) % block.size, (place(block, b) + i) % block.size)
    }
  }
}

fn place(block: [u8], position: u16) -> Int { block.size - 4 - (Int(position) * 4) % block.size }

test "generated blocks, damaged in several places" (drafts: List<Draft>, damages: FewDamages) {
  with_assets(mended(drafts), assets => {
    var block = bake(assets)
    expect first_bad_field(block) is none
    for damage in damages {
      apply(edit block, damage)
      expect bad_field_in(block)?.path() == first_bad_field(block)
    }
  })
}
