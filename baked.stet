// Bakes a game's assets into one block that can be read in place, and verifies blocks that come
// from others. FORMAT.md describes the block.

import ./src/asset_rules
import ./src/assets { Asset, BadAssets }
import ./src/bad_field { BadField }
import ./src/baking
import ./src/content_rules
import ./src/field_rules
import ./src/format_rules
import ./src/limit_rules { is_first_breach, keeps_limits }
import ./src/limiting
import ./src/limits { Breach, Limits }
import ./src/verifying

// Bakes the assets, which may come in any order, into a block. An exact repeat is skipped.
export fn bake(assets: [Asset]) -> List<u8> fails BadAssets {
  spec kept = asset_rules.without_repeats(assets)
  claim succeeds == asset_rules.can_be_baked(kept)
  claim if succeeds { format_rules.is_well_formed(result) }
  claim if succeeds { content_rules.holds_just(result, kept) }
  claim if succeeds { result.size == asset_rules.block_size(kept) }
  claim if asset_rules.has_clash(assets) {
    fails :duplicate_name(name) and asset_rules.is_first_clash(assets, name)
  }

  claim never panics
  claim terminates

  baking.bake(assets)
}

// Bakes the assets as `bake` does, and then refuses them if `verify_under` would refuse their
// block.
export fn bake_under(assets: [Asset], limits: Limits) -> List<u8> fails BadAssets {
  claim if succeeds {
    format_rules.is_well_formed(result) and keeps_limits(result, limits)
  }

  claim never panics
  claim terminates

  block = bake(assets)
  limiting.check(block, limits) catch breach {
    fail :breaks_limit(limiting.with_name(block, breach))
  }

  block
}

// Approves a block, or fails with its first bad field. The block may hold any bytes at all.
export fn verify(block: [u8]) fails BadField {
  claim succeeds == format_rules.is_well_formed(block)
  claim if fails bad { field_rules.is_first_bad_field(block, bad) }
  claim never panics
  claim terminates
  claim never allocates

  verifying.verify(block)
}

// Judges the whole block's form as `verify` does, and then fails with the first field that breaks a
// limit.
export fn verify_under(block: [u8], limits: Limits) fails BadField | Breach {
  spec has_good_form = format_rules.is_well_formed(block)
  claim succeeds == (has_good_form and keeps_limits(block, limits))
  claim if fails BadField(bad) {
    not has_good_form and field_rules.is_first_bad_field(block, bad)
  }

  claim if fails Breach(breach) { has_good_form and is_first_breach(block, limits, breach) }
  claim never panics
  claim terminates

  verifying.verify(block)
  limiting.check(block, limits)
}
