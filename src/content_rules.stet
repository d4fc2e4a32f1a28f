// Defines what it is for a block to hold some assets, by what a game would read there. It knows
// nothing of how baking lays them out.

import ./asset_rules { kind_of, number_for, uses_text }
import ./assets { Asset, Step }
import ./format_rules { count, row, text_of, word }

// A well-formed block has no record that's left out of its index, so this covers all that it has.
pub spec fn holds_just(block: [u8], assets: [Asset]) -> Bool {
  count(block, :index) == assets.size
    and (every asset in assets { holds(block, asset) })
    and (every i in 0..count(block, :index) {
      any asset in assets { is_entry_for(block, i, asset) }
    })
    and every i in 0..count(block, :strings) {
      uses_text(assets, text_of(block, row(block, :strings, i)))
    }
}

pub spec fn holds(block: [u8], asset: Asset) -> Bool {
  any i in 0..count(block, :index) { is_entry_for(block, i, asset) }
}

pub spec fn is_entry_for(block: [u8], i: Int, asset: Asset) -> Bool {
  entry = row(block, :index, i)
  linked_text(block, entry) == asset.name
    and word(block, entry + 4) == number_for(kind_of(asset))
    and is_record_for(block, word(block, entry + 8), asset)
}

pub spec fn is_record_for(block: [u8], at: Int, asset: Asset) -> Bool {
  linked_text(block, at) == asset.name and match asset.content {
    :sprite(sprite) => linked_text(block, at + 4) == sprite.image
      and word(block, at + 8) == sprite.x
      and word(block, at + 12) == sprite.y
      and word(block, at + 16) == sprite.width
      and word(block, at + 20) == sprite.height
    :sound(sound) =>
      linked_text(block, at + 4) == sound.file and word(block, at + 8) == sound.volume
    :animation(steps) => word(block, at + 8) == steps.size
      and every j, step in steps { is_step_for(block, word(block, at + 4) + 12 * j, step) }
  }
}

// No two records of a well-formed block have the same name, so the target is known by its name.
pub spec fn is_step_for(block: [u8], at: Int, step: Step) -> Bool {
  word(block, at) == number_for(step.kind)
    and linked_text(block, word(block, at + 4)) == step.target
    and word(block, at + 8) == step.hold_ms
}

// The text of the string that the field here links to.
pub spec fn linked_text(block: [u8], at: Int) -> [u8] { text_of(block, word(block, at)) }
