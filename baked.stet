// Bakes a game's assets into one block that can be read in place. FORMAT.md describes the block.

import ./src/assets { Asset, BadAssets }
import ./src/baking

// Bakes the assets, which may come in any order, into a block.
export fn bake(assets: [Asset]) -> List<u8> fails BadAssets { baking.bake(assets) }
