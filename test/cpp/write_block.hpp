// For the programs that make a block for test/demo.sh to play.
#pragma once

#include <iostream>

#include "baked_assets.hpp"

// Bakes good assets to standard output, and returns the program's exit status.
inline int write_block(const baked::Assets& assets) {
  const auto block = std::get<baked::Block>(assets.bake());
  std::cout.write(reinterpret_cast<const char*>(block.bytes().data()), std::ssize(block.bytes()));
  return std::cout.flush() ? 0 : 1;
}
