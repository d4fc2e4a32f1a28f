// Writes a small, good block to standard output, with an animation that nothing could play to its end.
#include <iostream>

#include "baked_assets.hpp"

using namespace baked;

// Adds an animation that repeats these steps 2^64 times.
static void add_marathon(Assets& assets, const std::string& name, std::vector<NamedStep> steps) {
  std::deque<std::string> levels;
  for (int level = 0; level < 64; level++) {
    assets.add_animation(levels.emplace_back(name + std::to_string(level)), steps);
    steps.assign(2, {Kind::animation, levels.back(), 0});
  }

  assets.add_animation(name, steps);
}

int main() {
  Assets assets;
  add_marathon(assets, "empty", {});

  Block block = std::get<Block>(assets.bake());
  std::cout.write(reinterpret_cast<const char*>(block.bytes().data()), std::ssize(block.bytes()));
  return std::cout.flush() ? 0 : 1;
}
