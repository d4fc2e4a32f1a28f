// Writes a good block to standard output, with animations that are too long to play.
#include "write_block.hpp"

using namespace baked;

// Adds an animation that repeats these steps 2^64 times.
static void add_marathon(Assets& assets, const std::string& name, std::vector<NamedStep> steps) {
  for (int level = 0; level < 64; level++) {
    const std::string inner = name + std::to_string(level);
    assets.add_animation(inner, steps);
    steps.assign(2, {Kind::animation, inner, 0});
  }

  assets.add_animation(name, steps);
}

int main() {
  Assets assets;
  assets.add_sprite("dot", "dot.png", 0, 0, 1, 1);
  assets.add_sound("tick", "tick.ogg", 1);
  assets.add_animation("rest", {});
  add_marathon(assets, "empty", {});
  add_marathon(assets, "sprites", {{Kind::sprite, "dot", 1}});
  add_marathon(assets, "sounds", {{Kind::sound, "tick", 0}});
  add_marathon(assets, "rests", {{Kind::animation, "rest", 0xffff'ffff}});

  // These are on either side of the demo's limit.
  assets.add_animation("longest", std::vector<NamedStep>(100'000, {Kind::sprite, "dot", 1}));
  assets.add_animation("flat", std::vector<NamedStep>(100'001, {Kind::sprite, "dot", 1}));

  return write_block(assets);
}
