// Writes a good block to standard output, with names and files that could garble a timeline.
#include "write_block.hpp"

using namespace baked;

int main() {
  Assets assets;
  assets.add_sprite("a\n\x1b[2J", "../x.png", 0, 0, 1, 1);
  assets.add_animation("walk", {{Kind::sprite, "a\n\x1b[2J", 5}});

  assets.add_sprite("\"é\"", "art\\\r\u009b.png", 0, 0, 1, 1);
  assets.add_sound("bell", "音\a\x7f\".ogg", 1);
  assets.add_animation("ring", {{Kind::sprite, "\"é\"", 5}, {Kind::sound, "bell", 0}});

  return write_block(assets);
}
