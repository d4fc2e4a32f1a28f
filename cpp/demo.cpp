// A small caller. It bakes a few assets to a file, and loads such a file as a game would.
#include <algorithm>
#include <cstdio>
#include <cstdlib>
#include <fstream>
#include <iostream>

#include "baked_assets.hpp"

using baked::Kind;

static int fail(std::string_view message) {
  std::cerr << message << "\n";
  return 1;
}

static int bake_sample(const char* path) {
  baked::Assets assets;
  assets.add_sprite("left", "hero.png", 0, 0, 16, 24);
  assets.add_sprite("right", "hero.png", 16, 0, 16, 24);
  assets.add_sound("step", "step.ogg", 80);
  assets.add_animation("stride", {{Kind::sprite, "left", 120},
                                  {Kind::sound, "step", 0},
                                  {Kind::sprite, "right", 120}});
  assets.add_animation("walk", {{Kind::animation, "stride", 0}, {Kind::animation, "stride", 0}});

  auto result = assets.bake();
  if (auto* bad = std::get_if<baked::BadAssets>(&result)) return fail(bad->message);
  auto bytes = std::get<baked::Block>(result).bytes();
  std::ofstream file(path, std::ios::binary);
  file.write(reinterpret_cast<const char*>(bytes.data()), std::ssize(bytes));
  file.close();
  return file ? 0 : fail("can't write the file");
}

// A player's text may hold a newline or a terminal's escape, so it's never printed as it is.
static std::string shown(std::string_view text) {
  auto escaped = baked::escaped(text);
  if (!escaped) std::exit(fail("memory ran out while writing the timeline"));
  return std::move(*escaped);
}

// A game would have a limit like this for each frame.
constexpr int max_steps = 100'000;

// Prints an animation's timeline, and returns whether it got to the end. A player's animation may be
// nested very deeply or take centuries, so this keeps its own stack and counts every step.
static bool play(const baked::Table& table, const baked::Animation& animation) {
  struct Level { std::span<const baked::Step> rest; uint32_t hold_after_ms; };
  std::vector<Level> stack{{table.steps(animation), 0}};
  uint64_t now_ms = 0;
  int steps_taken = 0;
  while (!stack.empty()) {
    Level& level = stack.back();
    if (level.rest.empty()) {
      now_ms += level.hold_after_ms;
      stack.pop_back();
      continue;
    }

    if (++steps_taken > max_steps) return false;
    const baked::Step& step = level.rest.front();
    level.rest = level.rest.subspan(1);
    if (auto* inner = table.target<baked::Animation>(step)) {
      stack.push_back({table.steps(*inner), step.hold_ms});
      continue;
    }

    if (auto* sprite = table.target<baked::Sprite>(step)) {
      std::cout << now_ms << " ms: show " << shown(table.text(sprite->name)) << " from "
                << shown(table.text(sprite->image)) << "\n";
    } else if (auto* sound = table.target<baked::Sound>(step)) {
      std::cout << now_ms << " ms: start " << shown(table.text(sound->file)) << "\n";
    }
    now_ms += step.hold_ms;
  }

  return true;
}

// A player's file may be huge, or a pipe or a device with no end, so this counts what it reads.
constexpr size_t max_file_mib = 16, max_file_size = max_file_mib << 20;

static int load_and_play(const char* path, std::string_view name) {
  std::ifstream file(path, std::ios::binary);
  std::vector<char> bytes;
  char chunk[1 << 16];
  while (file && bytes.size() < max_file_size) {
    file.read(chunk, std::min(sizeof chunk, max_file_size - bytes.size()));
    bytes.insert(bytes.end(), chunk, chunk + file.gcount());
  }
  if (file.peek() != EOF) return fail("the file is over " + std::to_string(max_file_mib) + " MiB");
  if (!file.eof()) return fail("can't read the file");

  auto verdict = baked::verify(std::as_bytes(std::span(bytes)));
  if (auto* bad = std::get_if<baked::BadField>(&verdict)) return fail("refused: " + bad->message);
  const auto& table = std::get<baked::Table>(verdict);
  auto* animation = table.find<baked::Animation>(name);
  if (!animation) return fail("there's no animation with that name");
  if (!play(table, *animation)) return fail("stopped after " + std::to_string(max_steps) + " steps");
  return std::cout.flush() ? 0 : fail("can't write the timeline");
}

int main(int argc, char** argv) {
  if (argc == 3 && argv[1] == std::string_view("bake")) return bake_sample(argv[2]);
  if (argc == 4 && argv[1] == std::string_view("play")) return load_and_play(argv[2], argv[3]);
  std::cerr << "usage: demo bake FILE\n       demo play FILE ANIMATION\n";
  return 2;
}
