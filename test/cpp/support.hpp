// What the files named *_tests.cpp share. test/library.sh runs all of them as one program.
#pragma once

#include <cstdio>
#include <cstdlib>

#include "baked_assets.hpp"

using namespace baked;
using namespace std::literals;
using Bytes = std::vector<std::byte>;

struct Test { const char* name; void (*run)(); };
inline std::vector<Test> all_tests;

// Begins a test, and adds it to those that `main` runs.
#define TEST(name)                                                                 \
  static void name();                                                              \
  static const bool name##_is_listed = (all_tests.push_back({#name, name}), true); \
  static void name()

#define CHECK(condition) \
  ((condition) ? void()  \
               : (std::fprintf(stderr, "%s:%d: %s\n", __FILE__, __LINE__, #condition), std::abort()))

// A block's bytes, or else the refusal's message.
using Outcome = std::variant<Bytes, std::string>;

inline Outcome outcome(const Assets& assets, const Limits& limits = {}) {
  const auto result = assets.bake(limits);
  if (auto* bad = std::get_if<BadAssets>(&result)) return bad->message;
  const auto bytes = std::get<Block>(result).bytes();
  return Bytes(bytes.begin(), bytes.end());
}

// Each of these stops the tests if the outcome is the other one.
inline Bytes baked_bytes(const Assets& assets, const Limits& limits = {}) {
  return std::get<Bytes>(outcome(assets, limits));
}

inline std::string refusal(const Assets& assets, const Limits& limits = {}) {
  return std::get<std::string>(outcome(assets, limits));
}

// The refusal's message, or else "approved".
inline std::string verdict_under(const Bytes& block, const Limits& limits) {
  auto verdict = verify(block, limits);
  auto* bad = std::get_if<BadField>(&verdict);
  if (!bad) return "approved";
  CHECK(bad->message.starts_with(bad->path + " "));
  return bad->message;
}

inline Assets sample() {
  Assets assets;
  assets.add_animation("intro", {{Kind::animation, "walk", 5}, {Kind::sprite, "é", 6}});
  assets.add_sprite("hero", "sheet.png", 1, 2, 3, 4);
  assets.add_sprite("é", "sheet.png", 5, 6, 7, 8);
  assets.add_sound("thud", "thud.ogg", 80);
  assets.add_animation("walk", {{Kind::sprite, "hero", 100}, {Kind::sound, "thud", 0}});
  assets.add_animation("", {});
  return assets;
}

inline Assets just_the_hero() {
  Assets assets;
  assets.add_sprite("hero", "sheet.png", 0, 0, 16, 24);
  return assets;
}

// Adds the walk to any assets that are given.
inline Assets the_walk(Assets assets = {}) {
  assets.add_sprite("left", "hero.png", 0, 0, 16, 24);
  assets.add_sprite("right", "hero.png", 16, 0, 16, 24);
  assets.add_sound("step", "step.ogg", 80);
  assets.add_animation("stride", {{Kind::sprite, "left", 120},
                                  {Kind::sound, "step", 0},
                                  {Kind::sprite, "right", 120}});
  assets.add_animation("walk", {{Kind::animation, "stride", 0}, {Kind::animation, "stride", 20}});
  return assets;
}

constexpr Limits just_enough{.width = 32, .height = 24, .volume = 80, .depth = 1, .steps = 8,
                             .duration = 500, .plain_files = true};

// A game's own type of whole number.
enum Budget : int64_t {};
