// Times baking and verifying on large and awkward tables. With --largest, it also bakes a block of
// the largest size, which takes about 8 GB of memory.
#include <chrono>
#include <cstdio>
#include <cstdlib>
#include <numeric>
#include <random>

#include "baked_assets.hpp"

using namespace baked;
using Clock = std::chrono::steady_clock;

static void check(bool is_true, const char* what) {
  if (is_true) return;
  std::fprintf(stderr, "failed: %s\n", what);
  std::exit(1);
}

static double ms_since(Clock::time_point start) {
  return std::chrono::duration<double, std::milli>(Clock::now() - start).count();
}

static void report(const char* title, double bake_ms, std::span<const std::byte> block,
                   size_t asset_count) {
  auto start = Clock::now();
  auto verdict = verify(block);
  std::printf("%-28s %7.1f MB   bake %7.1f ms   verify %6.2f ms\n", title, block.size() / 1e6,
              bake_ms, ms_since(start));
  check(std::get<Table>(verdict).index().size() == asset_count, "every asset is in the index");
}

static void time_assets(const char* title, const Assets& assets, size_t asset_count) {
  auto start = Clock::now();
  Block block = std::get<Block>(assets.bake());
  report(title, ms_since(start), block.bytes(), asset_count);
}

static std::string name(const char* prefix, int n) { return prefix + std::to_string(n); }

// Of each ten assets, seven are sprites, one is a sound and two are animations of eight steps.
static Assets game(int count) {
  std::vector<int> groups(count / 10);
  std::iota(groups.begin(), groups.end(), 0);
  std::shuffle(groups.begin(), groups.end(), std::mt19937(1));
  Assets assets;
  for (int n : groups) {
    std::vector<std::string> frames;
    for (int i = 0; i < 7; i++) frames.push_back(name("characters/frame_", n * 7 + i));
    std::string sound = name("effects/sound_", n), inner = name("moves/walk_", n);
    std::vector<NamedStep> steps;
    for (const auto& frame : frames) {
      assets.add_sprite(frame, name("sheets/atlas_", n / 20) + ".png", 0, 0, 16, 16);
      steps.push_back({Kind::sprite, frame, 100});
    }

    assets.add_sound(sound, sound + ".ogg", 80);
    steps.push_back({Kind::sound, sound, 0});
    assets.add_animation(inner, steps);
    steps.back() = {Kind::animation, inner, 0};
    assets.add_animation(name("moves/combo_", n), steps);
  }

  return assets;
}

// Each animation plays the next one twice, so following every step would never finish.
static void time_deep_nesting(int depth, bool is_closed) {
  Assets assets;
  for (int n = 0; n < depth; n++) {
    std::string next = name("level_", (n + 1) % depth);
    std::vector<NamedStep> steps(n + 1 < depth || is_closed ? 2 : 0, {Kind::animation, next, 0});
    assets.add_animation(name("level_", n), steps);
  }

  if (!is_closed) return time_assets("nested a million deep", assets, depth);
  check(std::get<BadAssets>(assets.bake()).message.ends_with("contain itself"), "a long cycle");
}

static void time_long_names() {
  Assets assets;
  for (int n = 0; n < 1000; n++) assets.add_sound(std::string(50'000, 'x') + name("é", n), "", 1);
  time_assets("names that share 50 KB", assets, 1000);
}

// This calls the C interface, so that a thousand animations can share one list of steps.
static void time_largest_block() {
  auto bytes = [](const std::string& text) {
    return baked_Bytes{reinterpret_cast<const uint8_t*>(text.data()), text.size()};
  };

  // Besides its steps, each animation takes 40 bytes. The header and the sound take 112 and its file.
  const size_t largest = 0xffff'fffc, count = 1000, each = (largest - 41'000) / 12 / count;
  const std::string sound = "s";
  std::string file(largest - 112 - count * (40 + each * 12) - 1, 'f');
  std::vector<baked_Step> steps(each, {baked_Kind_sound, bytes(sound), 0});
  std::vector<std::string> names;
  for (size_t n = 0; n < count; n++) names.push_back(name("move", n));

  auto bake = [&] {
    std::vector<baked_Asset> assets{
        {bytes(sound), {.kind = baked_Content_sound, .sound = {bytes(file), 1}}}};
    for (const auto& text : names) {
      assets.push_back(
          {bytes(text), {.kind = baked_Content_animation, .animation = {steps.data(), each}}});
    }
    return baked_bake({assets.data(), assets.size()});
  };

  auto start = Clock::now();
  auto result = bake();
  check(result.kind == baked_U8ListOrBadAssets_ok && result.ok.size == largest, "the largest block");
  report("the largest block", ms_since(start), std::as_bytes(std::span(result.ok.data, largest)),
         count + 1);
  baked_drop_U8List(&result.ok);

  file += 'f';
  result = bake();
  check(result.kind == baked_U8ListOrBadAssets_failed &&
            result.failed.kind == baked_BadAssets_too_large, "one more byte is too many");
}

int main(int argc, char** argv) {
  time_assets("10,000 assets", game(10'000), 10'000);
  time_assets("1,000,000 assets", game(1'000'000), 1'000'000);
  time_deep_nesting(1'000'000, false);
  time_deep_nesting(1'000'000, true);
  time_long_names();
  if (argc == 2 && argv[1] == std::string_view("--largest")) time_largest_block();
}
