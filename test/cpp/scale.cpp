// Times baking and verifying on large and awkward tables, and fails if either takes much longer for
// each byte than on a small table of the same shape. With --largest, it also bakes a block of the
// largest size, which takes about 8 GB of memory.
#include <cmath>
#include <cstdio>
#include <cstdlib>
#include <ctime>
#include <numeric>
#include <random>

#include "baked_assets.hpp"

using namespace baked;
using detail::to_bytes;

// A large table is this many times a small one, so quadratic work would take this many times as long
// for each byte. Sorting and cache misses have been seen to make that about 3.
constexpr int growth = 100, allowed_slowdown = 15;

static void check(bool is_true, const char* what) {
  if (is_true) return;
  std::fprintf(stderr, "failed: %s\n", what);
  std::exit(1);
}

// This takes the best of some runs, and counts processor time, so a busy machine changes it little.
static double best_ms(int runs, auto work) {
  double best = INFINITY;
  for (int run = 0; run < runs; run++) {
    std::clock_t start = std::clock();
    work();
    best = std::min(best, 1000.0 * (std::clock() - start) / CLOCKS_PER_SEC);
  }

  return best;
}

struct Timing { size_t size; double bake_ms, verify_ms, limited_ms; };

static void report(const char* title, Timing timing) {
  std::printf("%-28s %7.1f MB   bake %7.1f ms   verify %6.2f ms   with limits %6.2f ms\n", title,
              timing.size / 1e6, timing.bake_ms, timing.verify_ms, timing.limited_ms);
}

static double time_verifying(std::span<const std::byte> block, size_t asset_count) {
  return best_ms(3, [&] {
    check(std::get<Table>(verify(block)).index().size() == asset_count, "every asset is indexed");
  });
}

// Every table here keeps these, so all of it is judged. Some take too many steps for any limit.
constexpr uint32_t most = 0xffff'ffff;
constexpr Limits generous{.width = most, .height = most, .volume = most, .depth = most,
                          .duration = most, .plain_files = true};

static double time_with_limits(std::span<const std::byte> block) {
  return best_ms(3, [&] {
    check(std::holds_alternative<Table>(verify(block, generous)), "the limits are kept");
  });
}

static Timing time_assets(const Assets& assets, size_t asset_count) {
  std::variant<Block, BadAssets> result = BadAssets{};
  double bake_ms = best_ms(1, [&] { result = assets.bake(); });
  auto block = std::get<Block>(result).bytes();
  return {block.size(), bake_ms, time_verifying(block, asset_count), time_with_limits(block)};
}

// Times one shape of table at this size, and at a fraction of it.
static void check_growth(const char* title, int size, Timing time_shape(int size)) {
  Timing small = time_shape(size / growth), large = time_shape(size);
  report(title, large);
  report("  and a hundredth of that", small);
  double limit = allowed_slowdown * double(large.size) / double(small.size);
  check(large.verify_ms <= limit * small.verify_ms, "verifying grows with the block's size");
  check(large.limited_ms <= limit * small.limited_ms, "so does verifying with limits");
  check(large.bake_ms <= limit * small.bake_ms, "baking grows with the block's size");
}

static std::string name(const char* prefix, int n) { return prefix + std::to_string(n); }

// Of each ten assets, seven are sprites, one is a sound and two are animations of eight steps.
static Timing time_game(int count) {
  std::vector<int> groups(count / 10);
  std::iota(groups.begin(), groups.end(), 0);
  std::shuffle(groups.begin(), groups.end(), std::mt19937(1));
  Assets assets;
  for (int n : groups) {
    std::vector<std::string> frames;
    for (int i = 0; i < 7; i++) frames.push_back(name("characters/frame_", n * 7 + i));
    std::string sound = name("effects/sound_", n), inner = name("moves/walk_", n);
    std::vector<NamedStep> steps;
    for (const auto& frame : frames) {
      assets.add_sprite(frame, name("sheets/atlas_", n / 20) + ".png", 0, 0, 16, 16);
      steps.push_back({Kind::sprite, frame, 100});
    }

    assets.add_sound(sound, sound + ".ogg", 80);
    steps.push_back({Kind::sound, sound, 0});
    assets.add_animation(inner, steps);
    steps.back() = {Kind::animation, inner, 0};
    assets.add_animation(name("moves/combo_", n), steps);
  }

  return time_assets(assets, count);
}

// Each animation plays the next one twice, so following every step would never finish.
static Assets nested(int depth, bool is_closed) {
  Assets assets;
  for (int n = 0; n < depth; n++) {
    std::string next = name("level_", (n + 1) % depth);
    std::vector<NamedStep> steps(n + 1 < depth || is_closed ? 2 : 0, {Kind::animation, next, 0});
    assets.add_animation(name("level_", n), steps);
  }

  return assets;
}

static Timing time_deep_nesting(int depth) { return time_assets(nested(depth, false), depth); }

static Timing time_long_names(int shared) {
  Assets assets;
  for (int n = 0; n < 1000; n++) assets.add_sound(std::string(shared, 'x') + name("é", n), "f", 1);
  return time_assets(assets, 1000);
}

static Timing time_long_animation(int length) {
  Assets assets;
  assets.add_animation("rest", {});
  assets.add_animation("long", std::vector<NamedStep>(length, {Kind::animation, "rest", 1}));
  return time_assets(assets, 2);
}

// Baking reads a file once for each asset that has it, so these are given theirs afterward.
static Timing time_shared_file(int count) {
  Assets assets;
  assets.add_sprite("a", std::string(count * 10, 'f'), 0, 0, 1, 1);
  for (int n = 0; n < count; n++) {
    assets.add_sprite(name("sprite_", n), "f", 0, 0, 1, 1);
    assets.add_sound(name("sound_", n), "f", 1);
  }

  std::variant<Block, BadAssets> result = BadAssets{};
  double bake_ms = best_ms(1, [&] { result = assets.bake(); });
  auto baked = std::get<Block>(result).bytes();
  std::vector<std::byte> block(baked.begin(), baked.end());
  Table table = std::get<Table>(verify(block));
  const Offset<String> file = table.find<Sprite>("a")->image;
  for (const Sprite& sprite : table.sprites()) const_cast<Sprite&>(sprite).image = file;
  for (const Sound& sound : table.sounds()) const_cast<Sound&>(sound).file = file;
  return {block.size(), bake_ms, time_verifying(block, 2 * count + 1), time_with_limits(block)};
}

// Each animation but the first plays the one before it, and waits 1 ms.
static void check_limits_on_a_long_chain() {
  Assets assets;
  assets.add_animation("a0", {});
  for (int n = 1; n < 1'000'000; n++) {
    assets.add_animation(name("a", n), {{Kind::animation, name("a", n - 1), 1}});
  }

  const Limits enough{.depth = 999'999, .steps = 999'999, .duration = 999'999};
  Block block = std::get<Block>(assets.bake(enough));
  check(std::holds_alternative<Table>(verify(block.bytes(), enough)), "a chain at its limits");
  check(std::get<BadField>(verify(block.bytes(), {.depth = 999'998})).path ==
            "animations[999999].steps[0].target", "a chain that's one too deep");
}

static void check_a_million_repeats() {
  Assets assets;
  for (int n = 0; n < 1'000'000; n++) assets.add_animation("idle", {});
  Block block = std::get<Block>(assets.bake());
  check(block.bytes().size() == 108, "a million repeats take no room");
}

// This calls the C interface, so that the repeats can share one list of steps. Stored each time,
// those would take 4.32 GB.
static void check_repeats_past_the_largest_block() {
  const std::string sound = "s", animation = "a";
  std::vector<baked_Step> steps(36'000, {baked_Kind_sound, to_bytes(sound), 0});
  std::vector<baked_Asset> assets(
      10'000,
      {to_bytes(animation), {.kind = baked_Content_animation, .animation = {steps.data(), steps.size()}}});
  assets.push_back({to_bytes(sound), {.kind = baked_Content_sound, .sound = {to_bytes(sound), 1}}});
  auto result = baked_bake({assets.data(), assets.size()});
  check(result.kind == baked_U8ListOrBadAssets_ok && result.ok.size == 140 + 12 * steps.size(),
        "repeats don't count toward the 4 GiB");
  baked_drop_U8List(&result.ok);
}

// This calls the C interface, so that a thousand animations can share one list of steps.
static void time_largest_block() {
  // Besides its steps, each animation takes 40 bytes. The header and the sound take 112 and its file.
  const size_t largest = 0xffff'fffc, count = 1000, each = (largest - 41'000) / 12 / count;
  const std::string sound = "s";
  std::string file(largest - 112 - count * (40 + each * 12) - 1, 'f');
  std::vector<baked_Step> steps(each, {baked_Kind_sound, to_bytes(sound), 0});
  std::vector<std::string> names;
  for (size_t n = 0; n < count; n++) names.push_back(name("move", n));

  auto bake = [&](int times_added = 1) {
    std::vector<baked_Asset> assets{
        {to_bytes(sound), {.kind = baked_Content_sound, .sound = {to_bytes(file), 1}}}};
    for (const auto& text : names) {
      assets.insert(assets.end(), times_added,
          {to_bytes(text), {.kind = baked_Content_animation, .animation = {steps.data(), each}}});
    }
    const auto limits = std::get<baked_Limits>(detail::to_limits(generous));
    return baked_bake_under({assets.data(), assets.size()}, &limits);
  };

  baked_U8ListOrBadAssets result;
  double bake_ms = best_ms(1, [&] { result = bake(); });
  check(result.kind == baked_U8ListOrBadAssets_ok && result.ok.size == largest, "the largest block");
  auto block = std::as_bytes(std::span(result.ok.data, largest));
  report("the largest block",
         {largest, bake_ms, time_verifying(block, count + 1), time_with_limits(block)});
  baked_drop_U8List(&result.ok);

  result = bake(2);
  check(result.kind == baked_U8ListOrBadAssets_ok && result.ok.size == largest, "and with repeats");
  baked_drop_U8List(&result.ok);

  file += 'f';
  result = bake();
  check(result.kind == baked_U8ListOrBadAssets_failed &&
            result.failed.kind == baked_BadAssets_too_large, "one more byte is too many");
}

int main(int argc, char** argv) {
  check_growth("1,000,000 assets", 1'000'000, time_game);
  check_growth("nested a million deep", 1'000'000, time_deep_nesting);
  check_growth("names that share 50 KB", 50'000, time_long_names);
  check_growth("an animation of 5M steps", 5'000'000, time_long_animation);
  check_growth("a shared file name of 2 MB", 200'000, time_shared_file);
  check_limits_on_a_long_chain();
  check_a_million_repeats();
  check_repeats_past_the_largest_block();
  auto cycle = nested(1'000'000, true).bake();
  check(std::get<BadAssets>(cycle).message.ends_with("contain itself"), "a long cycle");
  if (argc == 2 && argv[1] == std::string_view("--largest")) time_largest_block();
}
