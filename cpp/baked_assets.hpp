// Collects assets, and bakes them into a block. Needs C++20.
#pragma once

#include <concepts>
#include <deque>
#include <memory>
#include <set>
#include <utility>
#include <vector>

#include "baked_table.hpp"

namespace baked {

static_assert(uint32_t(Kind::sprite) == baked_Kind_sprite);
static_assert(uint32_t(Kind::sound) == baked_Kind_sound);
static_assert(uint32_t(Kind::animation) == baked_Kind_animation);

namespace detail {
// A step's own copy of an asset's name. Unlike a plain string, it takes a view with no cast.
struct Name : std::string {
  using std::string::string;
  template <std::convertible_to<std::string_view> T> Name(const T& text) : std::string(text) {}
};
}  // namespace detail

// One step of an animation. It shows a sprite, starts a sound or plays another animation, and then
// waits for hold_ms.
struct NamedStep { Kind kind; detail::Name target; uint32_t hold_ms; };

// Why some assets couldn't be baked.
struct BadAssets { std::string message; };

namespace detail {
struct FreeHeap {
  void operator()(baked_Heap* heap) const {
    baked_free_heap(heap);
    delete heap;
  }
};
using Heap = std::unique_ptr<baked_Heap, FreeHeap>;
}  // namespace detail

// A baked block, which owns its bytes. They're aligned, so they can be read where they are.
// A move leaves them at their address, and the Block that it came from then gives none.
// (baked.h hides its types, and gcc warns of a class that holds one unless it states its visibility.)
class [[gnu::visibility("default")]] Block {
 public:
  std::span<const std::byte> bytes() const& { return heap_ ? bytes_ : std::span<std::byte>(); }
  std::span<const std::byte> bytes() const&& = delete;  // Keep the Block in a variable.

 private:
  friend class Assets;
  Block(detail::Heap heap, baked_U8List list)
      : heap_(std::move(heap)), bytes_(std::as_bytes(std::span(list.data, list.size))) {}

  detail::Heap heap_;
  std::span<const std::byte> bytes_;
};

// Assets that are waiting to be baked. They may be added in any order, and their texts are copied.
// One that's added again just as it was is baked once.
class [[gnu::visibility("default")]] Assets {
 public:
  Assets() = default;
  // There's no copy, since the records point into texts_ and steps_.
  Assets(Assets&&) = default;
  Assets& operator=(Assets&&) = default;

  void add_sprite(std::string_view name, std::string_view image, uint32_t x, uint32_t y,
                  uint32_t width, uint32_t height) {
    baked_Sprite sprite{.image = keep(image), .x = x, .y = y, .width = width, .height = height};
    assets_.push_back({keep(name), {.kind = baked_Content_sprite, .sprite = sprite}});
  }

  void add_sound(std::string_view name, std::string_view file, uint32_t volume) {
    baked_Sound sound{.file = keep(file), .volume = volume};
    assets_.push_back({keep(name), {.kind = baked_Content_sound, .sound = sound}});
  }

  void add_animation(std::string_view name, const std::vector<NamedStep>& steps) {
    auto& kept = steps_.emplace_back();
    for (const NamedStep& step : steps) {
      // A baked_Kind is narrower than a Kind, so the library can't be shown this step.
      if (step.kind > Kind::animation) {
        steps_of_unknown_kind_.emplace(name, kept.size());
        break;
      }

      kept.push_back({static_cast<baked_Kind>(step.kind), keep(step.target), step.hold_ms});
    }

    baked_StepSlice slice{kept.data(), kept.size()};
    assets_.push_back({keep(name), {.kind = baked_Content_animation, .animation = slice}});
  }

  // Refuses assets whose block `verify` would refuse under these limits. They don't change its bytes.
  std::variant<Block, BadAssets> bake(const Limits& limits = {}) const {
    // With a heap of its own, a call that runs out of memory returns, and leaks nothing.
    detail::Heap heap(new baked_Heap{});
    baked_U8ListOrBadAssets result;

    // A step of an unknown kind is refused below, and that comes ahead of any limit.
    const baked_Limits given = detail::for_library(steps_of_unknown_kind_.empty() ? limits : Limits{});
    const baked_AssetSlice assets{assets_.data(), assets_.size()};
    if (baked_try_bake_under(heap.get(), assets, &given, &result) != baked_RETURNED) return stopped();

    if (result.kind != baked_U8ListOrBadAssets_ok) {
      auto message = detail::describe(baked_try_BadAssets_message, &result.failed);
      return message ? BadAssets{std::move(*message)} : stopped();
    }

    if (!steps_of_unknown_kind_.empty()) {
      const auto& [animation, step] = *steps_of_unknown_kind_.begin();
      auto name = escaped(animation);
      if (!name) return stopped();
      return BadAssets{"step " + std::to_string(step) + " of \"" + *name +
                       "\" isn't for a sprite, a sound or an animation"};
    }

    return Block(std::move(heap), result.ok);
  }

 private:
  static BadAssets stopped() { return {std::string("baking stopped: ") + baked_stopped()}; }

  baked_Bytes keep(std::string_view text) {
    const std::string& kept = texts_.emplace_back(text);
    return {reinterpret_cast<const uint8_t*>(kept.data()), kept.size()};
  }

  // A deque's items stay where they are as it grows.
  std::deque<std::string> texts_;
  std::deque<std::vector<baked_Step>> steps_;
  std::vector<baked_Asset> assets_;
  // Each is an animation's name and a step's position. They're sorted, so the one that's reported
  // doesn't depend on the order in which the assets were added.
  std::set<std::pair<std::string, size_t>> steps_of_unknown_kind_;
};

}  // namespace baked
